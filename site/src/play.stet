// Runs the visit: it steps it 60 times a second, and on each frame it draws it and tells the page.
import browser
import gpu
import graphics
import shading { Vec2, vec2 }
import ./cabinet
import ./history/tree { Span }
import ./look/scene { Scene }
import ./report as reports { Prize, Report, Subject }
import ./visit { Request, Visit }
import ./world { step_seconds }

pub var has_gpu: Bool? = none
pub var report = Report {}
pub var prizes = List<Prize>()
pub var tag_place: Vec2? = none
pub var mark_place: Vec2? = none
pub var subject: Subject? = none
pub var chosen: Span? = none
pub var tree_clicks: Size? = none
pub var is_on_stand = false
pub var is_card_open = false
pub var is_zoomed_in = false

// A scene is only good for the GPU that it was made on.
var is_scene_stale = false

// These wait for the next frame, so that even the quickest tap isn't missed.
var requests = List<Request>()

pub fn ask(take request: Request) { @requests.push(request) }

// The world doesn't wait for these.
task fill_shelf { await cabinet.load((take prize) => ask(:bring_back(prize))) }

// A browser may take its GPU away, as after a long sleep, and then have none for a while.
task find_gpu {
  loop {
    @has_gpu = await gpu.start()
    if @has_gpu == true {
      await gpu.lost()
      (@has_gpu, @is_scene_stale) = (none, true)
    }

    await sleep(2s)
  }
}

pub fn run(canvas: HTMLCanvasElement) {
  var last_frame = await Window.next_frame(), unspent = step_seconds / 4
  var visit = Visit(aspect_of(canvas)), scene: Scene? = none
  loop {
    now = await Window.next_frame()

    // Steps are all the same length. A hidden tab gets no frames, so the gap is limited.
    unspent = min(unspent + F32((now - last_frame) / 1000.0), 4.25 * step_seconds)
    last_frame = now
    visit.resize(aspect_of(canvas))
    @is_zoomed_in = is_partly_out_of_sight(canvas)
    for request in take replace(edit @requests, []) { visit.handle(request) }

    // A fast screen has frames between the steps, in which there's nothing new to draw.
    if unspent < step_seconds { continue }
    while unspent >= step_seconds {
      step(edit visit)
      unspent -= step_seconds
    }

    publish(visit)
    if replace(edit @is_scene_stale, false) { scene = none }
    if @has_gpu == true and scene is none { scene = Scene(visit.world.room.time) }
    if edit scene is some(shown) {
      graphics.resize_to_display(canvas, most_pixels: 3_000_000)
      shown.draw(visit, canvas)
    }
  }
}

// A prize is saved in the very step that wins it.
fn step(edit visit: Visit) {
  won = visit.world.litter.ledger.shelf.size
  visit.step()
  shelf = visit.world.litter.ledger.shelf
  for k in won..shelf.size { cabinet.save(shelf[k], :won(k)) }
}

fn publish(visit: Visit) {
  @report = Report.of(visit.world)
  @tag_place = reports.tag_place(visit.world)
  @mark_place = reports.mark_place(visit.world)

  // The shelf only ever grows.
  if @prizes.size < visit.earlier.size + visit.world.litter.ledger.shelf.size {
    @prizes = reports.prizes(visit)
  }

  @is_card_open = visit.is_card_open
  @chosen = visit.exhibit?.chosen
  @tree_clicks = visit.exhibit?.clicks
  @is_on_stand = visit.exhibit is some(lifting) and lifting.is_on_stand()

  // A subject is large, so it's only copied when there's a new one.
  if visit.exhibit is some(shown) {
    if @subject?.serial == visit.exhibits_opened { return }
    @subject = Subject {
      serial: visit.exhibits_opened,
      origin: shown.origin,
      clump: shown.clump,
      awards: shown.awards(),
    }
  } else {
    @subject = none
  }
}

fn aspect_of(canvas: HTMLCanvasElement) -> F32 {
  F32(max(canvas.client_width, 1)) / F32(max(canvas.client_height, 1))
}

// A client width is rounded to whole pixels, and the viewport's isn't.
fn is_partly_out_of_sight(canvas: HTMLCanvasElement) -> Bool {
  window.visual_viewport is some(sight) and sight.width < F64(canvas.client_width - 1)
}

// Where an event happened, from (0, 0) to (1, 1) across the window, which the canvas fills.
pub fn place_of(event: PointerEvent) -> Vec2 {
  (width, height) = (F64(max(window.inner_width, 1)), F64(max(window.inner_height, 1)))
  vec2(F32(event.client_x / width), F32(event.client_y / height))
}
