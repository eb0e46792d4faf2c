// Keeps prizes in the browser. Each has a file of its own, which is written once, so that neither a
// later prize nor another tab can lose or change it. Its key has the time at which it was won,
// which puts the files in order, and then a part that no other tab will choose.
import page
import widgets/toasts
import ./history/exhibit { Origin, ShelfSlot }
import ./history/record
import ./rules/ledger { Specimen }

const folder = "prizes/"

// The latest time in any key that has been seen, in milliseconds. The clock may have been set back
// since.
var latest = 0

var unsaved = List<Origin>()

// Whether an exhibit is a prize that the browser wouldn't save.
pub fn has_refused(origin: Origin) -> Bool { @unsaved.has(origin) }

// Passes on each prize that has been saved, oldest first. A damaged one is left as it is.
pub fn load(bring_back: fn(take Specimen)) {
  files = await Storage.files(folder) else return warn("This browser won't open its saved prizes.")
  for (key, _) in files { @latest = max(@latest, time_in(key) else 0) }

  var damaged = 0
  for (_, file) in files {
    if await Files.read_text(file) is some(text) and record.read_back(text) is some(prize) {
      bring_back(prize)
    } else {
      damaged += 1
    }
  }

  if damaged > 0 {
    warn("{damaged.with_noun("prize", "prizes")} couldn't be read.")
  }
}

// It stays until it's dismissed.
fn warn(text: Str) { toasts.show(text, kind: :warning, duration: 0s) }

fn time_in(key: Str) -> Size? {
  Size.of(try (try key.strip_prefix(folder)).cut('-').0.to_int())
}

pub action save(prize: Specimen, slot: ShelfSlot) {
  overlap if running

  @latest = max(@latest + 1, Clock.now().ms())
  key = "{folder}{@latest.zero_pad(17)}-{page.uuid()}"
  file = Files.from_bytes("prize.json", "application/json", record.write(prize))
  if not await Storage.set_file(key, file) { @unsaved.push(:shelf(slot)) }
}
