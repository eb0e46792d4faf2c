// The air under the sofa, as a coarse grid of velocities. A draft carries on after the push that
// made it, and curls into eddies.
import math { pi }
import shading { Vec2, cos, exp, sin, vec2 }

const cell_size: F32 = 40.0

// How quickly a draft dies down to the breeze, per second.
const calming: F32 = 0.9

// The cells come in rows, starting at the fringe. Velocities are in millimeters a second.
pub type Air { columns: i32, rows: i32, velocities: List<Vec2>, pressures: List<F32> }

pub fn Air.new(size: Vec2) -> Air {
  columns = (size.x / cell_size).to_int_clamped(1, 200) + 2
  rows = (size.y / cell_size).to_int_clamped(1, 200) + 2
  Air {
    columns: i32(columns),
    rows: i32(rows),
    velocities: List.filled(columns * rows, Vec2.zero()),
    pressures: List.filled(columns * rows, F32(0)),
  }
}

// Past an edge, this is the nearest cell inside.
fn Air.index(self, column: Int, row: Int) -> Int {
  row.clamp(0, @rows - 1) * @columns + column.clamp(0, @columns - 1)
}

fn Air.cell(self, column: Int, row: Int) -> Vec2 { @velocities[@index(column, row)] }

fn place_of(column: Int, row: Int) -> Vec2 { vec2(F32(column), F32(row)) * cell_size }

pub fn Air.velocity_at(self, at: Vec2) -> Vec2 {
  (x, y) = (max(at.x / cell_size, 0.0), max(at.y / cell_size, 0.0))
  (column, row) = (x.to_int_clamped(0, 999), y.to_int_clamped(0, 999))
  upper = @cell(column, row).mix(@cell(column + 1, row), x - F32(column))
  lower = @cell(column, row + 1).mix(@cell(column + 1, row + 1), x - F32(column))
  upper.mix(lower, y - F32(row))
}

// Drags the air near a place toward a velocity. At the very middle, it gets `grip` of the way.
pub fn Air.stir(edit self, at: Vec2, velocity: Vec2, radius: F32, grip: F32) {
  for row in 0..@rows {
    for column in 0..@columns {
      distance = (place_of(column, row) - at).length_squared() / (radius * radius)
      if distance > 4 { continue }
      edit cell = @velocities[row * @columns + column]
      cell = cell.mix(velocity, grip * exp(-distance))
    }
  }
}

pub fn Air.step(edit self, time: F32, seconds: F32) {
  size = place_of(@columns - 1, @rows - 1)
  @velocities = List.filled_by(@velocities.size, k => {
    at = place_of(k % @columns, k / @columns)
    carried = @velocity_at(at - @velocities[k] * seconds)
    carried.mix(breeze(at / size, time), calming * seconds)
  })

  @even_out()
}

// Air can't pile up, so whatever flows into a cell is pushed out again. That's what makes eddies.
fn Air.even_out(edit self) {
  for _ in 0..3 {
    @close_walls()
    for row in 1..@rows - 1 {
      for k in row * @columns + 1..(row + 1) * @columns - 1 {
        (above, below) = (k - @columns, k + @columns)
        inflow =
          @velocities[k - 1].x - @velocities[k + 1].x + @velocities[above].y - @velocities[below].y
        around = @pressures[k - 1] + @pressures[k + 1] + @pressures[above] + @pressures[below]
        @pressures[k] = (around * 0.98 + inflow / 2) / 4
      }
    }
  }

  for row in 1..@rows - 1 {
    for k in row * @columns + 1..(row + 1) * @columns - 1 {
      across = @pressures[k - 1] - @pressures[k + 1]
      down = @pressures[k - @columns] - @pressures[k + @columns]
      @velocities[k] += vec2(across, down) / 2
    }
  }
}

// Air comes and goes under the fringe, but not through the wall or the sides, so a gust turns back
// along them in place of piling the fluff against them.
fn Air.close_walls(edit self) {
  for row in 0..@rows {
    for (wall, inside) in [(0, 1), (@columns - 1, @columns - 2)] {
      @velocities[row * @columns + wall].x = 0
      @pressures[row * @columns + wall] = @pressures[row * @columns + inside]
    }
  }

  for k in (@rows - 1) * @columns..@rows * @columns {
    @velocities[k].y = 0
    @pressures[k] = @pressures[k - @columns]
  }
}

// The room's own slow currents: eddies that fit the floor, and swell and fade out of step.
fn breeze(uv: Vec2, time: F32) -> Vec2 {
  eddies(uv, 2, 1) * (sin(time * 0.11 + 1) * 66) + eddies(uv, 3, 2) * (sin(time * 0.19) * 48)
}

fn eddies(uv: Vec2, across: F32, down: F32) -> Vec2 {
  (x, y) = (uv.x * across * pi, uv.y * down * pi)
  vec2(sin(x) * cos(y), -cos(x) * sin(y))
}
