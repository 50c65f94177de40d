// A grid over the lake, to find the ducks near a place without looking at all of them.
import shading { Vec2 }

const cell_feet: F32 = 2
const columns = 120
const rows = 64
const nobody = -1

// The ducks in a cell form a chain, which starts at the cell's `first` and goes on by `next`.
pub type Cells { first: List<Int>, next: List<Int>, pub readonly places: List<Vec2> }

pub fn Cells.of(take places: List<Vec2>) -> Cells {
  var first = List.filled(columns * rows, nobody), next = List.filled(places.size, nobody)
  for k, at in places {
    cell = line_of(at.y, rows) * columns + line_of(at.x, columns)
    next[k] = first[cell]
    first[cell] = k
  }

  Cells { first, next, places }
}

// Calls `visit` with the number of each place that's within `radius` of `at`, and the way to it.
pub inline fn Cells.each_near(self, at: Vec2, radius: F32, visit: fn(Int, Vec2)) {
  (left, right) = (line_of(at.x - radius, columns), line_of(at.x + radius, columns))
  for row in line_of(at.y - radius, rows)..=line_of(at.y + radius, rows) {
    for column in left..=right {
      var k = @first[row * columns + column]
      while k != nobody {
        offset = @places[k] - at
        if offset.length_squared() < radius * radius { visit(k, offset) }
        k = @next[k]
      }
    }
  }
}

// The row or column for a coordinate. The outermost ones take in all that lies beyond them.
fn line_of(feet: F32, count: Size) -> Int {
  (feet / cell_feet + F32(count) / 2).to_int_clamped(0, count - 1)
}
