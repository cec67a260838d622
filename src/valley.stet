// Tells whether a point of the teacher's line lies on a calm line that runs the same way.
//
// The grid turns a slanting calm line by up to a quarter of a degree, which leaves faint waves on
// the true one. No fixed energy tells those from real fringes, which can be fainter still. But only
// a calm line is the floor of a valley, with far rougher water on both sides.
import ./barrier { is_blocked }
import ./experiment { Outcome }
import ./geometry { Point, Segment, nearest_point }
import ./layout { Layout }

// Each side has to rise to this many times the floor's energy, which is 5 times its waves' height.
const rise = 25.0

// It has to do so within this share of the distance to the nearest source, since the grid's error
// grows with that distance.
const share_of_distance = 0.1

// And within this share of the line's length, so that a short line keeps the spot that it crosses.
const share_of_length = 0.2

// `energy` is the line's, at that point.
pub fn is_floor(at: Point, energy: F64, line: Segment, layout: Layout, outcome: Outcome) -> Bool {
  reach = min(share_of_distance * layout.distance_to_source(at), share_of_length * line.length())
  scale = max(reach, F64(outcome.mesh.grid.cell)) / line.length()
  (x, y) = (scale * F64(line.from.y - line.to.y), scale * F64(line.to.x - line.from.x))
  var has_risen = false
  for way in [1.0, -1.0] {
    end = nearest_point(F64(at.x) + way * x, F64(at.y) + way * y)
    side = Segment { from: at, to: layout.tank.nearest_to(end) }
    if rises_to(rise * energy, side, outcome) {
      has_risen = true
    } else if layout.tank.has(end) {
      // Only a side that the tank's edge cuts short is let off.
      return false
    }
  }

  has_risen
}

// Looks about once a cell, and stops at a barrier.
fn rises_to(energy: F64, side: Segment, outcome: Outcome) -> Bool {
  mesh = outcome.mesh
  steps = (side.length() / F64(mesh.grid.cell)).ceil().to_int() else panic("a length is finite")
  var from = side.from
  for step in 1..=steps {
    to = side.at(F64(step) / F64(steps))
    if is_blocked(Segment { from, to }, mesh.barriers) { return false }
    found = mesh.shares(to)
      .sum(share => share.weight * outcome.exposure.energy(share.cell.column, share.cell.row))
    if found > energy { return true }
    from = to
  }

  false
}
