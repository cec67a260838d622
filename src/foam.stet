// Soft barriers soak up waves. A link that one blocks stays uncoupled, so nothing gets through. But
// the cell on each side drains into the barrier, at about the rate that a passing wave would flow.
import ./barrier { Barrier, post_reach }
import ./geometry { Point, Segment }
import ./grid { Cell }
import ./mesh { Field, Fraction, Mesh }
import ./reach { is_zero }

// A face takes in this share of the flow that would leave no echo head on. Taking a little less
// leaves a smaller echo at a slant: in theory 4% of a wave's height head on, and 13% at 45 degrees.
const intake = 0.92

// One side of a cell, where it meets a soft barrier. In each step, the outflow keeps a share of
// what it was, and gains a share of the cell's height.
pub type Face { cell: Cell, keeps: Factor, gains: Factor, outflow: F64 }
type Factor = F64 where -1 <= it <= 1

// Nothing is draining from this cell.
pub spec fn is_idle(faces: [Face], column: Int, row: Int) -> Bool {
  every face in faces {
    if face.cell.column == column and face.cell.row == row { face.outflow == 0 }
  }
}

// The outermost cells don't respond to flows, so they need none.
pub fn faces_in(mesh: Mesh) -> List<Face> {
  claim every row: Int, column: Int { is_idle(result, column, row) }

  var faces = List<Face>()
  if not mesh.barriers.any(barrier => barrier.is_soft) { return faces }
  for row in 1..mesh.grid.rows - 1 {
    for column in 1..mesh.grid.columns - 1 { faces.append(faces_of(Cell { column, row }, mesh)) }
  }

  faces
}

fn faces_of(cell: Cell, mesh: Mesh) -> List<Face> {
  claim every face in result { face.outflow == 0 }

  Cell { column, row } = cell
  (west, east) = (mesh.east[row][column - 1], mesh.east[row][column])
  (south, north) = (mesh.north[row - 1][column], mesh.north[row][column])
  var faces = List<Face>()
  for (own, link, others) in [
    (west, mesh.grid.east_link(column - 1, row), [east, south, north]),
    (east, mesh.grid.east_link(column, row), [west, south, north]),
    (south, mesh.grid.north_link(column, row - 1), [north, west, east]),
    (north, mesh.grid.north_link(column, row), [south, west, east]),
  ] {
    if own != 0 { continue }

    // A barrier may have a shallow on just one side. So a face is matched to the link that brings
    // waves to it, which is the opposite one if that's open.
    coupling = others.first_where(other => other != 0) else continue
    share = soft_share(link, mesh.grid.center(column, row), mesh.barriers)
    if share > 0 {
      faces.push(face_at(cell, F64(coupling).sqrt(), intake * share))
    }
  }

  faces
}

// Returns how much soft barrier the cell at `center` meets along a blocked link, in widths of a
// cell. On the grid a slanting barrier is a staircase, which is longer than the barrier and would
// otherwise soak up too much.
fn soft_share(link: Segment, center: Point, barriers: [Barrier]) -> F64 {
  first = barriers
      .filter(barrier => barrier.blocks(link))
      .min_by(barrier => barrier.wall.distance_to(center))
    else panic("the link is blocked")

  // A soft barrier that's laid along the first may be just behind it, if its ends were rounded.
  met = first.wall.nearest_to(center)
  var share = 0.0
  for barrier in barriers {
    if barrier.is_soft
        and barrier.wall.distance_to(met) < post_reach
        and (barrier.blocks(link) or not barrier.is_open_at(link.middle())) {
      share = max(share, barrier.wall.sine_to(link))
    }
  }

  share
}

// The face is half a cell from the center, so its flow is that of a link half as long, which is
// held back by the foam. Holding back the mean of the flows before and after a step can only take
// energy out, and half a link keeps the same Courant condition as a whole one.
fn face_at(cell: Cell, courant: F64, ease: F64) -> Face {
  Face {
    cell,
    keeps: (ease - courant) / (ease + courant),
    gains: 2 * courant * courant * ease / (ease + courant),
    outflow: 0,
  }
}

// A cell may have several faces, and each has to see its height from before any of them drained it.
pub fn soak(edit faces: [Face], edit heights: Field) {
  claim every row: Int, column: Int {
    if is_zero(old heights, column, row) and is_idle(old faces, column, row) {
      is_zero(heights, column, row) and is_idle(faces, column, row)
    }
  }

  for edit face in faces {
    height = F64(heights[face.cell.row][face.cell.column])
    face.outflow = face.keeps * face.outflow + face.gains * height
  }

  for face in faces {
    heights[face.cell.row][face.cell.column] -= F32(face.outflow)
  }
}

pub fn shrink(edit faces: [Face], left: Fraction) {
  claim every row: Int, column: Int {
    if is_idle(old faces, column, row) { is_idle(faces, column, row) }
  }

  for edit face in faces { face.outflow *= F64(left) }
}
