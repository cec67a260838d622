// Gauges stand along the teacher's line, and measure the water's height between the cells' centers.
//
// They have to blend heights, and not energies. Two cells on either side of a calm line both have
// some energy, and it's only their heights that cancel.
import ./geometry { Point, Segment }
import ./grid { Cell, Share }
import ./mesh { Field, Mesh, value_at }

// `distance` is from the start of the line. A gauge that's on a barrier has no shares.
pub data Gauge { distance: F64, at: Point, shares: List<Share> }

// There's one at each end, and about one for each cell between.
pub fn along(line: Segment, mesh: Mesh) -> List<Gauge> {
  gaps = (line.length() / F64(mesh.grid.cell)).ceil().to_int() else panic("a length is finite")
  List.filled_by(gaps + 1, index => {
    fraction = F64(index) / F64(gaps)
    at = line.at(fraction)
    Gauge { distance: fraction * line.length(), at, shares: curved_shares(at, mesh) }
  })
}

pub fn Gauge.height(self, heights: Field) -> F64 {
  claim identical(result, weighted_sum(@shares, heights))

  var height = 0.0
  for share in @shares {
    height += share.weight * F64(heights[share.cell.row][share.cell.column])
  }

  height
}

pub spec fn weighted_sum(shares: [Share], heights: Field) -> F64 {
  last = shares.last() else return 0.0
  weighted_sum(shares[..shares.size - 1], heights)
    + last.weight * F64(value_at(heights, last.cell.column, last.cell.row))
}

// A straight blend of the nearest cells would shave the top off a crest that's between them. This
// adds how the water curves at each, by Everett's cubic formula. It only looks along links that are
// coupled, which is right since water is level where it meets a barrier.
fn curved_shares(point: Point, mesh: Mesh) -> List<Share> {
  var shares = List<Share>()
  for near in mesh.shares(point) {
    Cell { column, row } = near.cell
    center = mesh.grid.center(column, row)
    across = near.weight * curve_weight(point.x - center.x, mesh.grid.cell)
    upward = near.weight * curve_weight(point.y - center.y, mesh.grid.cell)
    var own = near.weight
    for (cell, coupling, weight) in [
      (Cell { column: column - 1, row }, mesh.east[row][column - 1], across),
      (Cell { column: column + 1, row }, mesh.east[row][column], across),
      (Cell { column, row: row - 1 }, mesh.north[row - 1][column], upward),
      (Cell { column, row: row + 1 }, mesh.north[row][column], upward),
    ] {
      if coupling == 0 { continue }
      shares.push(Share { cell, weight })
      own -= weight
    }

    shares.push(Share { cell: near.cell, weight: own })
  }

  shares
}

// This is how much a cell's second difference counts, for a point that's `offset` from its center.
fn curve_weight(offset: Int, cell: Int) -> F64 {
  nearness = 1 - F64(offset.abs()) / F64(cell)
  (nearness * nearness - 1) / 6
}
