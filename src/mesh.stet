// A layout as the wave equation sees it: how strongly each cell is coupled to its neighbors.
//
// There are five ways to ask whether something stands in a short path's way:
// - `Barrier.stops`: it meets a solid part of that barrier. This is only for claims.
// - `Barrier.blocks`: it meets a solid part of that barrier, or one of its two posts.
// - `is_blocked`: any of a list of barriers blocks it.
// - `is_cut`: it's blocked, not counting any part of a post that's over a cell beyond the tank's
//   edge.
// - `is_walled`: the layout promises a wall there. This is only for claims, and `build` proves that
//   such a path is cut.
//
// Links use `is_cut`, since they fill the border, which a post would spoil. The rest don't need to.
// Gauges, valleys and sources look from a point in the tank, where the two agree. The exception is
// a paddle that carries on through the border, which just pushes nothing where it's in a post. Foam
// only asks which barrier has blocked a link that's already cut.
import ./barrier { Barrier, is_blocked }
import ./extension { is_walled }
import ./geometry { Point, Segment }
import ./grid { Cell, Grid, Share }
import ./layout { Amount, Friction, Layout, Tank }
import ./time_step { TimeStep }

// A value for each cell of the grid, as `field[row][column]`.
pub type Field = List<List<F32>>

// A factor that can only make a field's values smaller.
pub type Fraction = F32 where 0 <= it <= 1

// A link's coupling is the square of its Courant number, or 0 if a barrier blocks it.
pub type Mesh {
  pub readonly tank: Tank,
  pub readonly grid: Grid,
  pub readonly time_step: TimeStep,
  pub readonly fastest: Amount,
  pub readonly friction: Friction?,
  pub readonly barriers: List<Barrier>,
  pub readonly east: Field,
  pub readonly north: Field,
}
  // Every link keeps the Courant condition.
  claim is_stable(@east) and is_stable(@north)

  claim covers(@east, @grid) and covers(@north, @grid)

  // A link is uncoupled if it's cut, and only then.
  claim every row in 0..@grid.rows {
    every column in 0..@grid.columns {
      (@east[row][column] == 0) == is_cut(@grid.east_link(column, row), @barriers, @tank, @grid)
        and (@north[row][column] == 0)
          == is_cut(@grid.north_link(column, row), @barriers, @tank, @grid)
    }
  }

// A barrier blocks the link, but a post stops a cell beyond the tank's edge. The border is only
// sure not to feed waves if what's in it is the same at every depth.
pub fn is_cut(link: Segment, barriers: [Barrier], tank: Tank, grid: Grid) -> Bool {
  barriers.any(
    barrier => barrier.blocks(link)
      and (tank.is_within(link, grid.cell) or barrier.wall.touches(link))
  )
}

pub spec fn covers(field: Field, grid: Grid) -> Bool {
  field.size == grid.rows and every row in field { row.size == grid.columns }
}

pub spec fn value_at(field: Field, column: Int, row: Int) -> F32 {
  if 0 <= row < field.size and 0 <= column < field[row].size { field[row][column] } else { 0 }
}

pub spec fn is_stable(field: Field) -> Bool {
  every row in field {
    every coupling in row { 0 <= coupling < 0.5 }
  }
}

pub fn build(layout: Layout, grid: Grid) -> Mesh {
  claim result.grid == grid

  // Whatever meets a barrier's solid parts, its posts or its extension beyond the tank is cut.
  claim every path: Segment {
    if is_walled(path, layout) { is_cut(path, result.barriers, result.tank, grid) }
  }

  // There's no other wall, in the tank or beyond it.
  claim every path: Segment {
    every barrier in result.barriers {
      if barrier.stops(path) { is_walled(path, layout) }
    }
  }

  barriers = layout.barriers + extension.all_in(layout)
  east = link_speeds(layout, grid, barriers, :east)
  north = link_speeds(layout, grid, barriers, :north)
  fastest = max(fastest_of(east), fastest_of(north))
  step = time_step.choose(fastest, layout.frequency, grid.cell)
  Mesh {
    tank: layout.tank,
    grid,
    time_step: step,
    fastest,
    friction: layout.friction,
    barriers,
    east: couplings(east, step),
    north: couplings(north, step),
  }
}

type Direction = east | north

// Returns the speed of waves on each link, or none where it's blocked.
fn link_speeds(
  layout: Layout,
  grid: Grid,
  barriers: [Barrier],
  direction: Direction,
) -> List<List<Amount?>> {
  // If the tank is an odd number of units across, the cells' centers were rounded up by a half.
  // Taking that off puts a shallow's sides between the same cells as its mirror image's.
  (off_x, off_y) = (F64(layout.tank.width % 2) / 2, F64(layout.tank.height % 2) / 2)
  List.filled_by(grid.rows, row => List.filled_by(grid.columns, column => {
    link = match direction {
      :east => grid.east_link(column, row)
      :north => grid.north_link(column, row)
    }

    if is_cut(link, barriers, layout.tank, grid) { return none }
    (x, y) = link.unrounded_at(0.5)
    some(layout.speed_at(x - off_x, y - off_y))
  }))
}

fn fastest_of(speeds: [List<Amount?>]) -> Amount {
  claim every row in speeds {
    every link in row {
      if link is some(speed) { speed <= result }
    }
  }

  var fastest: Amount = 1
  for row in speeds {
    for link in row {
      if link is some(speed) { fastest = max(fastest, speed) }
    }
  }

  fastest
}

fn couplings(speeds: [List<Amount?>], step: TimeStep) -> Field {
  speeds.map(row => row.map(speed => coupling(speed, step)))
}

fn coupling(link: Amount?, step: TimeStep) -> F32 {
  claim if link is some(speed) {
    if step.suits(speed) { 0 < result < 0.5 }
  } else {
    result == 0
  }

  speed = link else return 0
  courant = step.courant_number(speed)
  F32(courant * courant)
}

// Shares a point among the nearest cells on its own side of every barrier. There are none if the
// point is on a barrier.
pub fn Mesh.shares(self, point: Point) -> List<Share> {
  claim every share in result { @is_in_sight(share.cell, point) }

  @grid.shares(point, path => is_blocked(path, @barriers))
}

// The cell's center is within a cell of the point each way, with nothing in between.
pub spec fn Mesh.is_in_sight(self, cell: Cell, point: Point) -> Bool {
  any center: Point {
    @grid.is_center(center, cell.column, cell.row)
      and (center.x - point.x).abs() <= @grid.cell
      and (center.y - point.y).abs() <= @grid.cell
      and not is_blocked(Segment { from: point, to: center }, @barriers)
  }
}
