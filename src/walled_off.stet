// Says, in terms of the layout alone, which water is walled off, and proves that no wave can reach
// it. It's only used in claims.
part fence_sides

import ./barrier { Barrier, is_blocked, promised_reach }
import ./extension { beyond_border, is_walled }
import ./fence { is_closed, is_enclosed, misses, same_sign, stays_on_one_side, turn }
import ./geometry { Point, Segment }
import ./grid { Grid }
import ./layout { Layout, Tank }
import ./mesh { Mesh, is_cut }
import ./motor { Push, is_driven, is_source }
import ./reach { can_reach, is_cut_off }

// A fence of barriers has the cell's center on one side, and every dripper and paddle on the other.
pub spec fn is_walled_off(column: Int, row: Int, grid: Grid, layout: Layout) -> Bool {
  0 <= column < grid.columns and 0 <= row < grid.rows and any center: Point, fence: List<Point> {
    grid.is_center(center, column, row)
      and is_tight(fence, layout, grid.cell)
      and has_sources_on_one_side(fence, not is_enclosed(center, fence), layout)
  }
}

pub spec fn is_tight(fence: [Point], layout: Layout, cell: Int) -> Bool {
  is_closed(fence) and every i in 1..fence.size {
    is_solid(Segment { from: fence[i - 1], to: fence[i] }, layout, cell)
  }
}

// Any path across one cell that touches this side meets a barrier.
pub spec fn is_solid(side: Segment, layout: Layout, cell: Int) -> Bool {
  every path: Segment {
    if is_short(path, layout.tank, cell) and side.touches(path) { is_walled(path, layout) }
  }
}

spec fn is_short(path: Segment, tank: Tank, cell: Int) -> Bool {
  is_near(path.from, tank)
    and is_near(path.to, tank)
    and (path.to.x - path.from.x).abs() <= cell
    and (path.to.y - path.from.y).abs() <= cell
}

// This takes in the whole border, and a little more.
spec fn is_near(point: Point, tank: Tank) -> Bool {
  -7_000_000 <= point.x <= tank.width + 7_000_000
    and -7_000_000 <= point.y <= tank.height + 7_000_000
}

spec fn has_sources_on_one_side(fence: [Point], is_inside: Bool, layout: Layout) -> Bool {
  every point: Point {
    if is_source(point, layout) and is_near(point, layout.tank) {
      is_enclosed(point, fence) == is_inside
    }
  }
}

// These are what `grid.fit`, `mesh.build` and `motor.pushes` claim.
pub spec fn is_built_from(layout: Layout, mesh: Mesh, pushes: [Push]) -> Bool {
  mesh.grid.fits(layout.tank)
    and (every path: Segment {
      if is_walled(path, layout) { is_cut(path, mesh.barriers, mesh.tank, mesh.grid) }
    })
    and every push in pushes { is_driven(push.cell, layout, mesh) }
}

pub proof fn walled_off_is_cut_off(
  layout: Layout,
  mesh: Mesh,
  pushes: [Push],
  column: Int,
  row: Int,
) {
  require is_built_from(layout, mesh, pushes)

  claim if is_walled_off(column, row, mesh.grid, layout) { is_cut_off(mesh, pushes, column, row) }

  prove every center: Point, fence: List<Point>, steps: Int {
    if 0 <= column < mesh.grid.columns
        and 0 <= row < mesh.grid.rows
        and mesh.grid.is_center(center, column, row)
        and is_tight(fence, layout, mesh.grid.cell)
        and has_sources_on_one_side(fence, not is_enclosed(center, fence), layout) {
      not can_reach(mesh, pushes, column, row, steps)
    }
  } by {
    never_reached(layout, mesh, pushes, fence, center, column, row, steps)
  }
}

// The last links lead to a column and a row that are just off the grid, so this covers those too.
proof fn never_reached(
  layout: Layout,
  mesh: Mesh,
  pushes: [Push],
  fence: [Point],
  center: Point,
  column: Int,
  row: Int,
  steps: Int,
) {
  require is_built_from(layout, mesh, pushes), is_tight(fence, layout, mesh.grid.cell)
  require 0 <= column <= mesh.grid.columns, 0 <= row <= mesh.grid.rows
  require mesh.grid.is_center(center, column, row)
  require has_sources_on_one_side(fence, not is_enclosed(center, fence), layout)
  decreases steps

  claim not can_reach(mesh, pushes, column, row, steps)

  if steps <= 0 { return }
  (grid, cell) = (mesh.grid, mesh.grid.cell)
  center_is_near(grid, layout.tank, center, column, row)

  // No source is in sight of this cell, since the fence is between them.
  prove every source: Point {
    if is_source(source, layout)
        and (center.x - source.x).abs() <= cell
        and (center.y - source.y).abs() <= cell {
      is_blocked(Segment { from: source, to: center }, mesh.barriers)
    }
  } by {
    // A short path that changes sides meets a barrier.
    crossing_is_cut(layout, mesh, pushes, fence, Segment { from: source, to: center })
  }

  // Each neighbor that it's coupled to is on its side of the fence, so no wave got there first.
  never_reached(layout, mesh, pushes, fence, center, column, row, steps - 1)
  if column < grid.columns and row < grid.rows and mesh.east[row][column] != 0 {
    east = Point { ..center, x: center.x + cell }
    prove grid.east_link(column, row) == Segment { from: center, to: east }
    crossing_is_cut(layout, mesh, pushes, fence, Segment { from: center, to: east })
    never_reached(layout, mesh, pushes, fence, east, column + 1, row, steps - 1)
  }

  if column > 0 and row < grid.rows and mesh.east[row][column - 1] != 0 {
    west = Point { ..center, x: center.x - cell }
    crossing_is_cut(layout, mesh, pushes, fence, Segment { from: west, to: center })
    never_reached(layout, mesh, pushes, fence, west, column - 1, row, steps - 1)
  }

  if column < grid.columns and row < grid.rows and mesh.north[row][column] != 0 {
    north = Point { ..center, y: center.y + cell }
    crossing_is_cut(layout, mesh, pushes, fence, Segment { from: center, to: north })
    never_reached(layout, mesh, pushes, fence, north, column, row + 1, steps - 1)
  }

  if column < grid.columns and row > 0 and mesh.north[row - 1][column] != 0 {
    south = Point { ..center, y: center.y - cell }
    crossing_is_cut(layout, mesh, pushes, fence, Segment { from: south, to: center })
    never_reached(layout, mesh, pushes, fence, south, column, row - 1, steps - 1)
  }
}

proof fn center_is_near(grid: Grid, tank: Tank, center: Point, column: Int, row: Int) {
  require grid.fits(tank), grid.is_center(center, column, row)
  require 0 <= column <= grid.columns, 0 <= row <= grid.rows

  claim grid.cell <= 400_000
  claim -6_000_000 <= center.x <= tank.width + 6_400_000
  claim -6_000_000 <= center.y <= tank.height + 6_400_000
}

proof fn crossing_is_cut(
  layout: Layout,
  mesh: Mesh,
  pushes: [Push],
  fence: [Point],
  path: Segment,
) {
  require is_built_from(layout, mesh, pushes), is_tight(fence, layout, mesh.grid.cell)
  require is_short(path, layout.tank, mesh.grid.cell)

  claim is_enclosed(path.from, fence) == is_enclosed(path.to, fence)
    or is_cut(path, mesh.barriers, mesh.tank, mesh.grid)

  if misses(path, fence) { stays_on_one_side(path, fence) }
}
