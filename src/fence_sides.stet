// Shows that the claim about walled-off water applies to the fences that a teacher really builds.
part of walled_off

// These are the things that a fence can be made of.
pub proof fn makes_a_fence(side: Segment, layout: Layout, cell: Int) {
  require is_beyond_border(side, layout.tank) or any barrier in layout.barriers {
    (barrier.slits.is_empty() and lies_along(side, barrier.wall))
      or is_joined_to(side, barrier.wall, layout.tank)
  }

  claim is_solid(side, layout, cell)

  prove every path: Segment, wall: Segment {
    if lies_along(side, wall) and side.touches(path) { wall.touches(path) }
  } by {
    part_touches(side, wall, path)
  }
}

// It's all of the wall, or any stretch of it, in either direction.
spec fn lies_along(side: Segment, wall: Segment) -> Bool {
  side.from != side.to
    and wall.box_has(side.from)
    and turn(wall.from, wall.to, side.from) == 0
    and wall.box_has(side.to)
    and turn(wall.from, wall.to, side.to) == 0
}

// It's in the tank and within the post at one of the wall's ends, or goes straight out from that
// end past a nearby edge that the wall doesn't lie along.
spec fn is_joined_to(side: Segment, wall: Segment, tank: Tank) -> Bool {
  (left, right) = (min(wall.from.x, wall.to.x), max(wall.from.x, wall.to.x))
  (bottom, top) = (min(wall.from.y, wall.to.y), max(wall.from.y, wall.to.y))
  any end in [wall.from, wall.to] {
    west = Segment { from: end, to: Point { ..end, x: -beyond_border } }
    south = Segment { from: end, to: Point { ..end, y: -beyond_border } }
    east = Segment { from: end, to: Point { ..end, x: tank.width + beyond_border } }
    north = Segment { from: end, to: Point { ..end, y: tank.height + beyond_border } }
    (is_in_post(side.from, end, tank) and is_in_post(side.to, end, tank))
      or (end.x <= promised_reach < right and lies_along(side, west))
      or (end.y <= promised_reach < top and lies_along(side, south))
      or (tank.width - end.x <= promised_reach < tank.width - left and lies_along(side, east))
      or (tank.height - end.y <= promised_reach < tank.height - bottom and lies_along(side, north))
  }
}

spec fn is_in_post(point: Point, end: Point, tank: Tank) -> Bool {
  tank.has(point)
    and (point.x - end.x).abs() < promised_reach
    and (point.y - end.y).abs() < promised_reach
}

// There's no water out there, so a fence can be closed there for nothing.
spec fn is_beyond_border(side: Segment, tank: Tank) -> Bool {
  max(side.from.x, side.to.x) <= -beyond_border
    or max(side.from.y, side.to.y) <= -beyond_border
    or min(side.from.x, side.to.x) >= tank.width + beyond_border
    or min(side.from.y, side.to.y) >= tank.height + beyond_border
}

proof fn part_touches(side: Segment, wall: Segment, path: Segment) {
  require lies_along(side, wall), side.touches(path)

  claim wall.touches(path)

  (a, b, p, q) = (wall.from, wall.to, path.from, path.to)
  between(a, b, side.from, p, q)
  between(a, b, side.to, p, q)
  in_line(a, b, side.from, side.to, p, q)
}

// If both ends of a wall are to one side of a line, so is each point on it.
proof fn between(a: Point, b: Point, c: Point, p: Point, q: Point) {
  require Segment { from: a, to: b }.box_has(c), turn(a, b, c) == 0

  claim if turn(p, q, a) > 0 and turn(p, q, b) > 0 { turn(p, q, c) > 0 }
  claim if turn(p, q, a) < 0 and turn(p, q, b) < 0 { turn(p, q, c) < 0 }

  prove turn(p, q, c) * (b.x - a.x) == turn(p, q, a) * (b.x - c.x) + turn(p, q, b) * (c.x - a.x)
  prove turn(p, q, c) * (b.y - a.y) == turn(p, q, a) * (b.y - c.y) + turn(p, q, b) * (c.y - a.y)
}

// If two points are to one side of a wall, they're to one side of each stretch of it.
proof fn in_line(a: Point, b: Point, c: Point, d: Point, p: Point, q: Point) {
  require turn(a, b, c) == 0, turn(a, b, d) == 0, c != d

  claim if same_sign(turn(a, b, p), turn(a, b, q)) { same_sign(turn(c, d, p), turn(c, d, q)) }

  prove turn(c, d, p) * (b.y - a.y) == turn(a, b, p) * (d.y - c.y)
  prove turn(c, d, q) * (b.y - a.y) == turn(a, b, q) * (d.y - c.y)

  scaled(turn(a, b, p), turn(a, b, q), turn(c, d, p), turn(c, d, q), b.x - a.x, d.x - c.x)
}

proof fn scaled(p: Int, q: Int, scaled_p: Int, scaled_q: Int, whole: Int, part: Int) {
  require scaled_p * whole == p * part, scaled_q * whole == q * part

  claim if part != 0 and same_sign(p, q) { same_sign(scaled_p, scaled_q) }
}

// For example, an unbroken barrier at any slant joins the bottom edge to the top, and every dripper
// and paddle is west of both its ends. Then each cell of the tank to its east is walled off.
pub proof fn edge_to_edge(
  layout: Layout,
  grid: Grid,
  barrier: Barrier,
  center: Point,
  column: Int,
  row: Int,
) {
  require any listed in layout.barriers { identical(listed, barrier) }
  require barrier.slits.is_empty(),
    layout.tank.has(barrier.wall.from),
    layout.tank.has(barrier.wall.to)
  require barrier.wall.from.y == 0, barrier.wall.to.y == layout.tank.height
  require layout.tank.height > promised_reach  // A lower tank is refused, as too fine for a grid.
  require every dripper in layout.drippers { is_west_of(dripper.at, barrier.wall) }
  require every paddle in layout.paddles {
    is_west_of(paddle.bar.from, barrier.wall) and is_west_of(paddle.bar.to, barrier.wall)
  }

  require 0 <= column < grid.columns, 0 <= row < grid.rows, grid.is_center(center, column, row)
  require layout.tank.has(center), turn(barrier.wall.from, barrier.wall.to, center) < 0

  claim is_walled_off(column, row, grid, layout)

  (low, high, tank) = (barrier.wall.from, barrier.wall.to, layout.tank)
  (south, north, east) = (-beyond_border, tank.height + beyond_border, tank.width + beyond_border)
  fence = [
    Point { x: low.x, y: south },
    low,
    high,
    Point { x: high.x, y: north },
    Point { x: east, y: north },
    Point { x: east, y: south },
    Point { x: low.x, y: south },
  ]

  // The fence is the barrier, its two extensions, and three sides beyond the border.
  prove every i in 1..7 {
    is_solid(Segment { from: fence[i - 1], to: fence[i] }, layout, grid.cell)
  } by {
    // Each of those kinds of side is solid.
    makes_a_fence(Segment { from: fence[i - 1], to: fence[i] }, layout, grid.cell)
  }

  prove every point: Point {
    if is_near(point, tank) {
      is_enclosed(point, fence)
        == if point.y < 0 {
          point.x >= low.x
        } else if point.y >= tank.height {
          point.x >= high.x
        } else {
          turn(low, high, point) <= 0
        }
    }
  }

  prove has_sources_on_one_side(fence, false, layout)
}

spec fn is_west_of(point: Point, wall: Segment) -> Bool { point.x < min(wall.from.x, wall.to.x) }
