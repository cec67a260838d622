// A barrier that runs into the tank's edge carries on straight out through the border. Otherwise
// waves would slip round its end there.
import ./barrier { Barrier, is_at_post, post_reach, promised_reach }
import ./geometry { Point, Segment }
import ./layout { Layout, Tank }

// This is further from the tank than any border reaches.
pub const beyond_border = 20_000_000

// The path meets a solid part of one of the layout's barriers, a post in the tank, or an extension.
pub spec fn is_walled(path: Segment, layout: Layout) -> Bool {
  any barrier in layout.barriers {
    barrier.stops(path) or any end in [barrier.wall.from, barrier.wall.to] {
      (layout.tank.is_within(path, 1) and is_at_post(path, end))
        or meets_extension(path, end, barrier.wall, layout.tank)
    }
  }
}

// This end of the wall is within a post's reach of an edge that the wall doesn't lie along, and the
// path meets the line that goes straight out from it.
pub spec fn meets_extension(path: Segment, end: Point, wall: Segment, tank: Tank) -> Bool {
  (left, right) = (min(wall.from.x, wall.to.x), max(wall.from.x, wall.to.x))
  (bottom, top) = (min(wall.from.y, wall.to.y), max(wall.from.y, wall.to.y))
  west = Segment { from: end, to: Point { x: -beyond_border, y: end.y } }
  south = Segment { from: end, to: Point { x: end.x, y: -beyond_border } }
  east = Segment { from: end, to: Point { x: tank.width + beyond_border, y: end.y } }
  north = Segment { from: end, to: Point { x: end.x, y: tank.height + beyond_border } }
  (end.x <= promised_reach < right and west.touches(path))
    or (end.y <= promised_reach < top and south.touches(path))
    or (tank.width - end.x <= promised_reach < tank.width - left and east.touches(path))
    or (tank.height - end.y <= promised_reach < tank.height - bottom and north.touches(path))
}

// Returns a barrier for each extension, which is soft if the one that it carries on is.
pub fn all_in(layout: Layout) -> List<Barrier> {
  // No extension is missing.
  claim every barrier in layout.barriers {
    every end in [barrier.wall.from, barrier.wall.to] {
      extends(result, end, barrier.wall, layout.tank)
    }
  }

  // Nothing else is added.
  claim every added in result {
    any barrier in layout.barriers {
      any end in [barrier.wall.from, barrier.wall.to] {
        is_extension(added, end, barrier.wall, layout.tank)
      }
    }
  }

  layout.barriers.flat_map(
    barrier => extensions_from(barrier.wall.from, barrier, layout.tank)
      + extensions_from(barrier.wall.to, barrier, layout.tank)
  )
}

fn extensions_from(end: Point, barrier: Barrier, tank: Tank) -> List<Barrier> {
  claim extends(result, end, barrier.wall, tank)
  claim every added in result { is_extension(added, end, barrier.wall, tank) }

  ways_out(end, barrier.wall, tank)
    .map(outside => Barrier { wall: Segment { from: end, to: outside }, is_soft: barrier.is_soft })
}

spec fn extends(barriers: [Barrier], end: Point, wall: Segment, tank: Tank) -> Bool {
  every path: Segment {
    if meets_extension(path, end, wall, tank) {
      any barrier in barriers { barrier.stops(path) }
    }
  }
}

spec fn is_extension(added: Barrier, end: Point, wall: Segment, tank: Tank) -> Bool {
  every path: Segment {
    if added.wall.touches(path) { meets_extension(path, end, wall, tank) }
  }
}

// Returns a point far beyond each edge that the post at this end of the wall touches. If both
// posts touch an edge, the wall lies along that edge, and doesn't head out through it.
fn ways_out(end: Point, wall: Segment, tank: Tank) -> List<Point> {
  (left, right) = (min(wall.from.x, wall.to.x), max(wall.from.x, wall.to.x))
  (bottom, top) = (min(wall.from.y, wall.to.y), max(wall.from.y, wall.to.y))
  var outside = List<Point>()
  if end.x <= post_reach < right { outside.push(Point { ..end, x: -beyond_border }) }
  if end.y <= post_reach < top { outside.push(Point { ..end, y: -beyond_border }) }
  if end.x >= tank.width - post_reach > left {
    outside.push(Point { ..end, x: tank.width + beyond_border })
  }

  if end.y >= tank.height - post_reach > bottom {
    outside.push(Point { ..end, y: tank.height + beyond_border })
  }

  outside
}
