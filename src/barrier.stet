// A straight wall, and the slits in it. src/mesh.stet compares the ways that one can bar a path.
import ./geometry { Point, Segment }

// Each end of a barrier is a post that reaches half a millimeter every way. It seals a joint whose
// coordinates were rounded, where a hairline gap could otherwise open a whole cell of the grid.
pub const post_reach = 50

// This is `post_reach` as the claims give it. It's written out again on purpose, so that a slip in
// that one can't change them too.
pub const promised_reach = 50

// A slit's center may be a millimeter off its barrier, since few points on a slope are round.
const slit_slack = 100.0

// Both are distances along the barrier.
pub data Slit { start: F64, end: F64 }

// `listed_on` is its line in the layout, which the stretches of a barrier with corners share.
pub data Barrier {
  wall: Segment,
  slits: List<Slit> = [],
  listed_on: Int? = none,
  is_soft: Bool = false,
}

// The path meets a solid part of the barrier. Slits act to the nearest cell, so it's the path's
// middle that has to be clear of them.
pub spec fn Barrier.stops(self, path: Segment) -> Bool {
  distance = @wall.distance_along(path.middle())
  @wall.touches(path) and every slit in @slits { not slit.start <= distance < slit.end }
}

// Returns true if a wave can't go straight along this short path.
pub fn Barrier.blocks(self, path: Segment) -> Bool {
  // An unbroken barrier blocks every path that touches it.
  claim if @slits.is_empty() and @wall.touches(path) { result }

  // One with slits blocks at its solid parts and its posts, and nowhere else.
  claim result == (@stops(path) or is_at_post(path, @wall.from) or is_at_post(path, @wall.to))

  if not @wall.is_box_within(path, post_reach) { return false }
  if is_at_post(path, @wall.from) or is_at_post(path, @wall.to) { return true }
  @wall.touches(path) and not @is_open_at(path.middle())
}

pub fn is_at_post(path: Segment, post: Point) -> Bool {
  path.is_box_within(Segment { from: post, to: post }, post_reach)
}

pub fn Barrier.is_open_at(self, point: Point) -> Bool {
  distance = @wall.distance_along(point)
  @slits.any(slit => slit.start <= distance < slit.end)
}

// Returns false, and changes nothing, if the whole slit isn't on this barrier.
pub fn Barrier.cut_slit(edit self, center: Point, width: Int) -> Bool {
  // It opens half the width on each side of the center, and leaves the rest as it was.
  spec along = (old @wall).distance_along(center)
  spec opened = Slit { start: along - F64(width) / 2, end: along + F64(width) / 2 }
  claim @wall == old @wall
  claim identical(@slits, if result { old @slits + [opened] } else { old @slits })

  middle = @wall.distance_along(center)
  slit = Slit { start: middle - F64(width) / 2, end: middle + F64(width) / 2 }
  fits =
    @wall.distance_across(center) <= slit_slack and slit.start >= 0 and slit.end <= @wall.length()
  if fits { @slits.push(slit) }
  fits
}

// Returns the stretches of wall that are left between the slits. Where a slit reaches an end, the
// post is left as a stretch with no length.
pub fn Barrier.pieces(self) -> List<Segment> {
  length = @wall.length()
  var pieces = List<Segment>(), start = 0.0
  for slit in @slits.sorted_by(slit => slit.start) {
    if slit.start > start or pieces.is_empty() {
      pieces.push(Segment { from: @wall.at(start / length), to: @wall.at(slit.start / length) })
    }

    start = max(start, slit.end)
  }

  pieces.push(Segment { from: @wall.at(start / length), to: @wall.to })
  pieces
}

// Returns true if the line lies on a solid part of the barrier for longer than a post reaches, and
// doesn't just cross it or end on it.
pub fn Barrier.lies_under(self, line: Segment) -> Bool {
  @pieces().any(piece => {
    shared = [line.from, line.to, piece.from, piece.to].filter(
      end => line.passes_through(end) and piece.passes_through(end)
    )
    shared.any(one => shared.any(other => one.distance_to(other) > post_reach))
  })
}

pub fn is_blocked(path: Segment, barriers: [Barrier]) -> Bool {
  barriers.any(barrier => barrier.blocks(path))
}
