// A straight wall, and the slits in it.
import ./geometry { Point, Segment }

// Each end of a barrier is a post that reaches half a millimeter every way. It seals a joint whose
// coordinates were rounded, where a hairline gap could otherwise open a whole cell of the grid.
pub const post_reach = 50

// A slit's center may be a millimeter off its barrier, since few points on a slope are round.
const slit_slack = 100.0

// Both are distances along the barrier.
pub data Slit { start: F64, end: F64 }

pub data Barrier { wall: Segment, slits: List<Slit> = [] }

// Returns true if a wave can't go straight along this short path.
pub fn Barrier.blocks(self, path: Segment) -> Bool {
  // An unbroken barrier blocks every path that touches it.
  claim if @slits.is_empty() and @wall.touches(path) { result }

  if not @wall.is_box_within(path, post_reach) { return false }
  if is_at_post(path, @wall.from) or is_at_post(path, @wall.to) { return true }
  @wall.touches(path) and not @is_open_at(path.middle())
}

fn is_at_post(path: Segment, post: Point) -> Bool {
  path.is_box_within(Segment { from: post, to: post }, post_reach)
}

fn Barrier.is_open_at(self, point: Point) -> Bool {
  distance = @wall.distance_along(point)
  @slits.any(slit => slit.start <= distance < slit.end)
}

// Returns false, and changes nothing, if the whole slit isn't on this barrier.
pub fn Barrier.cut_slit(edit self, center: Point, width: Int) -> Bool {
  middle = @wall.distance_along(center)
  slit = Slit { start: middle - F64(width) / 2, end: middle + F64(width) / 2 }
  fits =
    @wall.distance_across(center) <= slit_slack and slit.start >= 0 and slit.end <= @wall.length()
  if fits { @slits.push(slit) }
  fits
}

// Returns the stretches of wall that are left between the slits.
pub fn Barrier.pieces(self) -> List<Segment> {
  length = @wall.length()
  var pieces = List<Segment>(), start = 0.0
  for slit in @slits.sorted_by(slit => slit.start) {
    if slit.start >= start {
      pieces.push(Segment { from: @wall.at(start / length), to: @wall.at(slit.start / length) })
    }

    start = max(start, slit.end)
  }

  pieces.push(Segment { from: @wall.at(start / length), to: @wall.to })
  pieces
}

pub fn is_blocked(path: Segment, barriers: [Barrier]) -> Bool {
  barriers.any(barrier => barrier.blocks(path))
}
