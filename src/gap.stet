// Finds gaps between barriers that are drawn open, but that the grid may be too coarse to show.
import ./barrier { Barrier, post_reach }
import ./geometry { Point, Segment }
import ./layout { Amount }

// Up to here it's a joint, which the posts are meant to seal.
const widest_joint = 2 * post_reach

// Two posts that face each other corner to corner take a little less than this from a gap.
const posts_width = 150

// Returns the first end of a `barrier` line that leaves a narrow gap to the nearest other one.
pub fn first_narrow(barriers: [Barrier], cell: Amount) -> Point? {
  surely_open = posts_width + 2 * cell
  pieces = barriers.flat_map(barrier => barrier.pieces().map(piece => (barrier.listed_on, piece)))
  for stretches in barriers.chunks_by(barrier => barrier.listed_on) {
    (first, last) = (stretches[0], stretches[stretches.size - 1])
    for end in [first.wall.from, last.wall.to] {
      var nearest = F64.infinity()
      for (listed_on, piece) in pieces {
        if listed_on != first.listed_on
            and piece.is_box_within(Segment { from: end, to: end }, surely_open) {
          nearest = min(nearest, piece.distance_to(end))
        }
      }

      if widest_joint < nearest < F64(surely_open) { return end }
    }
  }

  none
}
