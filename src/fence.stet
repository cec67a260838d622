// Proves that a path can't get from inside a closed fence to outside without touching it. It's only
// used in claims.
import ./geometry { Point, Segment }

// A fence is a list of corners, which ends where it began.
pub spec fn is_closed(fence: [Point]) -> Bool {
  fence.size > 0 and fence[0] == fence[fence.size - 1]
}

// A point is enclosed if a ray from it to the right crosses an odd number of the fence's sides.
pub spec fn is_enclosed(point: Point, fence: [Point]) -> Bool {
  if fence.size < 2 { return false }
  last = fence.size - 1
  is_enclosed(point, fence[..last]) != ray_crosses(point, fence[last - 1], fence[last])
}

pub spec fn ray_crosses(point: Point, from: Point, to: Point) -> Bool {
  (from.y <= point.y < to.y and turn(from, to, point) > 0)
    or (to.y <= point.y < from.y and turn(from, to, point) < 0)
}

// This is positive if the point is to the left, looking from `from` to `to`.
pub spec fn turn(from: Point, to: Point, point: Point) -> Int {
  (to.x - from.x) * (point.y - from.y) - (to.y - from.y) * (point.x - from.x)
}

pub spec fn misses(path: Segment, fence: [Point]) -> Bool {
  every i in 1..fence.size {
    not Segment { from: fence[i - 1], to: fence[i] }.touches(path)
  }
}

pub proof fn stays_on_one_side(path: Segment, fence: [Point]) {
  require is_closed(fence), misses(path, fence)

  claim is_enclosed(path.from, fence) == is_enclosed(path.to, fence)

  follow(path, fence)
}

// The rays from a path's two ends sweep out a strip. A side that misses the path crosses just one
// of the rays if it goes into the strip or out of it, and a closed fence does both equally often.
spec fn is_in_strip(corner: Point, from: Point, to: Point) -> Bool {
  (from.y < corner.y <= to.y and turn(from, to, corner) < 0)
    or (to.y < corner.y <= from.y and turn(from, to, corner) > 0)
}

proof fn follow(path: Segment, fence: [Point]) {
  require fence.size > 0, misses(path, fence)

  claim (is_enclosed(path.from, fence) == is_enclosed(path.to, fence))
    == (is_in_strip(fence[0], path.from, path.to)
      == is_in_strip(fence[fence.size - 1], path.from, path.to))

  last = fence.size - 1
  if last > 0 {
    follow(path, fence[..last])
    follow_side(path.from, path.to, fence[last - 1], fence[last])
  }
}

spec fn is_balanced(p: Point, q: Point, a: Point, b: Point) -> Bool {
  (ray_crosses(p, a, b) == ray_crosses(q, a, b)) == (is_in_strip(a, p, q) == is_in_strip(b, p, q))
}

// In these, the path goes from p to q, and the side goes from a to b.
proof fn follow_side(p: Point, q: Point, a: Point, b: Point) {
  require not Segment { from: a, to: b }.touches(Segment { from: p, to: q })

  claim is_balanced(p, q, a, b)

  if p.y <= q.y {
    if a.y <= b.y { follow_upward(p, q, a, b) } else { follow_upward(p, q, b, a) }
  } else {
    if a.y <= b.y { follow_upward(q, p, a, b) } else { follow_upward(q, p, b, a) }
  }
}

spec fn is_apart(p: Point, q: Point, a: Point, b: Point) -> Bool {
  max(p.x, q.x) < min(a.x, b.x)
    or max(a.x, b.x) < min(p.x, q.x)
    or max(p.y, q.y) < min(a.y, b.y)
    or max(a.y, b.y) < min(p.y, q.y)
    or same_sign(turn(a, b, p), turn(a, b, q))
    or same_sign(turn(p, q, a), turn(p, q, b))
}

pub spec fn same_sign(one: Int, other: Int) -> Bool {
  (one > 0 and other > 0) or (one < 0 and other < 0)
}

proof fn follow_upward(p: Point, q: Point, a: Point, b: Point) {
  require p.y <= q.y, a.y <= b.y, is_apart(p, q, a, b)

  claim is_balanced(p, q, a, b)

  // These settle the case where one segment is wholly west of the other.
  proof {
    beside(p, a, b)
    beside(q, a, b)
    beside(a, p, q)
    beside(b, p, q)
  }

  // Otherwise two of the four turns have the same sign, which tells enough about the other two.
  (sp, sq, ta, tb) = (turn(a, b, p), turn(a, b, q), turn(p, q, a), turn(p, q, b))
  signs(sp, sq, ta, tb, p.y, q.y, a.y, b.y)
}

// A point that's level with part of a rising line, and west of both its ends, is on its left.
proof fn beside(point: Point, low: Point, high: Point) {
  claim if low.y <= point.y <= high.y and low.y < high.y {
    (point.x >= min(low.x, high.x) or turn(low, high, point) > 0)
      and (point.x <= max(low.x, high.x) or turn(low, high, point) < 0)
  }
}

proof fn signs(sp: Int, sq: Int, ta: Int, tb: Int, p: Int, q: Int, a: Int, b: Int) {
  require p <= q, a <= b, sp - sq == tb - ta, sp * q - sq * p == tb * a - ta * b

  claim if same_sign(sp, sq) or same_sign(ta, tb) {
    ((a <= p < b and sp > 0) == (a <= q < b and sq > 0))
      == ((p < a <= q and ta < 0) == (p < b <= q and tb < 0))
  }
}
