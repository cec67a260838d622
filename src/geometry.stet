// Points and lines on the tank's floor. Coordinates are whole numbers, so that rounding can never
// open a gap where two lines meet.

pub const units_per_cm = 1000

// This leaves room for the largest tank and the border around it.
pub type Coordinate = Int where -100_000_000 <= it <= 100_000_000

pub data Point { x: Coordinate, y: Coordinate }
pub data Segment { from: Point, to: Point }

pub fn to_cm(length: Int) -> F64 { F64(length) / units_per_cm }

// Rounds a position that was worked out from other points.
pub fn nearest_point(x: F64, y: F64) -> Point {
  claim is_rounded(x, result.x) and is_rounded(y, result.y)

  Point {
    x: x.round().to_int() else panic("a position is finite"),
    y: y.round().to_int() else panic("a position is finite"),
  }
}

spec fn is_rounded(value: F64, rounded: Coordinate) -> Bool {
  if -2e8 <= value <= 2e8 { (F64(rounded) - value).abs() <= 0.6 } else { true }
}

pub fn Point.distance_to(self, other: Point) -> F64 { F64(other.x - @x).hypot(F64(other.y - @y)) }

pub fn Segment.length(self) -> F64 { @from.distance_to(@to) }

pub fn Segment.is_slanting(self) -> Bool { @from.x != @to.x and @from.y != @to.y }

// Returns the sine of the angle between the two, which is 0 if they're parallel and 1 if square.
pub fn Segment.sine_to(self, other: Segment) -> F64 {
  F64((@side(other.to) - @side(other.from)).abs()) / (@length() * other.length())
}

pub fn Segment.middle(self) -> Point {
  Point { x: (@from.x + @to.x) / 2, y: (@from.y + @to.y) / 2 }
}

// Returns the point that's this fraction of the way along.
pub fn Segment.at(self, fraction: F64) -> Point {
  claim if 0 <= fraction <= 1 { @box_has(result) }

  (x, y) = @unrounded_at(fraction)
  point = nearest_point(x, y)
  proof if 0 <= fraction <= 1 {
    rounds_between(@from.x, @to.x, fraction, point.x)
    rounds_between(@from.y, @to.y, fraction, point.y)
  }

  point
}

pub spec fn Segment.box_has(self, point: Point) -> Bool {
  min(@from.x, @to.x) <= point.x <= max(@from.x, @to.x)
    and min(@from.y, @to.y) <= point.y <= max(@from.y, @to.y)
}

// Returns the diagonals of the box whose corners `at` rounds to. Any line that comes between the
// true point and the rounded one meets a diagonal.
pub fn Segment.rounding_at(self, fraction: F64) -> [Segment; 2] {
  (x, y) = @unrounded_at(fraction)
  (low, high) = (nearest_point(x.floor(), y.floor()), nearest_point(x.ceil(), y.ceil()))
  [
    Segment { from: low, to: high },
    Segment { from: Point { x: low.x, y: high.y }, to: Point { x: high.x, y: low.y } },
  ]
}

pub fn Segment.unrounded_at(self, fraction: F64) -> (F64, F64) {
  (F64(@from.x) + fraction * F64(@to.x - @from.x), F64(@from.y) + fraction * F64(@to.y - @from.y))
}

// Returns how far along the segment the point's perpendicular foot is.
pub fn Segment.distance_along(self, point: Point) -> F64 {
  F64((@to.x - @from.x) * (point.x - @from.x) + (@to.y - @from.y) * (point.y - @from.y)) / @length()
}

// Returns how far the point is from the endless line through the segment.
pub fn Segment.distance_across(self, point: Point) -> F64 { F64(@side(point).abs()) / @length() }

// Returns how far the point is from the nearest point of the segment, which may have no length.
pub fn Segment.distance_to(self, point: Point) -> F64 {
  if @from != @to and 0 < @distance_along(point) < @length() { return @distance_across(point) }
  min(@from.distance_to(point), @to.distance_to(point))
}

// Returns the point of the segment that's nearest to this one.
pub fn Segment.nearest_to(self, point: Point) -> Point {
  @at((@distance_along(point) / @length()).clamp(0, 1))
}

// A part of a segment, between two distances along it. It's empty unless `start` is below `end`.
data Span { start: F64, end: F64 }

// Returns how much of the segment lies within `reach` of at least one of the others.
pub fn Segment.length_near(self, others: [Segment], reach: F64) -> F64 {
  var spans = List<Span>()
  for other in others {
    spans.extend([@span_around(other.from, reach), @span_around(other.to, reach)])
    if other.from != other.to { spans.push(@span_beside(other, reach)) }
  }

  spans.sort_by(span => span.start)
  var total = 0.0, counted_to = 0.0
  for span in spans {
    (start, end) = (max(span.start, counted_to), min(span.end, @length()))
    if start < end {
      total += end - start
      counted_to = end
    }
  }

  total
}

fn Segment.span_around(self, center: Point, reach: F64) -> Span {
  (along, across) = (@distance_along(center), @distance_across(center))
  half = if across < reach { (reach * reach - across * across).sqrt() } else { 0.0 }
  Span { start: along - half, end: along + half }
}

// Returns the part that's between the other's two ends, and within `reach` to its left or right.
fn Segment.span_beside(self, other: Segment, reach: F64) -> Span {
  length = other.length()
  along = @span_between(0, length, point => other.distance_along(point))
  across = @span_between(-reach, reach, point => F64(other.side(point)) / length)
  Span { start: max(along.start, across.start), end: min(along.end, across.end) }
}

// Returns the part where `measure`, which has to change at a steady rate, is from `low` to `high`.
fn Segment.span_between(self, low: F64, high: F64, measure: fn(Point) -> F64) -> Span {
  (first, last) = (measure(@from), measure(@to))
  if first == last {
    return Span { start: 0, end: if low <= first <= high { @length() } else { 0 } }
  }

  rate = (last - first) / @length()
  (at_low, at_high) = ((low - first) / rate, (high - first) / rate)
  Span { start: min(at_low, at_high), end: max(at_low, at_high) }
}

// Returns true if the point is on the segment, or near enough that rounding could put it there.
pub fn Segment.passes_through(self, point: Point) -> Bool {
  @is_box_within(Segment { from: point, to: point }, 2) and @distance_across(point) < 1
}

// This is positive for a point on the left, negative for one on the right, and 0 for one in line.
fn Segment.side(self, point: Point) -> Int {
  (@to.x - @from.x) * (point.y - @from.y) - (@to.y - @from.y) * (point.x - @from.x)
}

fn Segment.has_to_one_side(self, other: Segment) -> Bool {
  first = @side(other.from)
  second = @side(other.to)
  (first > 0 and second > 0) or (first < 0 and second < 0)
}

// Returns true if the upright boxes around the two segments are less than `distance` apart.
pub fn Segment.is_box_within(self, other: Segment, distance: Coordinate) -> Bool {
  min(@from.x, @to.x) - max(other.from.x, other.to.x) < distance
    and min(other.from.x, other.to.x) - max(@from.x, @to.x) < distance
    and min(@from.y, @to.y) - max(other.from.y, other.to.y) < distance
    and min(other.from.y, other.to.y) - max(@from.y, @to.y) < distance
}

// Returns true if the segments share a point, even if it's only the end of one.
pub fn Segment.touches(self, other: Segment) -> Bool {
  @is_box_within(other, 1) and not @has_to_one_side(other) and not other.has_to_one_side(self)
}

// A position that was worked out to be on a line may be off it by an F64's rounding, which is far
// less than this.
const float_slack = 1e-6

// A position is inside a polygon if it's on its outline, or if a ray from it to the right crosses
// an odd number of sides. It isn't rounded to a Point, since that could take it off a slanting
// side.
pub fn is_inside(x: F64, y: F64, corners: [Point]) -> Bool {
  var inside = false
  for index, corner in corners {
    next = corners[if index + 1 < corners.size { index + 1 } else { 0 }]
    (low, high) = if corner.y < next.y { (corner, next) } else { (next, corner) }
    if not is_between(y, low.y, high.y) { continue }
    (run, rise) = (F64(high.x - low.x), F64(high.y - low.y))
    leftward = run * (y - F64(low.y)) - rise * (x - F64(low.x))
    if is_between(x, low.x, high.x) and leftward.abs() <= float_slack * (run.abs() + rise) {
      return true
    }

    if F64(low.y) <= y < F64(high.y) and leftward > 0 { inside = not inside }
  }

  inside
}

fn is_between(value: F64, one: Coordinate, other: Coordinate) -> Bool {
  F64(min(one, other)) - float_slack <= value <= F64(max(one, other)) + float_slack
}

// No crossing is missed: if the point that's `along / whole` of the way along one segment is also
// `other_along / whole` of the way along the other, they touch.
pub proof fn meeting_is_touching(
  one: Segment,
  other: Segment,
  along: Int,
  other_along: Int,
  whole: Int,
) {
  require whole > 0, 0 <= along <= whole, 0 <= other_along <= whole
  require (whole - along) * one.from.x + along * one.to.x
    == (whole - other_along) * other.from.x + other_along * other.to.x
  require (whole - along) * one.from.y + along * one.to.y
    == (whole - other_along) * other.from.y + other_along * other.to.y

  claim one.touches(other)

  overlap(one.from.x, one.to.x, other.from.x, other.to.x, along, other_along, whole)
  overlap(one.from.y, one.to.y, other.from.y, other.to.y, along, other_along, whole)

  // The shared point is in line with both, so each one's ends balance about the other.
  prove (whole - other_along) * one.side(other.from) + other_along * one.side(other.to) == 0
  prove (whole - along) * other.side(one.from) + along * other.side(one.to) == 0
  straddles(one.side(other.from), one.side(other.to), whole - other_along, other_along)
  straddles(other.side(one.from), other.side(one.to), whole - along, along)
}

proof fn overlap(a: Int, b: Int, c: Int, d: Int, along: Int, other_along: Int, whole: Int) {
  require whole > 0, 0 <= along <= whole, 0 <= other_along <= whole
  require (whole - along) * a + along * b == (whole - other_along) * c + other_along * d

  claim min(a, b) <= max(c, d) and min(c, d) <= max(a, b)
}

proof fn straddles(first: Int, second: Int, first_weight: Int, second_weight: Int) {
  require first_weight >= 0, second_weight >= 0, first_weight + second_weight > 0
  require first_weight * first + second_weight * second == 0

  claim not (first > 0 and second > 0) and not (first < 0 and second < 0)
}

proof fn rounds_between(from: Coordinate, to: Coordinate, fraction: F64, rounded: Coordinate) {
  require 0 <= fraction <= 1
  require is_rounded(F64(from) + fraction * F64(to - from), rounded)

  claim min(from, to) <= rounded <= max(from, to)

  x = F64(from) + fraction * F64(to - from)
  if from <= to {
    prove 0 <= F64(to - from) <= 2e8
    prove -0.01 <= fraction * F64(to - from) <= F64(to - from) + 0.01
    prove F64(from) - 0.25 <= x <= F64(to) + 0.25
    prove -2e8 <= x <= 2e8
    prove F64(from) - 0.9 <= F64(rounded) <= F64(to) + 0.9
  } else {
    prove -2e8 <= F64(to - from) <= 0
    prove F64(to - from) - 0.01 <= fraction * F64(to - from) <= 0.01
    prove F64(to) - 0.25 <= x <= F64(from) + 0.25
    prove -2e8 <= x <= 2e8
    prove F64(to) - 0.9 <= F64(rounded) <= F64(from) + 0.9
  }
}
