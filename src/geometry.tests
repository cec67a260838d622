import ./helpers { segment }

test "segments touch where they cross, meet or overlap" {
  expect segment(0, 0, 10, 10).touches(segment(0, 10, 10, 0))
  expect segment(0, 0, 10, 10).touches(segment(5, 5, 9, 0))
  expect segment(0, 0, 10, 10).touches(segment(10, 10, 20, 0))
  expect segment(0, 0, 10, 0).touches(segment(8, 0, 20, 0))
  expect segment(0, 0, 10, 10).touches(segment(3, 3, 3, 3))
}

test "segments that stop short don't touch" {
  expect not segment(0, 0, 10, 10).touches(segment(6, 5, 9, 0))
  expect not segment(0, 0, 10, 0).touches(segment(11, 0, 20, 0))
  expect not segment(0, 0, 10, 10).touches(segment(1, 0, 11, 10))
  expect not segment(0, 0, 10, 10).touches(segment(3, 4, 3, 4))
}

test "a point is measured along and across a segment" {
  slope = segment(0, 0, 30, 40)
  expect slope.length() == 50.0
  expect slope.at(0.1) == Point { x: 3, y: 4 }
  expect slope.distance_along(Point { x: 11, y: -2 }) == 5.0
  expect slope.distance_across(Point { x: 11, y: -2 }) == 10.0
}

test "a polygon may have a notch, and its corners may go either way round" {
  notched = [(0, 0), (10, 0), (10, 10), (5, 4), (0, 10)].map(((x, y)) => Point { x, y })
  corners = if each(true, false) { notched.reversed() } else { notched }
  expect is_inside(1, 7, corners)
  expect is_inside(2, 4, corners)
  expect not is_inside(5, 7, corners)
  expect not is_inside(-1, 4, corners)
}

type Place = Int where 0 <= it <= 12
type Reach = Int where 1 <= it <= 8

// Finds the distance by closing in on the segment's nearest point.
fn searched_distance(x: F64, y: F64, other: Segment) -> F64 {
  var low = 0.0, high = 1.0, distance = 0.0
  for _ in 0..50 {
    tried = [(2 * low + high) / 3, (low + 2 * high) / 3]
    distances = tried.map(fraction => {
      (other_x, other_y) = other.unrounded_at(fraction)
      (other_x - x).hypot(other_y - y)
    })

    if distances[0] < distances[1] { high = tried[1] } else { low = tried[0] }
    distance = distances[0]
  }

  distance
}

test "a point's distance from a segment matches a search" (ends: [Place; 4], x: Place, y: Place) {
  other = segment(ends[0], ends[1], ends[2], ends[3])
  expect other.distance_to(Point { x, y }).is_near(searched_distance(F64(x), F64(y), other), 1e-6)
}

test "the length that's near other segments matches a count of points along it" (
  ends: [Place; 4],
  other_ends: [[Place; 4]; 3],
  reach: Reach,
) {
  line = segment(ends[0], ends[1], ends[2], ends[3])
  if line.from == line.to { return }
  others = other_ends.map(at => segment(at[0], at[1], at[2], at[3]))
  var near = 0
  for index in 0..500 {
    (x, y) = line.unrounded_at((F64(index) + 0.5) / 500)
    if others.any(other => searched_distance(x, y, other) < F64(reach) / 2 + 1e-7) { near += 1 }
  }

  // The count can be out by one for each of the others.
  expect (500 * line.length_near(others, F64(reach) / 2) / line.length()).is_near(F64(near), 3)
}
