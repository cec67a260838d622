fn segment(x1: Int, y1: Int, x2: Int, y2: Int) -> Segment {
  Segment { from: Point { x: x1, y: y1 }, to: Point { x: x2, y: y2 } }
}

test "segments touch where they cross, meet or overlap" {
  expect segment(0, 0, 10, 10).touches(segment(0, 10, 10, 0))
  expect segment(0, 0, 10, 10).touches(segment(5, 5, 9, 0))
  expect segment(0, 0, 10, 10).touches(segment(10, 10, 20, 0))
  expect segment(0, 0, 10, 0).touches(segment(8, 0, 20, 0))
  expect segment(0, 0, 10, 10).touches(segment(3, 3, 3, 3))
}

test "segments that stop short don't touch" {
  expect not segment(0, 0, 10, 10).touches(segment(6, 5, 9, 0))
  expect not segment(0, 0, 10, 0).touches(segment(11, 0, 20, 0))
  expect not segment(0, 0, 10, 10).touches(segment(1, 0, 11, 10))
  expect not segment(0, 0, 10, 10).touches(segment(3, 4, 3, 4))
}

test "a point is measured along and across a segment" {
  slope = segment(0, 0, 30, 40)
  expect slope.length() == 50.0
  expect slope.at(0.1) == Point { x: 3, y: 4 }
  expect slope.distance_along(Point { x: 11, y: -2 }) == 5.0
  expect slope.distance_across(Point { x: 11, y: -2 }) == 10.0
}

test "a polygon may have a notch, and its corners may go either way round" {
  notched = [(0, 0), (10, 0), (10, 10), (5, 4), (0, 10)].map(((x, y)) => Point { x, y })
  corners = if each(true, false) { notched.reversed() } else { notched }
  expect is_inside(Point { x: 1, y: 7 }, corners)
  expect is_inside(Point { x: 2, y: 4 }, corners)
  expect not is_inside(Point { x: 5, y: 7 }, corners)
  expect not is_inside(Point { x: -1, y: 4 }, corners)
}
