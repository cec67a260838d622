import ./helpers { segment }

fn upright() -> Barrier { Barrier { wall: segment(1000, 0, 1000, 9000) } }

fn across(y: Int) -> Segment { segment(950, y, 1050, y) }

test "a barrier blocks paths across it, and not those beside it" {
  expect upright().blocks(across(4000))
  expect upright().blocks(segment(900, 4000, 1000, 4000))
  expect not upright().blocks(segment(999, 4000, 999, 4100))
  expect not upright().blocks(across(9050))
}

test "a joint with a hairline gap is sealed" {
  expect upright().blocks(across(9049))
  expect upright().blocks(across(-49))
}

test "a slit opens just its own width" {
  var barrier = upright()
  expect barrier.cut_slit(Point { x: 1000, y: 4000 }, 1000)
  expect [3499, 3500, 4499, 4500].map(y => barrier.blocks(across(y))) == [true, false, false, true]
}

test "a slit has to be on its barrier" {
  var barrier = upright()
  expect not barrier.cut_slit(Point { x: 1200, y: 4000 }, 1000)
  expect not barrier.cut_slit(Point { x: 1000, y: 400 }, 1000)
  expect not barrier.cut_slit(Point { x: 1000, y: 8600 }, 1000)
  expect barrier == upright()
}

test "slits may overlap, and come in any order" {
  var barrier = upright()
  for y in [7000, 2000, 2500] { expect barrier.cut_slit(Point { x: 1000, y }, 1000) }
  expect barrier.pieces().map(piece => (piece.from.y, piece.to.y))
    == [(0, 1500), (3000, 6500), (7500, 9000)]
}

test "a line lies on a barrier if it shares a solid stretch with it, and not just a point" {
  var barrier = upright()
  expect barrier.cut_slit(Point { x: 1000, y: 4000 }, 1000)
  for (from, to) in [(0, 9000), (2000, 1000), (4000, 5000), (8000, 12_000), (-500, 12_000)] {
    expect barrier.lies_under(segment(1000, from, 1000, to))
    expect not barrier.lies_under(segment(1001, from, 1001, to))
    expect not barrier.lies_under(segment(995, from, 1005, to))
  }

  expect not barrier.lies_under(segment(1000, 3500, 1000, 4500))
  expect not barrier.lies_under(segment(1000, 9000, 1000, 12_000))
  expect not barrier.lies_under(segment(1000, 0, 1010, 9000))
}

type Place = Int where 0 <= it <= 4000
type Width = Int where 400 <= it <= 2000

test "at any slant, a barrier is solid right up to its slit" (
  run: Place,
  rise: Place,
  width: Width,
) {
  // The slit is in the middle, and the barrier may lean either way.
  (dx, dy) = (2 * run - 4000, 2 * rise + 3000)
  var barrier = Barrier { wall: segment(-dx, -dy, dx, dy) }
  expect barrier.cut_slit(Point { x: 0, y: 0 }, width)

  length = F64(dx * dx + dy * dy).sqrt()
  for y in -dy..=dy by 37 {
    x = dx * y / dy
    from_center = F64(y.abs()) / F64(dy) * length
    if (from_center - F64(width) / 2).abs() > 2 {
      expect barrier.blocks(segment(x - 50, y, x + 50, y)) == (from_center > F64(width) / 2)
    }
  }
}
