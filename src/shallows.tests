// What shallows do to waves.
import ./grid { Cell, border }
import ./helpers { water_after }
import ./measuring { steady }
import ./motor { Push }
import ./water { Water, at_rest }

test "in a shallow of half the speed, waves are half as long and a third of each is reflected" {
  waves = steady(20, "tank 8 by 2.5\npaddle 0,0 0,2.5\nshallow 4,0 8,0 8,2.5 4,2.5 speed 10")
  expect (waves.lag(5.25, 1) - waves.lag(5, 1)).floor_mod(1).is_near(0.25, 0.01)
  expect waves.amplitude(6, 1).is_near(4.0 / 3, 0.03)
  expect waves.amplitude(3, 1).is_near(4.0 / 3, 0.03)
  expect waves.amplitude(2.5, 1).is_near(2.0 / 3, 0.03)
}

test "waves that enter a shallow at a slant bend by Snell's law" {
  set_time_limit(120s)

  // The shallow's edge leans this far either side of x = 9, and the waves come from the west.
  (lean, speed) = each((4.0, 12.0), (-8.0, 15.0))
  shallow = "shallow {9 - lean},0 20,0 20,16 {9 + lean},16 speed {speed}"
  bent = steady(22, "tank 20 by 16\npaddle 0,0 0,16\n{shallow}").straight_around(13, 8)

  incidence = (lean / 8).atan()
  refraction = (incidence.sin() * speed / 20).asin()
  expect bent.angle.is_near((refraction - incidence).to_degrees(), 0.5)
  expect bent.wavelength.is_near(speed / 10, 0.02)

  // Fresnel's equation gives the height of the wave that gets through.
  (deep, slow) = (20 * incidence.cos(), speed * refraction.cos())
  expect bent.height.is_near(2 * deep / (deep + slow), 0.03)
}

// These are in half centimeters, so that things often line up with each other and with the edges.
type Place = Int where 0 <= it <= 8
type Mirror = left_to_right | top_to_bottom | diagonal

fn Mirror.of(self, x: Int, y: Int, size: Int) -> (Int, Int) {
  match self {
    :left_to_right => (size - x, y)
    :top_to_bottom => (x, size - y)
    :diagonal => (y, x)
  }
}

// The first four points are a shallow's corners. There's a dripper at one of those, a paddle along
// one of its sides, and one of each elsewhere. `size` and the points are in thousandths.
fn around_shallow(points: [(Int, Int)], size: Int) -> Text {
  at = points.map(((x, y)) => "{F64(x) / 1000},{F64(y) / 1000}")
  """
    tank {F64(size) / 1000} by {F64(size) / 1000}
    shallow {at[..4].join(" ")} speed 10
    dripper {at[0]}
    paddle {at[1]} {at[2]}
    dripper {at[4]} phase 90
    paddle {at[4]} {at[5]}
    """
}

fn Mirror.of_push(self, push: Push, cells: Size) -> Push {
  (column, row) = @of(push.cell.column, push.cell.row, cells - 1)
  Push { ..push, cell: Cell { column, row } }
}

// Returns the most that the image differs from the water's mirror image, as a share of its waves.
fn Mirror.mismatch(self, original: Water, image: Water) -> F32 {
  cells = original.mesh.grid.columns
  var worst = F32(0)
  for row in border..cells - border {
    for column in border..cells - border {
      (x, y) = @of(column, row, cells - 1)
      worst = max(worst, (image.heights[y][x] - original.heights[row][column]).abs())
    }
  }

  worst / (original.heights.flat_map(row => row.map(height => height.abs())).max() else 0)
}

// Both lists push just as much water, and in the same places to within 0.001 cm. That's a hundredth
// of a cell each way, so it takes at most 2% of the water from some cells and gives it to others.
fn expect_same_sources(pushes: [Push], others: [Push]) {
  for is_sine in [true, false] {
    var surpluses = Map<Cell, F64>(), total = 0.0
    for (sign, listed) in [(1.0, pushes), (-1.0, others)] {
      for push in listed {
        swing = if is_sine { push.swing.sine } else { push.swing.cosine }
        surpluses.get_or_insert(push.cell, 0) += sign * swing
        total += swing / 2
      }
    }

    expect surpluses.values().sum().abs() <= 1e-9 * total
    expect surpluses.values().sum(surplus => surplus.abs()) / 2 <= 0.02 * total
  }
}

// In the odd tank, the grid is half a thousandth off center. Outlines lie as near links as can be.
fn expect_mirrored(places: [(Place, Place); 6], mirror: Mirror, is_odd: Bool) {
  (size, step, start) = if is_odd { (4001, 400, 451) } else { (4000, 500, 0) }
  var points = List<(Int, Int)>()
  for (x, y) in places {
    // A layout can't have the same point twice in a row.
    point = (start + step * x, start + step * y)
    points.push(
      if points.last() == point { (start + step * ((x + 3) % 9), point.1) } else { point }
    )
  }

  original = water_after(5, around_shallow(points, size), 8)
  image = water_after(5, around_shallow(points.map(((x, y)) => mirror.of(x, y, size)), size), 8)
  if not is_odd { expect mirror.mismatch(original, image) <= 0.015 }

  // Sources are only placed to the nearest thousandth of a centimeter, which is all that may
  // differ.
  pushes = original.pushes.map(push => mirror.of_push(push, original.mesh.grid.columns))
  expect_same_sources(pushes, image.pushes)
  var exact_image = at_rest(image.mesh, pushes)
  while exact_image.steps < original.steps { exact_image.step() }
  expect mirror.mismatch(original, exact_image) <= 1e-4
}

test "mirroring a layout of shallows, drippers and paddles mirrors its waves" (
  places: [(Place, Place); 6],
  mirror: Mirror,
  is_odd: Bool,
) {
  expect_mirrored(places, mirror, is_odd)
}

test "crowded sources that are each 0.001 cm from their mirror images are otherwise mirrored" {
  expect_mirrored([(1, 0), (0, 0), (0, 1), (1, 2), (1, 1), (1, 0)], :left_to_right, true)
}
