import math { tau }
import ./geometry { Point }
import ./helpers { water_after }
import ./measuring { height_at, steady }

test "a paddle's waves are straight, of height 1 and the right length, with no echo" {
  waves = steady(18, "tank 12 by 5\npaddle 1,0 1,5")

  // These are the centers of cells, since a height that's read between two is a little low.
  for step in 0..100 {
    x = 2.05 + F64(step) / 10
    for y in [0.0, 2.5, 5.0] {
      expect waves.amplitude(x, y).is_near(waves.amplitude(2.05, 2.5), 0.002)
    }
  }

  expect waves.amplitude(2.05, 2.5).is_near(1, 0.025)
  expect waves.lag(2.5, 1).is_near(0.75, 0.01)
  expect waves.lag(10.5, 4).is_near(0.75, 0.03)
}

test "a dripper's rings fall off as the root of the distance, right into the corners" {
  waves = steady(20, "tank 12 by 10\ndripper 3,3")
  for x in 0..=12 {
    for y in 0..=10 {
      distance = F64(x - 3).hypot(F64(y - 3))
      if distance >= 2 {
        expect (waves.amplitude(F64(x), F64(y)) * (distance / 2).sqrt()).is_near(1, 0.04)
      }
    }
  }
}

test "a dripper's phase puts its waves ahead, and its strength scales them" {
  plain = steady(10, "tank 5 by 5\ndripper 1,1")
  driven = steady(10, "tank 5 by 5\ndripper 1,1 phase 90 strength 3")
  expect (plain.lag(4, 4) - driven.lag(4, 4)).floor_mod(1).is_near(0.25, 0.002)
  expect (driven.amplitude(4, 4) / plain.amplitude(4, 4)).is_near(3, 0.01)
}

test "a slanting barrier sends straight waves off whole, at the angle that they came in at" {
  set_time_limit(120s)

  lean = each(6.0, 12.0, -9.0)
  open = "tank 26 by 24\npaddle 0,0 0,24"
  echo = steady(24, "{open}\nbarrier {13 - lean},0 {13 + lean},24").without(steady(24, open))

  // It's measured 5 cm along the ray that's reflected from the barrier's middle.
  angle = tau / 2 - 2 * (lean / 12).atan()
  reflected = echo.straight_around(13 + 5 * angle.cos(), 12 + 5 * angle.sin())
  expect reflected.angle.floor_mod(360).is_near(angle.to_degrees(), 1)
  expect reflected.wavelength.is_near(2, 0.02)
  expect reflected.height.is_near(1, 0.03)
}

test "a slanting barrier adds the rings of a dripper's mirror image, and lets none through" {
  set_time_limit(120s)

  // On the grid the barrier is a staircase, so finer cells come closer to the theory.
  (detail, tolerance) = each((20, 0.07), (40, 0.045))

  // The image of 6,9.5 is at 10,6.5.
  waves = steady(18, "tank 16 by 16\ndripper 6,9.5\nbarrier 2,0 14,16", detail)
  var errors = List<F64>()
  for x in 0..=16 {
    for y in 0..=16 {
      (near, far) = (F64(x - 6).hypot(F64(y) - 9.5), F64(x - 10).hypot(F64(y) - 6.5))
      height = waves.amplitude(F64(x), F64(y))
      if near > far { expect height == 0 }
      if near >= far or not 2 <= near <= 6 { continue }
      (direct, echo, delay) = ((2 / near).sqrt(), (2 / far).sqrt(), tau * (far - near) / 2)
      errors.push(height - (direct + echo * delay.cos()).hypot(echo * delay.sin()))
    }
  }

  expect (errors.sum(error => error * error) / F64(errors.size)).sqrt() < tolerance
}

test "a barrier reflects the whole wave, and the water behind it never stirs" {
  waves = steady(16, "tank 8 by 5\npaddle 0,0 0,5\nbarrier 5,0 5,5")
  expect waves.amplitude(4, 2).is_near(2, 0.05)
  expect waves.amplitude(4.5, 2) < 0.05
  behind = waves.mesh.shares(Point { x: 5001, y: 2500 })[0].cell.column
  expect waves.now.all(row => row[behind..].all(height => height == 0))
}

test "the inside of a slanting box never stirs" {
  water = water_after(15, "tank 8 by 8\ndripper 1,1\npaddle 7,0 8,3\nbarrier 4,1 7,4 4,7 1,4 4,1")
  for (x, y) in [(4.0, 4.0), (4.0, 1.2), (2.51, 2.51), (6.8, 4.0)] {
    expect height_at(water, x, y) == 0
  }

  expect height_at(water, 2.4, 2.4) != 0
}

// The border's tests need these two, which reach the water's private fields.

// Leapfrog keeps this sum exactly in closed water. It covers the tank, and leaves out the border.
pub fn energy_in_tank(ripples: Water) -> F64 {
  var energy = 0.0
  for row in grid.border..ripples.mesh.grid.rows - grid.border {
    for column in grid.border..ripples.mesh.grid.columns - grid.border {
      height = F64(ripples.heights[row][column])
      energy += height * height
      for (flow, coupling, beyond) in [
        (
          ripples.east_flows[row][column],
          ripples.mesh.east[row][column],
          ripples.heights[row][column + 1],
        ),
        (
          ripples.north_flows[row][column],
          ripples.mesh.north[row][column],
          ripples.heights[row + 1][column],
        ),
      ] {
        if coupling != 0 {
          energy += F64(flow) * (F64(flow / coupling - beyond) + height)
        }
      }
    }
  }

  energy
}

// Returns the water with these heights in the tank, and its own in the border.
pub fn with_heights_in_tank(ripples: Water, heights: Field) -> Water {
  var changed = copy ripples
  for row in grid.border..ripples.mesh.grid.rows - grid.border {
    for column in grid.border..ripples.mesh.grid.columns - grid.border {
      changed.heights[row][column] = heights[row][column]
    }
  }

  changed
}
