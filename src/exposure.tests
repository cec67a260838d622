import ./geometry { Point, Segment }
import ./helpers { water_after }

// The cells are 1 mm wide, so a wavelength is 20 of them.
const channel = "tank 8 by 4\npaddle 0,0 0,4"

test "an exposure runs for whole periods, and equals the average over every step" {
  var ripples = water_after(20, "{channel}\nbarrier 5,1 6,3")
  periods = each(1, 3)
  var steps = 0, squares = 0.0
  exposure = expose(edit ripples, periods, [], now => {
    steps += 1
    squares += F64(now.heights[37][53]).powi(2)
  })

  expect (exposure.first_step, exposure.periods, steps) == (640, periods, 32 * periods)
  expect exposure.energy(53, 37).is_near(2 * squares / F64(steps), 0.002)
}

test "a steady wave of height 1 has energy 1 everywhere, and no drift" {
  var ripples = water_after(20, channel)
  exposure = expose(edit ripples, 4, [], _ => {})
  for column in 22..100 { expect exposure.energy(column, 30).is_near(1, 0.005) }
  expect exposure.drift(ripples.mesh.grid, 20) < 0.001
}

test "a faint wave that's still spreading shows as drift, beside a bright one that's steady" {
  var ripples = water_after(
    16,
    "tank 40 by 4\nbarrier 3,0 3,4\npaddle 1,0 1,4 strength 50\npaddle 4,0 4,4 strength 0.1",
  )

  expect expose(edit ripples, 4, [], _ => {}).drift(ripples.mesh.grid, 20) > 0.5
}

test "water that nothing stirs has no drift" {
  var ripples = water_after(0, "tank 4 by 4\ndripper 1,1")
  ripples = water.at_rest(ripples.mesh, [])
  expect expose(edit ripples, 2, [], _ => {}).drift(ripples.mesh.grid, 20) == 0
}

test "every cell's energy comes from the four quarters of each period, and nothing else" {
  // These waves are still on their way, so no two periods are alike.
  var ripples = water_after(2, "tank 8 by 4\ndripper 1,1")
  var looks = List<Field>()
  exposure = expose(edit ripples, 3, [], now => if now.steps % 8 == 0 { looks.push(now.heights) })
  expect looks.size == 12
  for row in 0..ripples.mesh.grid.rows {
    for column in 0..ripples.mesh.grid.columns {
      squares = looks.sum(look => F64(look[row][column]).powi(2))
      expect exposure.energy(column, row).is_near(squares / 6, 1e-12)
    }
  }
}

test "a gauge's energy comes from the height where it stands, at the four quarters of each period" {
  var ripples = water_after(2, "tank 8 by 4\ndripper 1,1")
  line = Segment { from: Point { x: 30, y: 10 }, to: Point { x: 5000, y: 3000 } }
  gauges = gauge.along(line, ripples.mesh)
  var looks = List<Field>()
  exposure =
    expose(edit ripples, 3, gauges, now => if now.steps % 8 == 0 { looks.push(now.heights) })
  for index, standing in gauges {
    squares = looks.sum(look => standing.height(look).powi(2))
    expect exposure.gauge_energy(index).is_near(squares / 6, 1e-12)
  }
}

test "a stray in any cell of the tank counts as drift, and one in the border doesn't" {
  var ripples = water_after(20, channel)
  steady = expose(edit ripples, 2, [], _ => {})

  // The tank is columns 20 to 99 and rows 20 to 59. Patches of 30 don't divide it evenly.
  for column in [19, 20, 49, 50, 99, 100] {
    for row in [19, 20, 49, 50, 59, 60] {
      var stirred = copy steady
      stirred.tally.strayed[row][column] = 0.5
      is_in_tank = 20 <= column <= 99 and 20 <= row <= 59
      expect stirred.drift(ripples.mesh.grid, 30).is_near(if is_in_tank { 0.5 } else { 0.0 }, 0.02)
    }
  }
}
