import math { tau }
import random
import ./geometry { Point }
import ./grid { Cell }
import ./helpers { mesh_for, water_after }

fn Water.height_at(self, x: F64, y: F64) -> F64 {
  var height = 0.0
  for share in @mesh.shares(geometry.nearest_point(x * 1000, y * 1000)) {
    height += share.weight * F64(@heights[share.cell.row][share.cell.column])
  }

  height
}

// Two moments a quarter of a period apart give a steady wave's height and phase.
type Steady { now: Water, later: Water }

fn steady(periods: Int, text: Str, detail: grid.Detail = 20) -> Steady {
  now = water_after(periods, text, detail)
  var later = copy now
  for _ in 0..now.mesh.time_step.steps_per_quarter { later.step() }
  Steady { now, later }
}

fn Steady.amplitude(self, x: F64, y: F64) -> F64 {
  @now.height_at(x, y).hypot(@later.height_at(x, y))
}

// Returns how far the wave here is behind the motor, from 0 to 1 period.
fn Steady.lag(self, x: F64, y: F64) -> F64 {
  (@later.height_at(x, y).atan2(@now.height_at(x, y)) / tau).floor_mod(1)
}

// `angle` is in degrees from east towards north.
data Straight { angle: F64, wavelength: F64, height: F64 }

// Measures straight waves over a square 4 cm wide, which evens out the rings that spread from the
// ends of a barrier or a shallow. They travel the way that their lag grows.
fn Steady.straight_around(self, x: F64, y: F64) -> Straight {
  var east = 0.0, north = 0.0, height = 0.0
  for i in -8..8 {
    for j in -8..8 {
      (near_x, near_y) = (x + F64(i) / 4, y + F64(j) / 4)
      lag = @lag(near_x, near_y)
      east += (@lag(near_x + 0.25, near_y) - lag + 0.5).floor_mod(1) - 0.5
      north += (@lag(near_x, near_y + 0.25) - lag + 0.5).floor_mod(1) - 0.5
      height += @amplitude(near_x, near_y)
    }
  }

  Straight {
    angle: north.atan2(east).to_degrees(),
    wavelength: 256 * 0.25 / east.hypot(north),
    height: height / 256,
  }
}

// Leaves just the waves that `other` doesn't have. The two have to be on the same grid.
fn Steady.without(self, other: Steady) -> Steady {
  Steady { now: @now.without(other.now), later: @later.without(other.later) }
}

fn Water.without(self, other: Water) -> Water {
  var rest = copy self
  for row, heights in other.heights {
    for column, height in heights { rest.heights[row][column] -= height }
  }

  rest
}

test "a paddle's waves are straight, of height 1 and the right length, with no echo" {
  waves = steady(18, "tank 12 by 5\npaddle 1,0 1,5")

  // These are the centers of cells, since a height that's read between two is a little low.
  for step in 0..100 {
    x = 2.05 + F64(step) / 10
    for y in [0.0, 2.5, 5.0] {
      expect waves.amplitude(x, y).is_near(waves.amplitude(2.05, 2.5), 0.002)
    }
  }

  expect waves.amplitude(2.05, 2.5).is_near(1, 0.025)
  expect waves.lag(2.5, 1).is_near(0.75, 0.01)
  expect waves.lag(10.5, 4).is_near(0.75, 0.03)
}

test "a dripper's rings fall off as the root of the distance, right into the corners" {
  waves = steady(20, "tank 12 by 10\ndripper 3,3")
  for x in 0..=12 {
    for y in 0..=10 {
      distance = F64(x - 3).hypot(F64(y - 3))
      if distance >= 2 {
        expect (waves.amplitude(F64(x), F64(y)) * (distance / 2).sqrt()).is_near(1, 0.04)
      }
    }
  }
}

test "rings that graze the edge of a long tank make no echo" {
  waves = steady(45, "tank 60 by 4\ndripper 1,0.55")
  for x in 3..60 {
    expect (waves.amplitude(F64(x) + 0.05, 0.55) * ((F64(x) - 0.95) / 2).sqrt()).is_near(1, 0.02)
  }
}

test "more detail doesn't bring back an echo from the edge" {
  set_time_limit(120s)

  waves = steady(20, "tank 20 by 1\ndripper 1,0", detail: 80)
  for x in 3..=20 {
    expect (waves.amplitude(F64(x), 0) * (F64(x - 1) / 2).sqrt()).is_near(1, 0.01)
  }
}

type Wavelength = Int where 1 <= it <= 5
type Halves = Int where 0 <= it <= 2

test "however many cells a wave spans, its rings spread as if the tank had no edges" (
  cm: Wavelength,
  from_edge: Halves,
  is_upright: Bool,
) {
  set_time_limit(120s)

  // The tank is so narrow that a wave spans from 40 to 200 cells.
  (wavelength, across) = (F64(cm), F64(from_edge) / 2)
  tank = if is_upright { "1 by 12\ndripper {across},0" } else { "12 by 1\ndripper 0,{across}" }
  waves = steady(10 + 12 / cm, "speed {10 * cm}\ntank {tank}")
  for along in 5..=12 {
    for side in [0.0, 0.5, 1.0] {
      (x, y) = if is_upright { (side, F64(along)) } else { (F64(along), side) }
      distance = F64(along).hypot(side - across)
      expect (waves.amplitude(x, y) * (distance / wavelength).sqrt()).is_near(1, 0.015)
    }
  }
}

test "a dripper's phase puts its waves ahead, and its strength scales them" {
  plain = steady(10, "tank 5 by 5\ndripper 1,1")
  driven = steady(10, "tank 5 by 5\ndripper 1,1 phase 90 strength 3")
  expect (plain.lag(4, 4) - driven.lag(4, 4)).floor_mod(1).is_near(0.25, 0.002)
  expect (driven.amplitude(4, 4) / plain.amplitude(4, 4)).is_near(3, 0.01)
}

test "at half the speed, waves are half as long and a third of each is reflected" {
  waves = steady(20, "tank 8 by 2.5\npaddle 0,0 0,2.5\nshallow 4,0 8,0 8,2.5 4,2.5 speed 10")
  expect (waves.lag(5.25, 1) - waves.lag(5, 1)).floor_mod(1).is_near(0.25, 0.01)
  expect waves.amplitude(6, 1).is_near(4.0 / 3, 0.03)
  expect waves.amplitude(3, 1).is_near(4.0 / 3, 0.03)
  expect waves.amplitude(2.5, 1).is_near(2.0 / 3, 0.03)
}

test "slow water makes no echo from a border that's stretched for fast water" {
  waves = steady(24, "tank 3 by 0.8\npaddle 0,0 0,0.8\nshallow 1,0 3,0 3,0.8 1,0.8 speed 4")
  for cell in 0..50 {
    expect waves.amplitude(2.01 + F64(cell) / 50, 0.4).is_near(waves.amplitude(2.01, 0.4), 0.002)
  }
}

test "waves that enter a shallow at a slant bend by Snell's law" {
  set_time_limit(120s)

  // The shallow's edge leans this far either side of x = 9, and the waves come from the west.
  (lean, speed) = each((4.0, 12.0), (-8.0, 15.0))
  shallow = "shallow {9 - lean},0 20,0 20,16 {9 + lean},16 speed {speed}"
  bent = steady(22, "tank 20 by 16\npaddle 0,0 0,16\n{shallow}").straight_around(13, 8)

  incidence = (lean / 8).atan()
  refraction = (incidence.sin() * speed / 20).asin()
  expect bent.angle.is_near((refraction - incidence).to_degrees(), 0.5)
  expect bent.wavelength.is_near(speed / 10, 0.02)

  // Fresnel's equation gives the height of the wave that gets through.
  (deep, slow) = (20 * incidence.cos(), speed * refraction.cos())
  expect bent.height.is_near(2 * deep / (deep + slow), 0.03)
}

test "a slanting barrier sends straight waves off whole, at the angle that they came in at" {
  set_time_limit(120s)

  lean = each(6.0, 12.0, -9.0)
  open = "tank 26 by 24\npaddle 0,0 0,24"
  echo = steady(24, "{open}\nbarrier {13 - lean},0 {13 + lean},24").without(steady(24, open))

  // It's measured 5 cm along the ray that's reflected from the barrier's middle.
  angle = tau / 2 - 2 * (lean / 12).atan()
  reflected = echo.straight_around(13 + 5 * angle.cos(), 12 + 5 * angle.sin())
  expect reflected.angle.floor_mod(360).is_near(angle.to_degrees(), 1)
  expect reflected.wavelength.is_near(2, 0.02)
  expect reflected.height.is_near(1, 0.03)
}

test "a slanting barrier adds the rings of a dripper's mirror image, and lets none through" {
  set_time_limit(120s)

  // On the grid the barrier is a staircase, so finer cells come closer to the theory.
  (detail, tolerance) = each((20, 0.07), (40, 0.045))

  // The image of 6,9.5 is at 10,6.5.
  waves = steady(18, "tank 16 by 16\ndripper 6,9.5\nbarrier 2,0 14,16", detail)
  var errors = List<F64>()
  for x in 0..=16 {
    for y in 0..=16 {
      (near, far) = (F64(x - 6).hypot(F64(y) - 9.5), F64(x - 10).hypot(F64(y) - 6.5))
      height = waves.amplitude(F64(x), F64(y))
      if near > far { expect height == 0 }
      if near >= far or not 2 <= near <= 6 { continue }
      (direct, echo, delay) = ((2 / near).sqrt(), (2 / far).sqrt(), tau * (far - near) / 2)
      errors.push(height - (direct + echo * delay.cos()).hypot(echo * delay.sin()))
    }
  }

  expect (errors.sum(error => error * error) / F64(errors.size)).sqrt() < tolerance
}

test "a barrier reflects the whole wave, and the water behind it never stirs" {
  waves = steady(16, "tank 8 by 5\npaddle 0,0 0,5\nbarrier 5,0 5,5")
  expect waves.amplitude(4, 2).is_near(2, 0.05)
  expect waves.amplitude(4.5, 2) < 0.05
  behind = waves.now.mesh.shares(Point { x: 5001, y: 2500 })[0].cell.column
  expect waves.now.heights.all(row => row[behind..].all(height => height == 0))
}

test "a barrier along the tank's edge sends nothing back to waves that meet it edge on" {
  waves = steady(18, "tank 12 by 5\npaddle 1,0 1,5\nbarrier 8,0 12,0")
  for step in 0..60 {
    expect waves.amplitude(2.05 + F64(step) / 10, 0.55).is_near(1, 0.025)
  }
}

test "the inside of a slanting box never stirs" {
  water = water_after(15, "tank 8 by 8\ndripper 1,1\npaddle 7,0 8,3\nbarrier 4,1 7,4 4,7 1,4 4,1")
  for (x, y) in [(4.0, 4.0), (4.0, 1.2), (2.51, 2.51), (6.8, 4.0)] {
    expect water.height_at(x, y) == 0
  }

  expect water.height_at(2.4, 2.4) != 0
}

test "a long run with slow water and walls in the border stays bounded" {
  water = water_after(
    400,
    "tank 5 by 5\ndripper 1,1\nshallow 2,0 5,0 5,3 speed 10\nbarrier 0,2 3,5\nbarrier 4,3 5,4",
    detail: 8,
  )

  expect water.heights.all(row => row.all(height => height.abs() < 20))
}

test "with friction 5, a paddle's waves are down to 0.60 after ten wavelengths" {
  waves = steady(24, "tank 22 by 4\npaddle 1.05,0 1.05,4\nfriction 5")
  expect waves.amplitude(21.05, 2).is_near(0.6, 0.01)
}

test "friction takes its share each period, and changes nothing else about a wave" (
  friction: Friction,
  is_shallow: Bool,
) {
  set_time_limit(120s)

  // Both tanks are 6 wavelengths long. The paddle's waves go both ways, and right to the edges.
  (wavelength, lines) = if is_shallow {
    (1.0, "tank 6 by 2\npaddle 1,0 1,2\nshallow 0,0 6,0 6,2 0,2 speed 10")
  } else {
    (2.0, "tank 12 by 4\npaddle 2,0 2,4")
  }

  (free, rubbed) = (steady(18, lines), steady(18, "{lines}\nfriction {F64(friction) / 1000}"))
  for cell in 0..120 {
    (x, y) = ((F64(cell) + 0.5) * wavelength / 20, F64(cell % 3) * wavelength)
    left = (1 - F64(friction) / 100_000).pow((x / wavelength - 1).abs())
    expect (rubbed.amplitude(x, y) / free.amplitude(x, y) / left).is_near(1, 0.012)
    expect (rubbed.lag(x, y) - free.lag(x, y) + 0.5).floor_mod(1).is_near(0.5, 0.002)
  }
}

test "with friction, rings that graze the edge of a long tank still make no echo" {
  set_time_limit(120s)

  percent = each(0.5, 5.0, 20.0)
  waves = steady(35, "tank 40 by 4\ndripper 1,0.55\nfriction {percent}")
  for x in 3..40 {
    // On the grid waves are a little slow, so they lose up to a hundredth more on the way.
    wavelengths = (F64(x) - 0.95) / 2
    left = (1 - percent / 100).pow(wavelengths)
    height = waves.amplitude(F64(x) + 0.05, 0.55) * wavelengths.sqrt()
    expect (height / left).is_near(1, 0.02 - left.ln() / 100)
  }
}

test "however short the steps are, any whole period takes the friction's share" (
  friction: Friction,
) {
  (period, start) = (each(12, 32, 256, 260, 1000, 200_000), each(0, 7))
  var left = 1.0
  for step in start..start + period { left *= F64(left_by(friction, step, period) else 1) }
  expect left.is_near(1 - F64(friction) / 100_000, 1e-5)
}

// Returns the share of a dripper's waves that come back from a barrier, which they meet at
// `incidence` degrees. It's `nudge` wavelengths from the tank's middle, and is turned `turn`
// degrees from upright. The tank is 8 wavelengths each way, and a shallow leaves a speck of open
// water.
fn echo_from(word: Str, turn: Int, incidence: Int, speed: Int, nudge: F64) -> F64 {
  (wavelength, sin, cos) =
    (F64(speed) / 10, F64(turn).to_radians().sin(), F64(turn).to_radians().cos())
  (size, aside) = (8 * wavelength, 1.5 * F64(incidence).to_radians().tan())
  reach = 4 / max(sin.abs(), cos.abs())

  // Each point is so many wavelengths in front of the barrier, and so many along it.
  [from, to, dripper, gauge] = [(nudge, -reach), (nudge, reach), (1.5, -aside), (1.5, aside)].map(
    ((ahead, along)) => (
      ((4 + ahead * cos - along * sin) * wavelength).clamp(0, size),
      ((4 + ahead * sin + along * cos) * wavelength).clamp(0, size),
    )
  ) else panic("there's a point for each offset")

  var open = "tank {size} by {size}\ndripper {dripper.0},{dripper.1}"
  if speed < 20 {
    open.add("\nshallow 0.03,0 {size},0 {size},{size} 0,{size} 0,0.03 speed {speed}")
  }

  walled = "{open}\nbarrier {from.0},{from.1} {to.0},{to.1} {word}"
  echo = steady(16, walled).without(steady(16, open))
  echo.amplitude(gauge.0, gauge.1) * (2 * aside).hypot(3 - 2 * nudge).sqrt()
}

test "an ordinary barrier's echo is measured as the whole wave" {
  set_time_limit(120s)

  expect echo_from("", 20, each(0, 45), 20, 0).is_near(1, 0.1)
}

type Turn = Int where 0 <= it < 360
type Nudge = Int where 0 <= it < 50

test "whichever way a soft barrier runs, it returns at most a tenth head on and a quarter at 45°" (
  turn: Turn,
  nudge: Nudge,
  is_shallow: Bool,
) {
  set_time_limit(120s)

  speed = if is_shallow { 10 } else { 20 }
  expect echo_from("soft", turn, 0, speed, F64(nudge) / 1000) <= 0.1
  expect echo_from("soft", turn, 45, speed, F64(nudge) / 1000) <= 0.25
}

// Returns the share that comes back, going by the ripples in the waves' height along `y`.
fn Steady.echo_between(self, from: F64, to: F64, y: F64) -> F64 {
  cell = geometry.to_cm(@now.mesh.grid.cell)
  count = ((to - from) / cell).round().to_int() else panic("a length is finite")
  heights = List.filled_by(count, i => @amplitude(from + (F64(i) + 0.5) * cell, y))
  (some(low), some(high)) = (heights.min(), heights.max()) else panic("there are heights")
  (high - low) / (high + low)
}

test "each face of a soft barrier suits its own water, right to the tank's edges" {
  set_time_limit(120s)

  // The shallow starts at the barrier, or leaves a sliver of open water that's under a cell wide.
  start = each(4.0, 4.03)
  shallow = "shallow {start},0 7,0 7,2 {start},2 speed 10"
  waves = steady(16, "tank 7 by 2\npaddle 0,0 0,2\npaddle 7,0 7,2\nbarrier 4,0 4,2 soft\n{shallow}")
  for y in [0.0, 1.0, 2.0] {
    // These stop short of the posts, where there's no water.
    expect waves.echo_between(1, 3.5, y) < 0.06
    expect waves.echo_between(4.5, 6, y) < 0.06
  }
}

test "a long run with soft walls in the border stays bounded, and their box stays still" {
  friction = each(0, 20)
  walls = "barrier 0,2 3,5 soft\nbarrier 4,3 5,4 soft\nbarrier 0,0 5,0.001 soft"
  box = "barrier 3,1 4,2 3,3 2,2 3,1 soft"
  shallow = "shallow 2,0 5,0 5,3 speed 10"
  water = water_after(
    400,
    "tank 5 by 5\nfriction {friction}\ndripper 1,1\n{shallow}\n{walls}\n{box}",
    detail: 8,
  )

  expect water.heights.all(row => row.all(height => height.abs() < 20))
  expect water.height_at(3, 2) == 0 and water.height_at(2.3, 1.3) != 0
}

test "with friction, the edges give no echo however many cells a wave spans" (
  cm: Wavelength,
  is_upright: Bool,
) {
  set_time_limit(120s)

  wavelength = F64(cm)
  tank = if is_upright { "1 by 12" } else { "12 by 1" }
  waves = steady(10 + 12 / cm, "speed {10 * cm}\ntank {tank}\ndripper 0,0\nfriction 2")
  for along in 5..=12 {
    for side in [0.0, 0.5, 1.0] {
      (x, y) = if is_upright { (side, F64(along)) } else { (F64(along), side) }
      wavelengths = x.hypot(y) / wavelength
      expect (waves.amplitude(x, y) * wavelengths.sqrt() / 0.98.pow(wavelengths)).is_near(1, 0.015)
    }
  }
}

test "with a soft barrier, slow water makes no echo from the border either" {
  shallow = "shallow 1,0 3,0 3,0.8 1,0.8 speed 4"
  waves = steady(24, "tank 3 by 0.8\npaddle 0.2,0 0.2,0.8\n{shallow}\nbarrier 0.1,0 0.1,0.8 soft")
  expect waves.echo_between(2, 3, 0.4) < 0.005
}

// Leapfrog keeps this sum exactly in closed water. It covers the tank, and leaves out the border.
fn Water.energy_in_tank(self) -> F64 {
  var energy = 0.0
  for row in border..@mesh.grid.rows - border {
    for column in border..@mesh.grid.columns - border {
      height = F64(@heights[row][column])
      energy += height * height
      for (flow, coupling, beyond) in [
        (@east_flows[row][column], @mesh.east[row][column], @heights[row][column + 1]),
        (@north_flows[row][column], @mesh.north[row][column], @heights[row + 1][column]),
      ] {
        if coupling != 0 {
          energy += F64(flow) * (F64(flow / coupling - beyond) + height)
        }
      }
    }
  }

  energy
}

type Edge = west | east | south | north

// These are in tenths of a centimeter.
type Inward = Int where 1 <= it <= 15
type Along = Int where 0 <= it <= 40

// The tank is 4 cm each way.
fn Edge.point(self, inward: Int, along: Int) -> Text {
  (x, y) = match self {
    :west => (inward, along)
    :east => (40 - inward, along)
    :south => (along, inward)
    :north => (along, 40 - inward)
  }

  "{F64(x) / 10},{F64(y) / 10}"
}

test "whatever traps waves beside an edge, water that's left alone never gains energy" (
  edge: Edge,
  back: Inward,
  partitions: [(Inward, Along); 3],
  shallow_from: Inward?,
  seed: u8,
) {
  set_time_limit(120s)

  // A bay opens onto the edge. Its partitions and its shallow stop short of there.
  bay = [(0, 2), (16 + back, 2), (16 + back, 38), (0, 38)].map(at => edge.point(at.0, at.1))
  var text = "tank 4 by 4\ndripper 0,0\nbarrier {bay.join(" ")}\n"
  for (inward, along) in partitions {
    text.add("barrier {edge.point(inward, along)} {edge.point(16 + back, along)}\n")
  }

  if shallow_from is some(inward) {
    corners = [(Int(inward), 2), (16, 2), (16, 38), (inward, 38)].map(at => edge.point(at.0, at.1))
    text.add("shallow {corners.join(" ")} speed 10\n")
  }

  // Roughening the water at random starts every wave that it can hold. The second round starts
  // from what the first has left in the tank, which is just the waves that are trapped.
  flat = at_rest(mesh_for(text, 8), [])
  var rng = random.new(seed)
  var left = flat.heights.map(row => row.map(_ => F32(rng.float() - 0.5)))
  for _ in 0..2 {
    var water = copy flat
    for row in border..border + 40 {
      for column in border..border + 40 { water.heights[row][column] = left[row][column] }
    }

    start = water.energy_in_tank()
    for _ in 0..8000 { water.step() }
    expect water.energy_in_tank() <= start
    left = water.heights
  }
}

data Complex { re: F64, im: F64 }

fn Complex.plus(self, times: F64, other: Complex) -> Complex {
  Complex { re: @re + times * other.re, im: @im + times * other.im }
}

fn Complex.inverse(self) -> Complex {
  square = @re * @re + @im * @im
  Complex { re: @re / square, im: -@im / square }
}

// To a motion that turns `angle` radians in each step, a damped cell or link acts as a plain one of
// this complex width.
fn Profile.width_at(self, index: Size, kept: Fraction, angle: F64) -> Complex {
  memory = Complex { re: 1 - F64(kept) * angle.cos(), im: F64(kept) * angle.sin() }.inverse()
  width = 1 / F64(@slowings[index])
  Complex { re: width, im: 0 }.plus(width * (1 / F64(@fades[index]) - 1), memory)
}

// Any motion of the water beside an edge is a sum of waves that travel into the border, which any
// damping drains, and fringes that decay into it. This works out the border's answer to the
// fringes.
test "no border feeds a fringe, whatever its frequency and however fast it decays" {
  period = each(List.filled_by(13, power => 16 << power))
  (across, kept) = (fading(2 * border, period), memory_kept(period))
  var angle = 0.01 / F64(period)
  while angle < tau / 2 {
    links = List.filled_by(border, i => across.links.width_at(i, kept, angle))
    centers = List.filled_by(border, i => across.centers.width_at(i, kept, angle))
    var decay = 0.001 * F64(across.centers.slowings[0])
    while decay < 100 {
      // This is the outward flow's response to a height, from the outermost link inwards.
      var response = links[0].inverse()
      for i in 1..border {
        response = links[i].plus(1, response.plus(decay * decay, centers[i]).inverse()).inverse()
      }

      expect response.im > 0
      decay *= 1.1
    }

    angle *= 1.2
  }
}

test "those are all the borders that there are" (quarter: Quarter) {
  expect List.filled_by(13, power => F64(16 << power)).has(tuning(4 * quarter))
}

// A wave spans at least 8 cells, so a period has at least 12 steps.
type Quarter = Int where 3 <= it <= 10_000_000_000

// These are in half centimeters, so that things often line up with each other and with the edges.
type Place = Int where 0 <= it <= 8
type Mirror = left_to_right | top_to_bottom | diagonal

fn Mirror.of(self, x: Int, y: Int, size: Int) -> (Int, Int) {
  match self {
    :left_to_right => (size - x, y)
    :top_to_bottom => (x, size - y)
    :diagonal => (y, x)
  }
}

// The first four points are a shallow's corners. There's a dripper at one of those, a paddle along
// one of its sides, and one of each elsewhere. `size` and the points are in thousandths.
fn around_shallow(points: [(Int, Int)], size: Int) -> Text {
  at = points.map(((x, y)) => "{F64(x) / 1000},{F64(y) / 1000}")
  """
    tank {F64(size) / 1000} by {F64(size) / 1000}
    shallow {at[..4].join(" ")} speed 10
    dripper {at[0]}
    paddle {at[1]} {at[2]}
    dripper {at[4]} phase 90
    paddle {at[4]} {at[5]}
    """
}

fn Mirror.of_push(self, push: Push, cells: Size) -> Push {
  (column, row) = @of(push.cell.column, push.cell.row, cells - 1)
  Push { ..push, cell: Cell { column, row } }
}

// Returns the most that the image differs from the water's mirror image, as a share of its waves.
fn Mirror.mismatch(self, original: Water, image: Water) -> F32 {
  cells = original.mesh.grid.columns
  var worst = F32(0)
  for row in border..cells - border {
    for column in border..cells - border {
      (x, y) = @of(column, row, cells - 1)
      worst = max(worst, (image.heights[y][x] - original.heights[row][column]).abs())
    }
  }

  worst / (original.heights.flat_map(row => row.map(height => height.abs())).max() else 0)
}

// Both lists push just as much water, and in the same places to within 0.001 cm. That's a hundredth
// of a cell each way, so it takes at most 2% of the water from some cells and gives it to others.
fn expect_same_sources(pushes: [Push], others: [Push]) {
  for is_sine in [true, false] {
    var surpluses = Map<Cell, F64>(), total = 0.0
    for (sign, listed) in [(1.0, pushes), (-1.0, others)] {
      for push in listed {
        swing = if is_sine { push.swing.sine } else { push.swing.cosine }
        surpluses.get_or_insert(push.cell, 0) += sign * swing
        total += swing / 2
      }
    }

    expect surpluses.values().sum().abs() <= 1e-9 * total
    expect surpluses.values().sum(surplus => surplus.abs()) / 2 <= 0.02 * total
  }
}

// In the odd tank, the grid is half a thousandth off center. Outlines lie as near links as can be.
fn expect_mirrored(places: [(Place, Place); 6], mirror: Mirror, is_odd: Bool) {
  (size, step, start) = if is_odd { (4001, 400, 451) } else { (4000, 500, 0) }
  var points = List<(Int, Int)>()
  for (x, y) in places {
    // A layout can't have the same point twice in a row.
    point = (start + step * x, start + step * y)
    points.push(
      if points.last() == point { (start + step * ((x + 3) % 9), point.1) } else { point }
    )
  }

  original = water_after(5, around_shallow(points, size), 8)
  image = water_after(5, around_shallow(points.map(((x, y)) => mirror.of(x, y, size)), size), 8)
  if not is_odd { expect mirror.mismatch(original, image) <= 0.015 }

  // Sources are only placed to the nearest thousandth of a centimeter, which is all that may
  // differ.
  pushes = original.pushes.map(push => mirror.of_push(push, original.mesh.grid.columns))
  expect_same_sources(pushes, image.pushes)
  var exact_image = at_rest(image.mesh, pushes)
  while exact_image.steps < original.steps { exact_image.step() }
  expect mirror.mismatch(original, exact_image) <= 1e-4
}

test "mirroring a layout of shallows, drippers and paddles mirrors its waves" (
  places: [(Place, Place); 6],
  mirror: Mirror,
  is_odd: Bool,
) {
  expect_mirrored(places, mirror, is_odd)
}

test "crowded sources that are each 0.001 cm from their mirror images are otherwise mirrored" {
  expect_mirrored([(1, 0), (0, 0), (0, 1), (1, 2), (1, 1), (1, 0)], :left_to_right, true)
}
