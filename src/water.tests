import math { tau }
import random
import ./geometry { Point }
import ./helpers { mesh_for, water_after }
import ./measuring { height_at, steady }

test "a paddle's waves are straight, of height 1 and the right length, with no echo" {
  waves = steady(18, "tank 12 by 5\npaddle 1,0 1,5")

  // These are the centers of cells, since a height that's read between two is a little low.
  for step in 0..100 {
    x = 2.05 + F64(step) / 10
    for y in [0.0, 2.5, 5.0] {
      expect waves.amplitude(x, y).is_near(waves.amplitude(2.05, 2.5), 0.002)
    }
  }

  expect waves.amplitude(2.05, 2.5).is_near(1, 0.025)
  expect waves.lag(2.5, 1).is_near(0.75, 0.01)
  expect waves.lag(10.5, 4).is_near(0.75, 0.03)
}

test "a dripper's rings fall off as the root of the distance, right into the corners" {
  waves = steady(20, "tank 12 by 10\ndripper 3,3")
  for x in 0..=12 {
    for y in 0..=10 {
      distance = F64(x - 3).hypot(F64(y - 3))
      if distance >= 2 {
        expect (waves.amplitude(F64(x), F64(y)) * (distance / 2).sqrt()).is_near(1, 0.04)
      }
    }
  }
}

test "rings that graze the edge of a long tank make no echo" {
  waves = steady(45, "tank 60 by 4\ndripper 1,0.55")
  for x in 3..60 {
    expect (waves.amplitude(F64(x) + 0.05, 0.55) * ((F64(x) - 0.95) / 2).sqrt()).is_near(1, 0.02)
  }
}

test "more detail doesn't bring back an echo from the edge" {
  set_time_limit(120s)

  waves = steady(20, "tank 20 by 1\ndripper 1,0", detail: 80)
  for x in 3..=20 {
    expect (waves.amplitude(F64(x), 0) * (F64(x - 1) / 2).sqrt()).is_near(1, 0.01)
  }
}

type Wavelength = Int where 1 <= it <= 5
type Halves = Int where 0 <= it <= 2

test "however many cells a wave spans, its rings spread as if the tank had no edges" (
  cm: Wavelength,
  from_edge: Halves,
  is_upright: Bool,
) {
  set_time_limit(120s)

  // The tank is so narrow that a wave spans from 40 to 200 cells.
  (wavelength, across) = (F64(cm), F64(from_edge) / 2)
  tank = if is_upright { "1 by 12\ndripper {across},0" } else { "12 by 1\ndripper 0,{across}" }
  waves = steady(10 + 12 / cm, "speed {10 * cm}\ntank {tank}")
  for along in 5..=12 {
    for side in [0.0, 0.5, 1.0] {
      (x, y) = if is_upright { (side, F64(along)) } else { (F64(along), side) }
      distance = F64(along).hypot(side - across)
      expect (waves.amplitude(x, y) * (distance / wavelength).sqrt()).is_near(1, 0.015)
    }
  }
}

test "a dripper's phase puts its waves ahead, and its strength scales them" {
  plain = steady(10, "tank 5 by 5\ndripper 1,1")
  driven = steady(10, "tank 5 by 5\ndripper 1,1 phase 90 strength 3")
  expect (plain.lag(4, 4) - driven.lag(4, 4)).floor_mod(1).is_near(0.25, 0.002)
  expect (driven.amplitude(4, 4) / plain.amplitude(4, 4)).is_near(3, 0.01)
}

test "slow water makes no echo from a border that's stretched for fast water" {
  waves = steady(24, "tank 3 by 0.8\npaddle 0,0 0,0.8\nshallow 1,0 3,0 3,0.8 1,0.8 speed 4")
  for cell in 0..50 {
    expect waves.amplitude(2.01 + F64(cell) / 50, 0.4).is_near(waves.amplitude(2.01, 0.4), 0.002)
  }
}

test "a slanting barrier sends straight waves off whole, at the angle that they came in at" {
  set_time_limit(120s)

  lean = each(6.0, 12.0, -9.0)
  open = "tank 26 by 24\npaddle 0,0 0,24"
  echo = steady(24, "{open}\nbarrier {13 - lean},0 {13 + lean},24").without(steady(24, open))

  // It's measured 5 cm along the ray that's reflected from the barrier's middle.
  angle = tau / 2 - 2 * (lean / 12).atan()
  reflected = echo.straight_around(13 + 5 * angle.cos(), 12 + 5 * angle.sin())
  expect reflected.angle.floor_mod(360).is_near(angle.to_degrees(), 1)
  expect reflected.wavelength.is_near(2, 0.02)
  expect reflected.height.is_near(1, 0.03)
}

test "a slanting barrier adds the rings of a dripper's mirror image, and lets none through" {
  set_time_limit(120s)

  // On the grid the barrier is a staircase, so finer cells come closer to the theory.
  (detail, tolerance) = each((20, 0.07), (40, 0.045))

  // The image of 6,9.5 is at 10,6.5.
  waves = steady(18, "tank 16 by 16\ndripper 6,9.5\nbarrier 2,0 14,16", detail)
  var errors = List<F64>()
  for x in 0..=16 {
    for y in 0..=16 {
      (near, far) = (F64(x - 6).hypot(F64(y) - 9.5), F64(x - 10).hypot(F64(y) - 6.5))
      height = waves.amplitude(F64(x), F64(y))
      if near > far { expect height == 0 }
      if near >= far or not 2 <= near <= 6 { continue }
      (direct, echo, delay) = ((2 / near).sqrt(), (2 / far).sqrt(), tau * (far - near) / 2)
      errors.push(height - (direct + echo * delay.cos()).hypot(echo * delay.sin()))
    }
  }

  expect (errors.sum(error => error * error) / F64(errors.size)).sqrt() < tolerance
}

test "a barrier reflects the whole wave, and the water behind it never stirs" {
  waves = steady(16, "tank 8 by 5\npaddle 0,0 0,5\nbarrier 5,0 5,5")
  expect waves.amplitude(4, 2).is_near(2, 0.05)
  expect waves.amplitude(4.5, 2) < 0.05
  behind = waves.mesh.shares(Point { x: 5001, y: 2500 })[0].cell.column
  expect waves.now.all(row => row[behind..].all(height => height == 0))
}

test "a barrier along the tank's edge sends nothing back to waves that meet it edge on" {
  waves = steady(18, "tank 12 by 5\npaddle 1,0 1,5\nbarrier 8,0 12,0")
  for step in 0..60 {
    expect waves.amplitude(2.05 + F64(step) / 10, 0.55).is_near(1, 0.025)
  }
}

test "the inside of a slanting box never stirs" {
  water = water_after(15, "tank 8 by 8\ndripper 1,1\npaddle 7,0 8,3\nbarrier 4,1 7,4 4,7 1,4 4,1")
  for (x, y) in [(4.0, 4.0), (4.0, 1.2), (2.51, 2.51), (6.8, 4.0)] {
    expect height_at(water, x, y) == 0
  }

  expect height_at(water, 2.4, 2.4) != 0
}

test "a long run with slow water and walls in the border stays bounded" {
  water = water_after(
    400,
    "tank 5 by 5\ndripper 1,1\nshallow 2,0 5,0 5,3 speed 10\nbarrier 0,2 3,5\nbarrier 4,3 5,4",
    detail: 8,
  )

  expect water.heights.all(row => row.all(height => height.abs() < 20))
}

test "with friction, rings that graze the edge of a long tank make no echo" {
  set_time_limit(120s)

  percent = each(0.5, 5.0, 20.0)
  waves = steady(35, "tank 40 by 4\ndripper 1,0.55\nfriction {percent}")
  for x in 3..40 {
    // On the grid waves are a little slow, so they lose up to a hundredth more on the way.
    wavelengths = (F64(x) - 0.95) / 2
    left = (1 - percent / 100).pow(wavelengths)
    height = waves.amplitude(F64(x) + 0.05, 0.55) * wavelengths.sqrt()
    expect (height / left).is_near(1, 0.02 - left.ln() / 100)
  }
}

test "with friction, the edges give no echo however many cells a wave spans" (
  cm: Wavelength,
  is_upright: Bool,
) {
  set_time_limit(120s)

  wavelength = F64(cm)
  tank = if is_upright { "1 by 12" } else { "12 by 1" }
  waves = steady(10 + 12 / cm, "speed {10 * cm}\ntank {tank}\ndripper 0,0\nfriction 2")
  for along in 5..=12 {
    for side in [0.0, 0.5, 1.0] {
      (x, y) = if is_upright { (side, F64(along)) } else { (F64(along), side) }
      wavelengths = x.hypot(y) / wavelength
      expect (waves.amplitude(x, y) * wavelengths.sqrt() / 0.98.pow(wavelengths)).is_near(1, 0.015)
    }
  }
}

test "with a soft barrier, slow water makes no echo from the border" {
  shallow = "shallow 1,0 3,0 3,0.8 1,0.8 speed 4"
  waves = steady(24, "tank 3 by 0.8\npaddle 0.2,0 0.2,0.8\n{shallow}\nbarrier 0.1,0 0.1,0.8 soft")
  expect waves.echo_between(2, 3, 0.4) < 0.005
}

// Leapfrog keeps this sum exactly in closed water. It covers the tank, and leaves out the border.
fn Water.energy_in_tank(self) -> F64 {
  var energy = 0.0
  for row in border..@mesh.grid.rows - border {
    for column in border..@mesh.grid.columns - border {
      height = F64(@heights[row][column])
      energy += height * height
      for (flow, coupling, beyond) in [
        (@east_flows[row][column], @mesh.east[row][column], @heights[row][column + 1]),
        (@north_flows[row][column], @mesh.north[row][column], @heights[row + 1][column]),
      ] {
        if coupling != 0 {
          energy += F64(flow) * (F64(flow / coupling - beyond) + height)
        }
      }
    }
  }

  energy
}

type Edge = west | east | south | north

// These are in tenths of a centimeter.
type Inward = Int where 1 <= it <= 15
type Along = Int where 0 <= it <= 40

// The tank is 4 cm each way.
fn Edge.point(self, inward: Int, along: Int) -> Text {
  (x, y) = match self {
    :west => (inward, along)
    :east => (40 - inward, along)
    :south => (along, inward)
    :north => (along, 40 - inward)
  }

  "{F64(x) / 10},{F64(y) / 10}"
}

test "whatever traps waves beside an edge, water that's left alone never gains energy" (
  edge: Edge,
  back: Inward,
  partitions: [(Inward, Along); 3],
  shallow_from: Inward?,
  seed: u8,
) {
  set_time_limit(120s)

  // A bay opens onto the edge. Its partitions and its shallow stop short of there.
  bay = [(0, 2), (16 + back, 2), (16 + back, 38), (0, 38)].map(at => edge.point(at.0, at.1))
  var text = "tank 4 by 4\ndripper 0,0\nbarrier {bay.join(" ")}\n"
  for (inward, along) in partitions {
    text.add("barrier {edge.point(inward, along)} {edge.point(16 + back, along)}\n")
  }

  if shallow_from is some(inward) {
    corners = [(Int(inward), 2), (16, 2), (16, 38), (inward, 38)].map(at => edge.point(at.0, at.1))
    text.add("shallow {corners.join(" ")} speed 10\n")
  }

  // Roughening the water at random starts every wave that it can hold. The second round starts
  // from what the first has left in the tank, which is just the waves that are trapped.
  flat = at_rest(mesh_for(text, 8), [])
  var rng = random.new(seed)
  var left = flat.heights.map(row => row.map(_ => F32(rng.float() - 0.5)))
  for _ in 0..2 {
    var water = copy flat
    for row in border..border + 40 {
      for column in border..border + 40 { water.heights[row][column] = left[row][column] }
    }

    start = water.energy_in_tank()
    for _ in 0..8000 { water.step() }
    expect water.energy_in_tank() <= start
    left = water.heights
  }
}

data Complex { re: F64, im: F64 }

fn Complex.plus(self, times: F64, other: Complex) -> Complex {
  Complex { re: @re + times * other.re, im: @im + times * other.im }
}

fn Complex.inverse(self) -> Complex {
  square = @re * @re + @im * @im
  Complex { re: @re / square, im: -@im / square }
}

// To a motion that turns `angle` radians in each step, a damped cell or link acts as a plain one of
// this complex width.
fn Profile.width_at(self, index: Size, kept: Fraction, angle: F64) -> Complex {
  memory = Complex { re: 1 - F64(kept) * angle.cos(), im: F64(kept) * angle.sin() }.inverse()
  width = 1 / F64(@slowings[index])
  Complex { re: width, im: 0 }.plus(width * (1 / F64(@fades[index]) - 1), memory)
}

// Any motion of the water beside an edge is a sum of waves that travel into the border, which any
// damping drains, and fringes that decay into it. This works out the border's answer to the
// fringes.
test "no border feeds a fringe, whatever its frequency and however fast it decays" {
  period = each(List.filled_by(13, power => 16 << power))
  (across, kept) = (fading(2 * border, period), memory_kept(period))
  var angle = 0.01 / F64(period)
  while angle < tau / 2 {
    links = List.filled_by(border, i => across.links.width_at(i, kept, angle))
    centers = List.filled_by(border, i => across.centers.width_at(i, kept, angle))
    var decay = 0.001 * F64(across.centers.slowings[0])
    while decay < 100 {
      // This is the outward flow's response to a height, from the outermost link inwards.
      var response = links[0].inverse()
      for i in 1..border {
        response = links[i].plus(1, response.plus(decay * decay, centers[i]).inverse()).inverse()
      }

      expect response.im > 0
      decay *= 1.1
    }

    angle *= 1.2
  }
}

test "every border is tuned to one of 13 periods, the powers of two from 16 steps up" (
  quarter: Quarter,
) {
  expect List.filled_by(13, power => F64(16 << power)).has(tuning(4 * quarter))
}

// A wave spans at least 8 cells, so a period has at least 12 steps.
type Quarter = Int where 3 <= it <= 10_000_000_000
