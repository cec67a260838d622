import random
import ./helpers { mesh_for, outcome_of, water_after }
import ./measuring { steady }
import ./water { energy_in_tank, with_heights_in_tank }

test "rings that graze the edge of a long tank make no echo" {
  waves = steady(45, "tank 60 by 4\ndripper 1,0.55")
  for x in 3..60 {
    expect (waves.amplitude(F64(x) + 0.05, 0.55) * ((F64(x) - 0.95) / 2).sqrt()).is_near(1, 0.02)
  }
}

test "more detail doesn't bring back an echo from the edge" {
  set_time_limit(120s)

  waves = steady(20, "tank 20 by 1\ndripper 1,0", detail: 80)
  for x in 3..=20 {
    expect (waves.amplitude(F64(x), 0) * (F64(x - 1) / 2).sqrt()).is_near(1, 0.01)
  }
}

type Wavelength = Int where 1 <= it <= 5
type Halves = Int where 0 <= it <= 2

test "however many cells a wave spans, its rings spread as if the tank had no edges" (
  cm: Wavelength,
  from_edge: Halves,
  is_upright: Bool,
) {
  set_time_limit(120s)

  // The tank is so narrow that a wave spans from 40 to 200 cells.
  (wavelength, across) = (F64(cm), F64(from_edge) / 2)
  tank = if is_upright { "1 by 12\ndripper {across},0" } else { "12 by 1\ndripper 0,{across}" }
  waves = steady(10 + 12 / cm, "speed {10 * cm}\ntank {tank}")
  for along in 5..=12 {
    for side in [0.0, 0.5, 1.0] {
      (x, y) = if is_upright { (side, F64(along)) } else { (F64(along), side) }
      distance = F64(along).hypot(side - across)
      expect (waves.amplitude(x, y) * (distance / wavelength).sqrt()).is_near(1, 0.015)
    }
  }
}

test "slow water makes no echo from a border that's stretched for fast water" {
  waves = steady(24, "tank 3 by 0.8\npaddle 0,0 0,0.8\nshallow 1,0 3,0 3,0.8 1,0.8 speed 4")
  for cell in 0..50 {
    expect waves.amplitude(2.01 + F64(cell) / 50, 0.4).is_near(waves.amplitude(2.01, 0.4), 0.002)
  }
}

test "with a soft barrier, slow water makes no echo from the border" {
  shallow = "shallow 1,0 3,0 3,0.8 1,0.8 speed 4"
  waves = steady(24, "tank 3 by 0.8\npaddle 0.2,0 0.2,0.8\n{shallow}\nbarrier 0.1,0 0.1,0.8 soft")
  expect waves.echo_between(2, 3, 0.4) < 0.005
}

test "with friction, rings that graze the edge of a long tank make no echo" {
  set_time_limit(120s)

  percent = each(0.5, 5.0, 20.0)
  waves = steady(35, "tank 40 by 4\ndripper 1,0.55\nfriction {percent}")
  for x in 3..40 {
    // On the grid waves are a little slow, so they lose up to a hundredth more on the way.
    wavelengths = (F64(x) - 0.95) / 2
    left = (1 - percent / 100).pow(wavelengths)
    height = waves.amplitude(F64(x) + 0.05, 0.55) * wavelengths.sqrt()
    expect (height / left).is_near(1, 0.02 - left.ln() / 100)
  }
}

test "with friction, the edges give no echo however many cells a wave spans" (
  cm: Wavelength,
  is_upright: Bool,
) {
  set_time_limit(120s)

  wavelength = F64(cm)
  tank = if is_upright { "1 by 12" } else { "12 by 1" }
  waves = steady(10 + 12 / cm, "speed {10 * cm}\ntank {tank}\ndripper 0,0\nfriction 2")
  for along in 5..=12 {
    for side in [0.0, 0.5, 1.0] {
      (x, y) = if is_upright { (side, F64(along)) } else { (F64(along), side) }
      wavelengths = x.hypot(y) / wavelength
      expect (waves.amplitude(x, y) * wavelengths.sqrt() / 0.98.pow(wavelengths)).is_near(1, 0.015)
    }
  }
}

test "a long run with slow water and walls in the border stays bounded" {
  ripples = water_after(
    400,
    "tank 5 by 5\ndripper 1,1\nshallow 2,0 5,0 5,3 speed 10\nbarrier 0,2 3,5\nbarrier 4,3 5,4",
    detail: 8,
  )

  expect ripples.heights.all(row => row.all(height => height.abs() < 20))
}

// Waves that swing across this bay are trapped in its shallow, and only their fringe reaches the
// border.
const shallow_bay = """
  tank 3 by 15
  barrier 0,0.5 1.1,0.5 1.1,14.5 0,14.5
  shallow 0.1,0.5 1.1,0.5 1.1,14.5 0.1,14.5 speed 10
  dripper 0.6,1
  """

test "with the least friction, waves that are trapped beside the tank's edge settle" {
  set_time_limit(120s)

  expect outcome_of("{shallow_bay}\nfriction 0.5", detail: 8).is_settled()
}

test "with no friction, waves trapped in a shallow bay don't blow up, with or without a soft barrier" {
  set_time_limit(120s)

  outcome = outcome_of("{shallow_bay}\n{each("barrier 2,1 2,14 soft", "")}", 1000, 8)
  expect outcome.exposure.peak_energy(outcome.mesh.grid) < 1e4
}

test "waves that are trapped beside the edge by ordinary barriers alone keep their height" {
  set_time_limit(120s)

  walled = "tank 4 by 5\ndripper 0.4,1.2\nbarrier 0,0.5 2,0.5 2,4.5 0,4.5\nbarrier 0.2,3 2,3"
  (soon, late) = (outcome_of(walled), outcome_of("{walled}\nexposure 100"))
  grid = soon.mesh.grid

  // With no friction, the motor's start leaves a faint trapped wave that rings for ever.
  expect late.drift < 0.04
  expect (late.exposure.peak_energy(grid) / soon.exposure.peak_energy(grid)).is_near(1, 0.02)
}

type Edge = west | east | south | north

// These are in tenths of a centimeter.
type Inward = Int where 1 <= it <= 15
type Along = Int where 0 <= it <= 40

// The tank is 4 cm each way.
fn Edge.point(self, inward: Int, along: Int) -> Text {
  (x, y) = match self {
    :west => (inward, along)
    :east => (40 - inward, along)
    :south => (along, inward)
    :north => (along, 40 - inward)
  }

  "{F64(x) / 10},{F64(y) / 10}"
}

test "whatever traps waves beside an edge, water that's left alone never gains energy" (
  edge: Edge,
  back: Inward,
  partitions: [(Inward, Along); 3],
  shallow_from: Inward?,
  seed: u8,
) {
  set_time_limit(120s)

  // A bay opens onto the edge. Its partitions and its shallow stop short of there.
  bay = [(0, 2), (16 + back, 2), (16 + back, 38), (0, 38)].map(at => edge.point(at.0, at.1))
  var text = "tank 4 by 4\ndripper 0,0\nbarrier {bay.join(" ")}\n"
  for (inward, along) in partitions {
    text.add("barrier {edge.point(inward, along)} {edge.point(16 + back, along)}\n")
  }

  if shallow_from is some(inward) {
    corners = [(Int(inward), 2), (16, 2), (16, 38), (inward, 38)].map(at => edge.point(at.0, at.1))
    text.add("shallow {corners.join(" ")} speed 10\n")
  }

  // Roughening the water at random starts every wave that it can hold. The second round starts
  // from what the first has left in the tank, which is just the waves that are trapped.
  flat = water.at_rest(mesh_for(text, 8), [])
  var rng = random.new(seed)
  var left = flat.heights.map(row => row.map(_ => F32(rng.float() - 0.5)))
  for _ in 0..2 {
    var ripples = with_heights_in_tank(flat, left)
    start = energy_in_tank(ripples)
    for _ in 0..8000 { ripples.step() }
    expect energy_in_tank(ripples) <= start
    left = ripples.heights
  }
}

data Complex { re: F64, im: F64 }

fn Complex.plus(self, times: F64, other: Complex) -> Complex {
  Complex { re: @re + times * other.re, im: @im + times * other.im }
}

fn Complex.inverse(self) -> Complex {
  square = @re * @re + @im * @im
  Complex { re: @re / square, im: -@im / square }
}

// To a motion that turns `angle` radians in each step, a damped cell or link acts as a plain one of
// this complex width.
fn Profile.width_at(self, index: Size, retained: Fraction, angle: F64) -> Complex {
  memory =
    Complex { re: 1 - F64(retained) * angle.cos(), im: F64(retained) * angle.sin() }.inverse()
  width = 1 / F64(@slowings[index])
  Complex { re: width, im: 0 }.plus(width * (1 / F64(@fades[index]) - 1), memory)
}

// Any motion of the water beside an edge is a sum of waves that travel into the border, which any
// damping drains, and fringes that decay into it. This works out the border's answer to the
// fringes.
test "no border feeds a fringe, whatever its frequency and however fast it decays" {
  period = each(List.filled_by(13, power => 16 << power))
  (across, retained) = (fading(2 * border, period), retention(period))
  var angle = 0.01 / F64(period)
  while angle < tau / 2 {
    links = List.filled_by(border, i => across.links.width_at(i, retained, angle))
    centers = List.filled_by(border, i => across.centers.width_at(i, retained, angle))
    var decay = 0.001 * F64(across.centers.slowings[0])
    while decay < 100 {
      // This is the outward flow's response to a height, from the outermost link inwards.
      var response = links[0].inverse()
      for i in 1..border {
        response = links[i].plus(1, response.plus(decay * decay, centers[i]).inverse()).inverse()
      }

      expect response.im > 0
      decay *= 1.1
    }

    angle *= 1.2
  }
}

test "every border is tuned to one of 13 periods, the powers of two from 16 steps up" (
  quarter: Quarter,
) {
  expect List.filled_by(13, power => F64(16 << power)).has(tuning(4 * quarter))
}

// A wave spans at least 8 cells, so a period has at least 12 steps.
type Quarter = Int where 3 <= it <= 10_000_000_000
