// What has to hold whatever is in the tank, tried on layouts that are drawn at random.
import ./calm
import ./helpers { outcome_of, setup_of }
import ./layout { Friction }
import ./mesh { Field }
import ./report

// These are in half centimeters, so that things often line up with each other and with the edges.
pub type Place = Int where 0 <= it <= 8
pub data Spot { x: Place, y: Place }

pub type Thing =
  | dripper(Spot)
  | paddle(Spot, Spot)
  | barrier(Spot, Spot)
  | soft_barrier(Spot, Spot)
  | slit(Spot, Spot)
  | shallow(Spot, Spot, Spot)

fn Spot.written(self) -> Text { "{F64(@x) / 2},{F64(@y) / 2}" }

fn Thing.written(self) -> Text {
  match self {
    :dripper(at) => "dripper {at.written()}"
    :paddle(from, to) => "paddle {from.written()} {to.written()}"
    :barrier(from, to) => "barrier {from.written()} {to.written()}"
    :soft_barrier(from, to) => "barrier {from.written()} {to.written()} soft"
    :slit(from, to) => {
      middle = "{F64(from.x + to.x) / 4},{F64(from.y + to.y) / 4}"
      "barrier {from.written()} {to.written()}\nslit {middle} width 0.4"
    }
    :shallow(a, b, c) => "shallow {a.written()} {b.written()} {c.written()} speed 9"
  }
}

// A thing that the command refuses, such as a barrier over a dripper, is left out.
fn with_things(start: Str, things: [Thing]) -> Text {
  var text: Text = start
  for thing in things {
    longer = "{text}{thing.written()}\n"
    _ = setup_of(longer, 30, 8) catch _ { continue }
    text = longer
  }

  text
}

// Some things, and a barrier that fences them off from the tank's east side.
pub data Fenced { things: [Thing; 4], top: Place, is_soft: Bool, friction: Friction? }

// The things are all left of x = 4, and the barrier leans between x = 4.5 and x = 5.5.
pub fn Fenced.written(self) -> Text {
  start = """
    tank 6 by 4
    friction {F64(@friction else 0) / 1000}
    dripper 0.2,0.3
    barrier 5,0 {4.5 + F64(@top) / 8},4 {if @is_soft { "soft" } else { "" }}
    line 0,4 6,0

    """

  with_things(start, @things)
}

test "whatever is on one side of a barrier stays bounded, and never stirs the other side" (
  fenced: Fenced,
) {
  set_time_limit(120s)

  outcome = outcome_of(fenced.written(), 30, 8)
  expect outcome.exposure.peak_energy(outcome.mesh.grid) < 1e6
  for row, heights in outcome.last_snapshot.heights {
    for column, height in heights {
      if outcome.mesh.grid.center(column, row).x > 5500 { expect height == 0 }
    }
  }
}

test "with friction, whatever is in the tank settles, even in a closed box" (
  things: [Thing; 4],
  friction: Friction,
  is_closed: Bool,
) {
  set_time_limit(120s)

  box = if is_closed { "barrier 0,0 4,0 4,4 0,4 0,0\n" } else { "" }
  start = "tank 4 by 4\nfriction {F64(friction) / 1000}\ndripper 0.2,0.3\n{box}"
  expect outcome_of(with_things(start, things), detail: 8).is_settled()
}

type ShortLimit = Int where 1 <= it <= 30
type Milliseconds = Int where 1 <= it <= 1500

test "whatever is in the tank, a timed exposure follows the same wait, and averages what it says" (
  things: [Thing; 3],
  limit: ShortLimit,
  time: Milliseconds,
) {
  set_time_limit(120s)

  text = with_things("tank 4 by 4\ndripper 0.2,0.3\nline 0.1,3.8 3.9,0.7\n", things)
  plain = outcome_of(text, limit, 8)
  setup = setup_of("{text}exposure {F64(time) / 1000}", limit, 8)
  timed = setup.run()
  expect timed.wait == plain.wait and timed.early_snapshots == plain.early_snapshots
  expect timed.is_settled() == (plain.is_settled() and timed.drift <= 0.02)

  // A period is 0.1 s.
  [count, from, to] = report.averaged_time(timed).words().filter_map(word => word.to_float())
    else panic("it has three figures")

  period = timed.mesh.time_step.steps_per_period()
  expect (10 * from * F64(period)).round() == F64(plain.last_snapshot.step)
  expect (to - from).is_near(count / 10, 1e-9)
  expect count == max((F64(time) / 100).round(), 1.0)

  // Step the water afresh, and look at it between those two times.
  var ripples = setup.still_water, looks = List<Field>()
  while F64(ripples.steps) < (10 * to * F64(period)).round() {
    ripples.step()
    if ripples.steps > plain.last_snapshot.step and ripples.steps % (period / 4) == 0 {
      looks.push(ripples.heights)
    }
  }

  expect timed.last_snapshot.heights == ripples.heights
  for row, heights in ripples.heights {
    for column in 0..heights.size {
      squares = looks.sum(look => F64(look[row][column]).powi(2))
      expect timed.exposure.energy(column, row) == 2 * squares / F64(looks.size)
    }
  }

  readings = calm.survey(
    setup.layout.line else panic("it has a line"),
    setup.layout,
    timed,
  ).stretches.join([])
  expect readings.map(reading => reading.energy)
    == timed.exposure.gauges
      .filter(standing => not standing.shares.is_empty())
      .map(standing => 2 * looks.sum(look => standing.height(look).powi(2)) / F64(looks.size))
}
