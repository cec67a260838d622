// Plans a run: how long it may wait, when it takes its snapshots, and any timed exposure.
import ./exposure { Periods }
import ./layout { Amount, Friction, Layout, from_thousandths }
import ./mesh { Mesh }
import ./motor

pub data Schedule {
  max_periods: Periods,       // This only limits the wait for the water to settle.
  snapshot_steps: List<Int>,  // These are in order.
  timed_periods: Periods?,    // An exposure of this length follows the wait.
}

pub type SnapshotTooLate { milliseconds: Amount }

SnapshotTooLate is Shown {
  fn text(self) -> Text {
    "--max-periods ends the run before the snapshot at {from_thousandths(@milliseconds)} s"
  }
}

// Whatever the layout, the ringing from the motor's start dies away as fast as friction fades a
// wave. The last exposure begins at least 64% of the way to this limit, when under a ten-billionth
// of it is left. That's 100,000 times less than the faintest water is held to.
fn periods_to_die_away(friction: Friction) -> Periods { 4_000_000.ceil_div(friction) }

// There's time for the slowest wave to cross the tank ten times, and at least 300 periods.
fn default_limit(layout: Layout) -> Periods {
  limit = max(whole_periods(10 * layout.periods_to_cross(layout.slowest_speed())), 300)
  friction = layout.friction else return limit
  max(limit, periods_to_die_away(friction))
}

// An average has to cover whole periods, so the time that's asked for is rounded.
fn nearest_periods(milliseconds: Amount, frequency: Amount) -> Periods {
  max((milliseconds * frequency + 500_000) / 1_000_000, 1)
}

// There's a timed exposure just when the layout asks for one. It's within half a period of that
// time, or else the time is too short and it's one period.
pub spec fn is_as_asked(timed_periods: Periods?, layout: Layout) -> Bool {
  time = layout.exposure_time else return timed_periods is none
  periods = timed_periods else return false
  extra_millionths = periods * 1_000_000 - time * layout.frequency
  -500_000 < extra_millionths and (extra_millionths <= 500_000 or periods == 1)
}

// With no snapshots asked for, two are taken as the first waves cross the tank. In a small tank
// they may fall on the same step, and become one.
pub fn Schedule.new(layout: Layout, mesh: Mesh, max_periods: Periods?) -> Schedule {
  // A limit that's given is obeyed. Otherwise it's at least 4,000 over the friction's percentage.
  claim if succeeds and max_periods is some(given) { result.max_periods == given }
  claim if max_periods is none { succeeds and result.max_periods >= 300 }
  claim if succeeds and max_periods is none and layout.friction is some(friction) {
    result.max_periods * friction >= 4000 * 1000
  }

  claim if succeeds { is_as_asked(result.timed_periods, layout) }

  period = mesh.time_step.steps_per_period()
  var steps = layout.snapshot_times.map(time => mesh.time_step.step_at(time))
  var limit = max_periods else default_limit(layout)
  for index, step in steps {
    if step <= limit * period { continue }
    if max_periods is not none {
      fail SnapshotTooLate { milliseconds: layout.snapshot_times[index] }
    }

    limit = step.ceil_div(period)
  }

  if steps.is_empty() {
    crossing = layout.periods_to_cross(mesh.fastest)
    steps = [0.3, 0.6].map(
      share => whole_periods(share * crossing + F64(motor.warm_up_periods) / 2) * period
    )
    steps.retain(step => step <= limit * period)
  }

  steps.sort()
  steps.dedup()
  timed_periods = layout.exposure_time.map(time => nearest_periods(time, layout.frequency))
  Schedule { max_periods: limit, snapshot_steps: steps, timed_periods }
}

fn whole_periods(periods: F64) -> Periods {
  periods.ceil().to_int() else panic("a tank that fits on a grid is crossed in a finite time")
}
