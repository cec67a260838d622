// Runs the tank, one exposure after another, until its pattern settles or the time is up. That's
// the wait. If the layout gives an exposure time, a timed exposure follows.
import ./exposure { Exposure, Periods, Spread, expose }
import ./gauge { Gauge }
import ./layout { Layout }
import ./mesh { Field, Mesh }
import ./reach { is_cut_off, is_zero }
import ./schedule { Schedule }
import ./water { Water, is_always_flat }

// The water is steady if it repeats itself each period to within this share of its waves' height.
pub const tolerance = 0.02

pub data Snapshot { step: Int, heights: Field }

spec fn Snapshot.is_from(self, history: [Field]) -> Bool {
  0 <= @step < history.size and identical(@heights, history[@step])
}

// How the wait ended. With no timed exposure, that's how the run ends.
pub data Wait {
  last_step: Int,
  last_length: Periods,  // This is the length of its last exposure.
  drift: F64,            // This is that exposure's.
  steady_since: Int?,    // From this step on, every exposure of the wait was steady.
}

pub fn Wait.is_settled(self) -> Bool { @steady_since is not none }

pub type Outcome {
  pub readonly mesh: Mesh,
  pub readonly wait: Wait,
  pub readonly exposure: Exposure,  // This is the last one, which ends the run.
  pub readonly drift: F64,
  pub readonly patch: Size,  // Drift was judged in squares of this many cells a side.
  pub readonly early_snapshots: List<Snapshot>,
  // This is the wait's last exposure's, if a timed one followed.
  pub readonly early_spread: Spread?,
  pub readonly last_snapshot: Snapshot,
  history: ProofOnly<List<Field>>,  // These are the heights at the start and after each step.
  steady_exposures: ProofOnly<List<Exposure>>,
}
  // The exposure and the snapshots are of this run's water.
  claim @exposure.is_from(@history, @mesh.time_step.steps_per_quarter)
  claim @last_snapshot.is_from(@history) and @last_snapshot.step == @history.size - 1
  claim every shot in @early_snapshots { shot.is_from(@history) }

  // The exposure is a whole number of drip periods.
  claim @last_snapshot.step - @exposure.first_step
    == @exposure.periods * @mesh.time_step.steps_per_period()

  // It's the wait's last, unless it's a timed one.
  claim @is_timed()
    or (@last_snapshot.step == @wait.last_step
      and @exposure.periods == @wait.last_length
      and identical(@drift, @wait.drift))

  // If it drifted by at most 2%, every cell of the tank really did repeat itself.
  claim if @drift <= 0.02 { @exposure.repeats(@mesh.grid, @patch, 0.02) }

  // The wait is only called settled if it drifted by at most 2% over at least 8 periods.
  claim if @wait.steady_since is some(since) {
    @wait.drift <= 0.02 and @wait.last_length >= 8 and since <= @exposure.first_step
  }

  // Then every cell had repeated itself ever since that step.
  claim if @wait.steady_since is some(since) {
    (every taken in @steady_exposures { shows_steady(taken, @history, @mesh, @patch) })
      and every step in since..=@wait.last_step { is_during(step, @steady_exposures, @mesh) }
  }

// The exposure began just as the wait ended.
pub spec fn Outcome.is_timed(self) -> Bool { @exposure.first_step == @wait.last_step }

spec fn shows_steady(taken: Exposure, history: [Field], mesh: Mesh, patch: Int) -> Bool {
  taken.is_from(history, mesh.time_step.steps_per_quarter)
    and taken.periods >= 8
    and taken.repeats(mesh.grid, patch, 0.02)
}

spec fn is_during(step: Int, exposures: [Exposure], mesh: Mesh) -> Bool {
  any taken in exposures {
    0 <= step - taken.first_step <= taken.periods * mesh.time_step.steps_per_period()
  }
}

// The step is within an exposure of at least 8 periods, all through which every cell of the tank
// repeated itself to within 2%.
pub spec fn Outcome.was_steady_at(self, step: Int) -> Bool {
  is_during(step, @steady_exposures, @mesh)
    and every taken in @steady_exposures { shows_steady(taken, @history, @mesh, @patch) }
}

// The cell was exactly flat at every step, and so it's flat in every snapshot and dark on the map.
pub spec fn Outcome.is_undisturbed(self, column: Int, row: Int) -> Bool {
  is_always_flat(@history, column, row)
    and (every shot in @early_snapshots { is_zero(shot.heights, column, row) })
    and is_zero(@last_snapshot.heights, column, row)
    and @exposure.energy_at(column, row) == 0
}

// An exposure has to be this long to show that the water is steady. It grows with the run, so that
// waves which build up for ever, as in a resonant box, always grow by a large share during it.
fn telling_length(periods_run: Int) -> Int { max(8, periods_run / 4) }

// The last exposure is stretched to the limit, so that none is left that's too short to tell.
fn next_length(periods_run: Int, max_periods: Periods) -> Int {
  require 0 <= periods_run < max_periods

  claim 1 <= result <= max_periods - periods_run

  // Only a limit that's too low leaves an exposure that's too short to tell.
  claim max_periods - periods_run < telling_length(periods_run)
    or result >= telling_length(periods_run)
  claim periods_run + result == max_periods
    or max_periods - (periods_run + result) >= telling_length(periods_run + result)

  length = telling_length(periods_run)
  left = max_periods - periods_run
  if left < length + telling_length(periods_run + length) { left } else { length }
}

fn is_steady(periods_run: Int, length: Int, drift: F64) -> Bool {
  length >= telling_length(periods_run) and drift <= tolerance
}

// Drift is judged in patches one wavelength wide.
fn patch_size(layout: Layout, mesh: Mesh) -> Size {
  (layout.wavelength(mesh.fastest) / F64(mesh.grid.cell)).ceil().to_int()
    else panic("a wavelength is finite")
}

pub fn run(layout: Layout, take water: Water, plan: Schedule) -> Outcome {
  spec period = (old water).mesh.time_step.steps_per_period()

  // The wait never passes its limit, and only gives up when it gets there.
  spec limit = old water.steps + plan.max_periods * period
  claim result.wait.last_step <= limit
  claim result.wait.is_settled() or result.wait.last_step == limit

  // It's settled just when its last exposure was steady and long enough, which is 8 periods and a
  // quarter of the run before it. Waves that build up slowly could pass a shorter one.
  claim result.wait.is_settled()
    == (result.wait.drift <= 0.02
      and result.wait.last_length >= 8
      and 4 * (result.wait.last_length + 1) * period
        > result.wait.last_step - result.wait.last_length * period - old water.steps)

  // The run ends there, or else after a timed exposure of just the length that was planned.
  claim result.is_timed() == (plan.timed_periods is not none)
  claim if plan.timed_periods is some(periods) { result.exposure.periods == periods }

  claim result.patch == patch_size(layout, old water.mesh)

  // Water that's cut off from every push stays still for the whole run.
  claim identical(result.mesh, old water.mesh)
  claim every row: Int, column: Int {
    if is_cut_off(old water.mesh, old water.pushes, column, row) {
      result.is_undisturbed(column, row)
    }
  }

  patch = patch_size(layout, water.mesh)
  gauges: List<Gauge> = if layout.line is some(line) { gauge.along(line, water.mesh) } else { [] }
  Waited { wait, exposure: untimed, snapshots, steady_exposures } =
    wait_to_settle(edit water, plan, gauges, patch)
  Ending { exposure: last, drift, early_spread } = if plan.timed_periods is some(periods) {
    add_timed_exposure(edit water, untimed, periods, gauges, patch)
  } else {
    Ending { exposure: untimed, drift: wait.drift, early_spread: none }
  }

  prove every row: Int, column: Int {
    if is_always_flat(water.history, column, row) { last.energy_at(column, row) == 0 }
  } by {
    last.flat_is_dark(water.history, water.mesh.time_step.steps_per_quarter, column, row)
  }

  Outcome {
    mesh: water.mesh,
    wait,
    exposure: last,
    drift,
    patch,
    early_snapshots: snapshots,
    early_spread,
    last_snapshot: Snapshot { step: water.steps, heights: water.heights },
    history: water.history,
    steady_exposures,
  }
}

// What the wait gathered. `exposure` is its last one.
data Waited {
  wait: Wait,
  exposure: Exposure,
  snapshots: List<Snapshot>,
  steady_exposures: ProofOnly<List<Exposure>>,
}

// Takes one exposure after another, until the water is steady and every snapshot has been taken, or
// the limit is reached.
fn wait_to_settle(edit water: Water, plan: Schedule, gauges: [Gauge], patch: Size) -> Waited {
  claim identical(water.mesh, old water.mesh) and identical(water.pushes, old water.pushes)
  claim every shot in result.snapshots { shot.is_from(water.history) }

  var periods_run = 0, steady_since: Int? = none, snapshots = List<Snapshot>()
  var steady_exposures: ProofOnly<List<Exposure>> = proof_only([])
  loop {
    invariant water.steps == old water.steps + periods_run * water.mesh.time_step.steps_per_period()
    invariant every earlier in steady_exposures {
      shows_steady(earlier, water.history, water.mesh, patch)
    }

    invariant if steady_since is some(since) {
      every step in since..=water.steps { is_during(step, steady_exposures, water.mesh) }
    }

    length = next_length(periods_run, plan.max_periods)
    taken = expose(edit water, length, gauges, now => {
      if plan.snapshot_steps.get(snapshots.size) == now.steps {
        snapshots.push(Snapshot { step: now.steps, heights: now.heights })
      }
    })

    drift = taken.drift(water.mesh.grid, patch)
    steady_since = if is_steady(periods_run, length, drift) {
      steady_since else taken.first_step
    } else {
      none
    }

    if steady_since is not none { steady_exposures = proof_only(steady_exposures + [taken]) }
    periods_run += length
    is_done = steady_since is not none and snapshots.size == plan.snapshot_steps.size
    if is_done or periods_run >= plan.max_periods {
      wait = Wait { last_step: water.steps, last_length: length, drift, steady_since }
      return Waited { wait, exposure: taken, snapshots, steady_exposures }
    }
  }
}

// The exposure that ends the run. These are the Outcome's fields of the same names.
data Ending { exposure: Exposure, drift: F64, early_spread: Spread? }

// It takes the place of the wait's last exposure, of which only the spread is kept.
fn add_timed_exposure(
  edit water: Water,
  take untimed: Exposure,
  periods: Periods,
  gauges: [Gauge],
  patch: Size,
) -> Ending {
  claim (old water.history).is_prefix_of(water.history)

  early_spread = untimed.spread(water.mesh.grid)
  _ = take untimed  // This frees its memory for the next.
  timed = expose(edit water, periods, gauges, _ => {})
  drift = timed.drift(water.mesh.grid, patch)
  Ending { exposure: timed, drift, early_spread }
}

pub fn Outcome.is_settled(self) -> Bool {
  claim if result {
    (@exposure.periods >= 8 or @is_timed()) and @exposure.repeats(@mesh.grid, @patch, 0.02)
  }

  // A timed exposure can take the label away, by changing over 2%, and can never earn it.
  claim if result { @wait.is_settled() and @was_steady_at(@wait.last_step) }
  claim if @wait.is_settled() and not result { @is_timed() and not @drift <= 0.02 }

  @wait.is_settled() and @drift <= tolerance
}

pub fn Outcome.was_settled_at(self, step: Int) -> Bool {
  claim if result { @is_settled() and @was_steady_at(min(step, @wait.last_step)) }

  @is_settled() and @wait.steady_since is some(since) and step >= since
}
