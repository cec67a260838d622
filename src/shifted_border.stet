// The border is a frequency-shifted, perfectly matched layer. It damps only the motion across it,
// so a wave enters it at any angle without an echo, and a wave that runs along it is left alone.
//
// Waves that are trapped near the tank's edge have a fringe, which reaches into the border without
// traveling. Damping twists that fringe and doesn't weaken it, and a twist the wrong way feeds the
// waves for ever. Three things see to it that every fringe is drained instead:
// - The cells grow so wide that a fringe dies out in them.
// - The damping tapers off again, so the longest fringes end in cells that hardly twist them.
// - Links are damped a little more than cells. That drains more than the grid's errors can feed.
//
// The margin is small, so any change to this shape or its numbers may lose it. The test "no border
// feeds a fringe" checks every border that can be built.
part of water

// The border's first cells keep their size, since drippers and gauges at the tank's edge use them.
// This ends at a cell's center, so that the first thing to be damped is a link.
const unstretched_cells = 1.5

// These two rates are for each radian that the motor turns.
const shifted_damping = 7.5
const forgetting = 0.4

// At the border's far side, a cell is this many plain ones wide for each step of a period.
const widening = 80.0

// Links get this share more damping at 32 steps to a period. Any surplus makes a faint echo.
const link_surplus = 0.0005

// With more steps to a period, a step's damping would be too small for an F32 to hold the margin.
const longest_tuning = 65_536.0

// What the border does across itself, at each cell's center and on the link that follows it.
type Fading { centers: Profile, links: Profile }

// A fade is what's left of a motion after one step. A slowing is a plain cell's width over this
// one's. Inside the tank, both are 1.
type Profile { fades: List<Fraction>, slowings: List<Fraction> }

// Returns the period that the border is made for, in steps. It's the nearest power of two, so that
// there are few enough borders to check them all.
fn tuning(steps_per_period: Int) -> F64 {
  min(F64(steps_per_period).log2().round().exp2(), longest_tuning)
}

fn fading(cells: Size, steps_per_period: Int) -> Fading {
  period = tuning(steps_per_period)

  // Longer waves need cells that widen faster, whose errors are larger.
  surplus = link_surplus * (period / 32).pow(0.75)
  Fading {
    centers: profile(cells, 0.5, period, shifted_damping),
    links: profile(cells, 1, period, shifted_damping * (1 + surplus)),
  }
}

// `offset` is how far across each cell to look.
fn profile(cells: Size, offset: F64, period: F64, damping: F64) -> Profile {
  var fades = List<Fraction>(), slowings = List<Fraction>()
  for index in 0..cells {
    position = F64(index) + offset
    depth = max(border - position, position - F64(cells - border))
    share = max(depth - unstretched_cells, 0.0) / (border - unstretched_cells)
    width = (widening * period).pow(share * share)
    rate = damping * (1 - 1 / width) * (1 - share.sqrt())
    fades.push(F32(1 / (1 + rate * tau / period)))
    slowings.push(F32(1 / width))
  }

  Profile { fades, slowings }
}

// The layer forgets what it has taken out of a cell, and damps a flow towards its recent mean and
// not towards 0. This is how much of either memory is left after a step.
fn memory_kept(steps_per_period: Int) -> Fraction {
  F32((-forgetting * tau / tuning(steps_per_period)).exp())
}

// Both of these also leave `left` of each memory, for friction.
fn shift_east(
  edit flows: Field,
  edit means: Field,
  edit losses: Field,
  fades: [Fraction],
  kept: Fraction,
  left: Fraction,
) {
  claim every row: Int, column: Int {
    if is_zero(old flows, column, row) and is_zero(old means, column, row) {
      is_zero(flows, column, row) and is_zero(means, column, row)
    }
  }

  claim every row: Int, column: Int {
    if is_zero(old losses, column, row) { is_zero(losses, column, row) }
  }

  for row in 0..flows.size {
    for start in [0, fades.size - border] {
      shift_row_east(edit flows[row], edit means[row], edit losses[row], fades, start, kept, left)
    }
  }
}

fn shift_north(
  edit flows: Field,
  edit means: Field,
  edit losses: Field,
  fades: [Fraction],
  kept: Fraction,
  left: Fraction,
) {
  claim every row: Int, column: Int {
    if is_zero(old flows, column, row) and is_zero(old means, column, row) {
      is_zero(flows, column, row) and is_zero(means, column, row)
    }
  }

  claim every row: Int, column: Int {
    if is_zero(old losses, column, row) { is_zero(losses, column, row) }
  }

  for row in 0..flows.size {
    if border <= row < flows.size - border { continue }
    shift_row_north(edit flows[row], edit means[row], edit losses[row], fades[row], kept, left)
  }
}

simd fn shift_row_east(
  edit flows: [F32],
  edit means: [F32],
  edit losses: [F32],
  fades: [Fraction],
  start: Size,
  kept: Fraction,
  left: Fraction,
) {
  require means.size == flows.size, losses.size == flows.size, fades.size == flows.size
  require start + border <= flows.size

  claim every i in 0..flows.size {
    if (old flows)[i] == 0 and (old means)[i] == 0 { flows[i] == 0 and means[i] == 0 }
  }

  claim every i in 0..flows.size {
    if (old losses)[i] == 0 { losses[i] == 0 }
  }

  for i in start..start + border {
    flows[i] += (1 - fades[i]) * means[i]
    means[i] = left * (flows[i] + kept * (means[i] - flows[i]))
    losses[i] = left * (kept * losses[i])
  }
}

simd fn shift_row_north(
  edit flows: [F32],
  edit means: [F32],
  edit losses: [F32],
  fade: Fraction,
  kept: Fraction,
  left: Fraction,
) {
  require means.size == flows.size, losses.size == flows.size

  for i in 0..flows.size {
    flows[i] += (1 - fade) * means[i]
    means[i] = left * (flows[i] + kept * (means[i] - flows[i]))
    losses[i] = left * (kept * losses[i])
  }
}
