// The border for water that has friction or a soft barrier.
//
// Waves that are trapped near the tank's edge have a fringe, which reaches into the border without
// traveling. The plain border twists that fringe and doesn't weaken it, so it can feed them several
// percent a period, which is more than friction may take. This one is a frequency-shifted layer,
// whose cells also grow very wide, so a fringe dies out in it just as a traveling wave does.
//
// Other layouts still have the plain border, and its fault, which README.md describes.
part of water

// These were chosen from the layer's response to waves and fringes of every length, with from 8 to
// 4,000 cells to a wavelength. In all of those it feeds under half of what the least friction
// takes. The two rates are for each radian that the motor turns.
const shifted_damping = 2.0
const forgetting = 0.4
const widest_cell_in_waves = 3.0

fn has_shifted_border(mesh: Mesh) -> Bool {
  mesh.friction is not none or mesh.barriers.any(barrier => barrier.is_soft)
}

// Returns a cell's width in plain cells, and its fade. Cells widen gently at first, and then each
// by the same ratio.
fn shifted_layer(depth: F64, longest_wave: F64, steps_per_period: Int) -> (F64, F64) {
  share = max(depth - unstretched_cells, 0.0) / (border - unstretched_cells)
  width = (share * (widest_cell_in_waves * longest_wave).acosh()).cosh()
  (width, 1 / (1 + shifted_damping * tau / F64(steps_per_period) * (1 - 1 / width)))
}

// The layer forgets what it has taken out of a cell, and damps a flow towards its recent mean and
// not towards 0. `kept` is how much of either memory is left after a step.
fn memory_kept(steps_per_period: Int) -> Fraction {
  F32((-forgetting * tau / F64(steps_per_period)).exp())
}

// Both of these also leave `left` of each memory, for friction.
fn shift_east(
  edit flows: Field,
  edit means: Field,
  edit losses: Field,
  fades: [Fraction],
  kept: Fraction,
  left: Fraction,
) {
  claim every row: Int, column: Int {
    if is_zero(old flows, column, row) and is_zero(old means, column, row) {
      is_zero(flows, column, row) and is_zero(means, column, row)
    }
  }

  claim every row: Int, column: Int {
    if is_zero(old losses, column, row) { is_zero(losses, column, row) }
  }

  for row in 0..flows.size {
    for start in [0, fades.size - border] {
      shift_row_east(edit flows[row], edit means[row], edit losses[row], fades, start, kept, left)
    }
  }
}

fn shift_north(
  edit flows: Field,
  edit means: Field,
  edit losses: Field,
  fades: [Fraction],
  kept: Fraction,
  left: Fraction,
) {
  claim every row: Int, column: Int {
    if is_zero(old flows, column, row) and is_zero(old means, column, row) {
      is_zero(flows, column, row) and is_zero(means, column, row)
    }
  }

  claim every row: Int, column: Int {
    if is_zero(old losses, column, row) { is_zero(losses, column, row) }
  }

  for row in 0..flows.size {
    if border <= row < flows.size - border { continue }
    shift_row_north(edit flows[row], edit means[row], edit losses[row], fades[row], kept, left)
  }
}

simd fn shift_row_east(
  edit flows: [F32],
  edit means: [F32],
  edit losses: [F32],
  fades: [Fraction],
  start: Size,
  kept: Fraction,
  left: Fraction,
) {
  require means.size == flows.size, losses.size == flows.size, fades.size == flows.size
  require start + border <= flows.size

  claim every i in 0..flows.size {
    if (old flows)[i] == 0 and (old means)[i] == 0 { flows[i] == 0 and means[i] == 0 }
  }

  claim every i in 0..flows.size {
    if (old losses)[i] == 0 { losses[i] == 0 }
  }

  for i in start..start + border {
    flows[i] += (1 - fades[i]) * means[i]
    means[i] = left * (flows[i] + kept * (means[i] - flows[i]))
    losses[i] = left * (kept * losses[i])
  }
}

simd fn shift_row_north(
  edit flows: [F32],
  edit means: [F32],
  edit losses: [F32],
  fade: Fraction,
  kept: Fraction,
  left: Fraction,
) {
  require means.size == flows.size, losses.size == flows.size

  for i in 0..flows.size {
    flows[i] += (1 - fade) * means[i]
    means[i] = left * (flows[i] + kept * (means[i] - flows[i]))
    losses[i] = left * (kept * losses[i])
  }
}
