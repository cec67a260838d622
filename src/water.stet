// Steps the wave equation, ∂²h/∂t² = ∇·(c²∇h), by leapfrog: a slope speeds up the flow along each
// link, and then the flows raise or lower each cell.
part shifted_border

import math { tau }
import ./foam { Face, is_idle }
import ./friction
import ./grid { border }
import ./mesh { Field, Fraction, Mesh, covers, is_stable }
import ./motor { Push, Swing }
import ./reach { can_reach, is_cut_off, is_pushed, is_zero }

pub type Water {
  pub readonly mesh: Mesh,
  pub readonly steps: Int,
  pub readonly heights: Field,
  pub readonly pushes: List<Push>,

  // For proofs, these are the heights at the start and after each step.
  pub readonly history: ProofOnly<List<Field>>,

  by_column: Fading,
  by_row: Fading,
  east_flows: Field,
  north_flows: Field,
  soft_faces: List<Face>,

  // These hold what the border has taken out of each cell's inflow. Inside the tank, they're 0.
  east_losses: Field,
  north_losses: Field,

  // The border also keeps the recent mean of each flow.
  east_means: Field,
  north_means: Field,
}
  claim @steps >= 0 and covers(@heights, @mesh.grid)
  claim @history.size == @steps + 1 and identical(@history[@steps], @heights)

  // However long it runs, water that no wave can have reached is exactly still.
  claim every row: Int, column: Int {
    can_reach(@mesh, @pushes, column, row, @steps) or @is_still(column, row)
  }

  claim every row: Int, column: Int {
    if is_cut_off(@mesh, @pushes, column, row) { is_always_flat(@history, column, row) }
  }

pub spec fn is_always_flat(history: [Field], column: Int, row: Int) -> Bool {
  every heights in history { is_zero(heights, column, row) }
}

pub fn at_rest(take mesh: Mesh, take pushes: List<Push>) -> Water {
  claim result.steps == 0
    and identical(result.mesh, old mesh)
    and identical(result.pushes, old pushes)
  claim every row: Int, column: Int { result.is_still(column, row) }

  zeros = List.filled(mesh.grid.rows, List.filled(mesh.grid.columns, F32(0)))
  period = mesh.time_step.steps_per_period()
  Water {
    steps: 0,
    heights: zeros,
    pushes,
    history: proof_only([zeros]),
    by_column: fading(mesh.grid.columns, period),
    by_row: fading(mesh.grid.rows, period),
    east_flows: zeros,
    north_flows: zeros,
    soft_faces: foam.faces_in(mesh),
    east_losses: zeros,
    north_losses: zeros,
    east_means: zeros,
    north_means: zeros,
    mesh,
  }
}

// The outermost cells don't respond to the flows, so they act as a level sea behind the border. A
// wall there would feed the longest fringes.
pub fn Water.step(edit self) {
  claim @steps == old @steps + 1 and identical(@mesh, old @mesh) and identical(@pushes, old @pushes)
  claim identical(@history, old @history + [@heights])

  // Waves only arrive along links that are coupled.
  claim every row: Int, column: Int {
    if (old self).is_still(column, row) and (old self).is_sheltered(column, row) {
      @is_still(column, row)
    }
  }

  period = @mesh.time_step.steps_per_period()
  rubbed = friction.share_left(@mesh.friction, @steps, period)
  flow_east(edit @east_flows, @heights, @mesh.east, @by_column.links)
  flow_north(edit @north_flows, @heights, @mesh.north, @by_row.links)
  (kept, left) = (memory_kept(period), rubbed else 1)
  shift_east(
    edit @east_flows,
    edit @east_means,
    edit @east_losses,
    @by_column.links.fades,
    kept,
    left,
  )
  shift_north(
    edit @north_flows,
    edit @north_means,
    edit @north_losses,
    @by_row.links.fades,
    kept,
    left,
  )
  foam.soak(edit @soft_faces, edit @heights)
  gather_east(edit @heights, edit @east_losses, @east_flows, @by_column.centers)
  gather_north(edit @heights, edit @north_losses, @north_flows, @by_row.centers)
  if rubbed is not none {
    friction.shrink(edit @heights, left)
    friction.shrink(edit @east_flows, left)
    friction.shrink(edit @north_flows, left)
    foam.shrink(edit @soft_faces, left)
  }

  drip(edit @heights, @pushes, motor.position(@steps, period), motor.position(@steps + 1, period))
  @steps += 1
  prove every row: Int, column: Int {
    if (old self).is_still(column, row) and (old self).is_sheltered(column, row) {
      is_zero(@heights, column, row)
    }
  }

  prove every row: Int, column: Int {
    if is_cut_off(@mesh, @pushes, column, row) { is_zero(@heights, column, row) }
  } by {
    prove not can_reach(@mesh, @pushes, column, row, @steps)
  }

  @history = proof_only(@history + [@heights])
}

// The cell is flat, and nothing is flowing through any of its sides.
pub spec fn Water.is_still(self, column: Int, row: Int) -> Bool {
  is_zero(@heights, column, row)
    and is_zero(@east_losses, column, row)
    and is_zero(@north_losses, column, row)
    and is_zero(@east_flows, column, row)
    and is_zero(@east_flows, column - 1, row)
    and is_zero(@north_flows, column, row)
    and is_zero(@north_flows, column, row - 1)
    and is_zero(@east_means, column, row)
    and is_zero(@east_means, column - 1, row)
    and is_zero(@north_means, column, row)
    and is_zero(@north_means, column, row - 1)
    and is_idle(@soft_faces, column, row)
}

// Nothing pushes on the cell, and each of its neighbors is either flat or uncoupled from it.
pub spec fn Water.is_sheltered(self, column: Int, row: Int) -> Bool {
  not is_pushed(@pushes, column, row)
    and (is_zero(@mesh.east, column, row) or is_zero(@heights, column + 1, row))
    and (is_zero(@mesh.east, column - 1, row) or is_zero(@heights, column - 1, row))
    and (is_zero(@mesh.north, column, row) or is_zero(@heights, column, row + 1))
    and (is_zero(@mesh.north, column, row - 1) or is_zero(@heights, column, row - 1))
}

fn drip(edit heights: Field, pushes: [Push], from: Swing, to: Swing) {
  claim every row: Int, column: Int {
    if is_zero(old heights, column, row) and not is_pushed(pushes, column, row) {
      is_zero(heights, column, row)
    }
  }

  for push in pushes {
    heights[push.cell.row][push.cell.column] += push.rise(from, to)
  }
}

fn flow_east(edit flows: Field, heights: Field, couplings: Field, across: Profile) {
  proved require is_stable(couplings)

  claim every row: Int, column: Int {
    if is_zero(old flows, column, row)
        and (is_zero(couplings, column, row)
          or (is_zero(heights, column, row) and is_zero(heights, column + 1, row))) {
      is_zero(flows, column, row)
    }
  }

  for row in 1..flows.size - 1 {
    flow_row_east(edit flows[row], heights[row], couplings[row], across.fades, across.slowings)
  }
}

fn flow_north(edit flows: Field, heights: Field, couplings: Field, across: Profile) {
  proved require is_stable(couplings)

  claim every row: Int, column: Int {
    if is_zero(old flows, column, row)
        and (is_zero(couplings, column, row)
          or (is_zero(heights, column, row) and is_zero(heights, column, row + 1))) {
      is_zero(flows, column, row)
    }
  }

  for row in 0..flows.size - 1 {
    flow_row_north(
      edit flows[row],
      heights[row],
      heights[row + 1],
      couplings[row],
      across.fades[row],
      across.slowings[row],
    )
  }
}

fn gather_east(edit heights: Field, edit losses: Field, flows: Field, across: Profile) {
  claim every row: Int, column: Int {
    if is_zero(old heights, column, row)
        and is_zero(old losses, column, row)
        and is_zero(flows, column - 1, row)
        and is_zero(flows, column, row) {
      is_zero(heights, column, row) and is_zero(losses, column, row)
    }
  }

  for row in 1..heights.size - 1 {
    gather_row_east(edit heights[row], edit losses[row], flows[row], across.fades, across.slowings)
  }
}

fn gather_north(edit heights: Field, edit losses: Field, flows: Field, across: Profile) {
  claim every row: Int, column: Int {
    if is_zero(old heights, column, row)
        and is_zero(old losses, column, row)
        and is_zero(flows, column, row - 1)
        and is_zero(flows, column, row) {
      is_zero(heights, column, row) and is_zero(losses, column, row)
    }
  }

  for row in 1..heights.size - 1 {
    gather_row_north(
      edit heights[row],
      edit losses[row],
      flows[row - 1],
      flows[row],
      across.fades[row],
      across.slowings[row],
    )
  }
}

fn next_flow(flow: F32, drop: F32, coupling: F32, fade: Fraction, slowing: Fraction) -> F32 {
  if coupling == 0 { 0 } else { fade * (flow + slowing * coupling * drop) }
}

simd fn flow_row_east(
  edit flows: [F32],
  heights: [F32],
  couplings: [F32],
  fades: [Fraction],
  slowings: [Fraction],
) {
  require heights.size == flows.size, couplings.size == flows.size, fades.size == flows.size
  require slowings.size == flows.size

  for i in 0..flows.size - 1 {
    flows[i] = next_flow(flows[i], heights[i] - heights[i + 1], couplings[i], fades[i], slowings[i])
  }
}

simd fn flow_row_north(
  edit flows: [F32],
  heights: [F32],
  above: [F32],
  couplings: [F32],
  fade: Fraction,
  slowing: Fraction,
) {
  require heights.size == flows.size, above.size == flows.size, couplings.size == flows.size

  for i in 1..flows.size - 1 {
    flows[i] = next_flow(flows[i], heights[i] - above[i], couplings[i], fade, slowing)
  }
}

simd fn gather_row_east(
  edit heights: [F32],
  edit losses: [F32],
  flows: [F32],
  fades: [Fraction],
  slowings: [Fraction],
) {
  require losses.size == heights.size, flows.size == heights.size, fades.size == heights.size
  require slowings.size == heights.size

  claim every i in 0..heights.size {
    if (old heights)[i] == 0
        and (old losses)[i] == 0
        and (i == 0 or flows[i - 1] == 0)
        and flows[i] == 0 {
      heights[i] == 0 and losses[i] == 0
    }
  }

  for i in 1..heights.size - 1 {
    inflow = slowings[i] * (flows[i - 1] - flows[i])
    rise = fades[i] * (inflow - losses[i])
    losses[i] = inflow - rise
    heights[i] += rise
  }
}

simd fn gather_row_north(
  edit heights: [F32],
  edit losses: [F32],
  below: [F32],
  flows: [F32],
  fade: Fraction,
  slowing: Fraction,
) {
  require losses.size == heights.size, below.size == heights.size, flows.size == heights.size

  claim every i in 0..heights.size {
    if (old heights)[i] == 0 and (old losses)[i] == 0 and below[i] == 0 and flows[i] == 0 {
      heights[i] == 0 and losses[i] == 0
    }
  }

  for i in 1..heights.size - 1 {
    inflow = slowing * (below[i] - flows[i])
    rise = fade * (inflow - losses[i])
    losses[i] = inflow - rise
    heights[i] += rise
  }
}
