// Steps the wave equation, ∂²h/∂t² = ∇·(c²∇h), by leapfrog: a slope speeds up the flow along each
// link, and then the flows raise or lower each cell.
//
// Only plain waves are worked out here. The border, friction and soft barriers have a module each.
import ./border { Border }
import ./foam { Face, is_idle }
import ./friction
import ./grid
import ./mesh { Field, Mesh, covers, is_stable }
import ./motor { Push, Swing }
import ./reach { can_reach, is_cut_off, is_pushed, is_slack_east, is_slack_north, is_zero }

pub type Water {
  pub readonly mesh: Mesh,
  pub readonly steps: Int,
  pub readonly heights: Field,
  pub readonly pushes: List<Push>,

  // For proofs, these are the heights at the start and after each step.
  pub readonly history: ProofOnly<List<Field>>,

  east_flows: Field,
  north_flows: Field,
  soft_faces: List<Face>,
  border: Border,
}
  claim @steps >= 0 and covers(@heights, @mesh.grid)
  claim @history.size == @steps + 1 and identical(@history[@steps], @heights)

  // However long it runs, water that no wave can have reached is exactly still.
  claim every row: Int, column: Int {
    can_reach(@mesh, @pushes, column, row, @steps) or @is_still(column, row)
  }

  claim every row: Int, column: Int {
    if is_cut_off(@mesh, @pushes, column, row) { is_always_flat(@history, column, row) }
  }

pub spec fn is_always_flat(history: [Field], column: Int, row: Int) -> Bool {
  every heights in history { is_zero(heights, column, row) }
}

pub fn at_rest(take mesh: Mesh, take pushes: List<Push>) -> Water {
  claim result.steps == 0
    and identical(result.mesh, old mesh)
    and identical(result.pushes, old pushes)
  claim every row: Int, column: Int { result.is_still(column, row) }

  zeros = List.filled(mesh.grid.rows, List.filled(mesh.grid.columns, F32(0)))
  Water {
    steps: 0,
    heights: zeros,
    pushes,
    history: proof_only([zeros]),
    east_flows: zeros,
    north_flows: zeros,
    soft_faces: foam.faces_in(mesh),
    border: Border(mesh),
    mesh,
  }
}

pub fn Water.step(edit self) {
  claim @steps == old @steps + 1 and identical(@mesh, old @mesh) and identical(@pushes, old @pushes)
  claim identical(@history, old @history + [@heights])

  // Waves only arrive along links that are coupled.
  claim every row: Int, column: Int {
    if (old self).is_still(column, row) and (old self).is_sheltered(column, row) {
      @is_still(column, row)
    }
  }

  period = @mesh.time_step.steps_per_period()
  friction_left = friction.share_left(@mesh.friction, @steps, period)

  // Each pass over the plain water leaves out the part that the border steps.
  flow_east(edit @east_flows, @heights, @mesh.east)
  @border.flow_east(edit @east_flows, @heights, @mesh.east)
  flow_north(edit @north_flows, @heights, @mesh.north)
  @border.flow_north(edit @north_flows, @heights, @mesh.north)

  // The border's losses are about to be used, so they can't wait to be shrunk with the rest.
  if friction_left is some(left) { @border.shrink(left) }

  foam.soak(edit @soft_faces, edit @heights)
  gather_east(edit @heights, @east_flows)
  @border.gather_east(edit @heights, @east_flows)
  gather_north(edit @heights, @north_flows)
  @border.gather_north(edit @heights, @north_flows)
  if friction_left is some(left) {
    friction.shrink(edit @heights, left)
    friction.shrink(edit @east_flows, left)
    friction.shrink(edit @north_flows, left)
    foam.shrink(edit @soft_faces, left)
  }

  drip(edit @heights, @pushes, motor.position(@steps, period), motor.position(@steps + 1, period))
  @steps += 1
  prove every row: Int, column: Int {
    if (old self).is_still(column, row) and (old self).is_sheltered(column, row) {
      is_zero(@heights, column, row)
    }
  }

  prove every row: Int, column: Int {
    if is_cut_off(@mesh, @pushes, column, row) { is_zero(@heights, column, row) }
  } by {
    prove not can_reach(@mesh, @pushes, column, row, @steps)
  }

  @history = proof_only(@history + [@heights])
}

// The cell is flat, and nothing is flowing through any of its sides.
pub spec fn Water.is_still(self, column: Int, row: Int) -> Bool {
  is_zero(@heights, column, row)
    and is_zero(@east_flows, column, row)
    and is_zero(@east_flows, column - 1, row)
    and is_zero(@north_flows, column, row)
    and is_zero(@north_flows, column, row - 1)
    and is_idle(@soft_faces, column, row)
    and @border.is_idle(column, row)
}

// Nothing pushes on the cell, and each of its neighbors is either flat or uncoupled from it.
pub spec fn Water.is_sheltered(self, column: Int, row: Int) -> Bool {
  not is_pushed(@pushes, column, row)
    and (is_zero(@mesh.east, column, row) or is_zero(@heights, column + 1, row))
    and (is_zero(@mesh.east, column - 1, row) or is_zero(@heights, column - 1, row))
    and (is_zero(@mesh.north, column, row) or is_zero(@heights, column, row + 1))
    and (is_zero(@mesh.north, column, row - 1) or is_zero(@heights, column, row - 1))
}

fn drip(edit heights: Field, pushes: [Push], from: Swing, to: Swing) {
  claim every row: Int, column: Int {
    if is_zero(old heights, column, row) and not is_pushed(pushes, column, row) {
      is_zero(heights, column, row)
    }
  }

  for push in pushes {
    heights[push.cell.row][push.cell.column] += push.rise(from, to)
  }
}

fn flow_east(edit flows: Field, heights: Field, couplings: Field) {
  proved require is_stable(couplings)

  claim every row: Int, column: Int {
    if is_zero(old flows, column, row) and is_slack_east(heights, couplings, column, row) {
      is_zero(flows, column, row)
    }
  }

  for row in 1..flows.size - 1 {
    (start, end) = (border.strip, flows[row].size - 1 - border.strip)
    flow_row(
      edit flows[row][start..end],
      heights[row][start..end],
      heights[row][start + 1..end + 1],
      couplings[row][start..end],
    )
  }
}

fn flow_north(edit flows: Field, heights: Field, couplings: Field) {
  proved require is_stable(couplings)

  claim every row: Int, column: Int {
    if is_zero(old flows, column, row) and is_slack_north(heights, couplings, column, row) {
      is_zero(flows, column, row)
    }
  }

  for row in grid.border..flows.size - grid.border {
    end = flows[row].size - 1
    flow_row(
      edit flows[row][1..end],
      heights[row][1..end],
      heights[row + 1][1..end],
      couplings[row][1..end],
    )
  }
}

fn gather_east(edit heights: Field, flows: Field) {
  claim every row: Int, column: Int {
    if is_zero(old heights, column, row)
        and is_zero(flows, column - 1, row)
        and is_zero(flows, column, row) {
      is_zero(heights, column, row)
    }
  }

  for row in 1..heights.size - 1 {
    (start, end) = (1 + border.strip, heights[row].size - 1 - border.strip)
    gather_row(
      edit heights[row][start..end],
      flows[row][start - 1..end - 1],
      flows[row][start..end],
    )
  }
}

fn gather_north(edit heights: Field, flows: Field) {
  claim every row: Int, column: Int {
    if is_zero(old heights, column, row)
        and is_zero(flows, column, row - 1)
        and is_zero(flows, column, row) {
      is_zero(heights, column, row)
    }
  }

  for row in grid.border..heights.size - grid.border {
    end = heights[row].size - 1
    gather_row(edit heights[row][1..end], flows[row - 1][1..end], flows[row][1..end])
  }
}

// `behind` and `ahead` are the heights at the two ends of each link.
simd fn flow_row(edit flows: [F32], behind: [F32], ahead: [F32], couplings: [F32]) {
  require behind.size == flows.size, ahead.size == flows.size, couplings.size == flows.size

  for i in 0..flows.size {
    flows[i] = if couplings[i] == 0 { 0 } else { flows[i] + couplings[i] * (behind[i] - ahead[i]) }
  }
}

simd fn gather_row(edit heights: [F32], inflows: [F32], outflows: [F32]) {
  require inflows.size == heights.size, outflows.size == heights.size

  for i in 0..heights.size { heights[i] += inflows[i] - outflows[i] }
}
