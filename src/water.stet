// Steps the wave equation, ∂²h/∂t² = ∇·(c²∇h), by leapfrog: a slope speeds up the flow along each
// link, and then the flows raise or lower each cell.
//
// The border is a perfectly matched layer. It damps only the motion across it, so a wave enters it
// at any angle without an echo, and a wave that runs along it is left alone.
import ./grid { border }
import ./mesh { Field, Mesh }
import ./motor { Push }

// The rate of damping at the border's far side, for each cell that the fastest wave crosses. It
// grows as the cube of the depth. Far less would stop a wave that goes straight in, but one that
// grazes the border for 30 wavelengths needs this much. Any more starts to make an echo of its own.
const peak_damping = 6.0

// What the border leaves of a motion after one step, at each cell's center and on the link that
// follows it. Inside the tank, it's 1.
type Fading { centers: List<F32>, links: List<F32> }

pub type Water {
  pub readonly mesh: Mesh,
  pub readonly steps: Int,
  pub readonly heights: Field,
  pushes: List<Push>,
  by_column: Fading,
  by_row: Fading,
  east_flows: Field,
  north_flows: Field,

  // These hold what the border has taken out of each cell's inflow. Inside the tank, they're 0.
  east_losses: Field,
  north_losses: Field,
}

pub fn at_rest(take mesh: Mesh, take pushes: List<Push>) -> Water {
  zeros = List.filled(mesh.grid.rows, List.filled(mesh.grid.columns, F32(0)))
  courant = mesh.time_step.courant_number(mesh.fastest)
  Water {
    steps: 0,
    heights: zeros,
    pushes,
    by_column: fading(mesh.grid.columns, courant),
    by_row: fading(mesh.grid.rows, courant),
    east_flows: zeros,
    north_flows: zeros,
    east_losses: zeros,
    north_losses: zeros,
    mesh,
  }
}

fn fading(cells: Size, courant: F64) -> Fading {
  Fading {
    centers: List.filled_by(cells, index => fade_at(F64(index) + 0.5, cells, courant)),
    links: List.filled_by(cells, index => fade_at(F64(index) + 1, cells, courant)),
  }
}

fn fade_at(position: F64, cells: Size, courant: F64) -> F32 {
  depth = max(max(border - position, position - F64(cells - border)), 0.0) / border
  F32((-peak_damping * courant * depth.powi(3)).exp())
}

// Nothing flows to the outermost cells, so they act as a smooth wall behind the border.
pub fn Water.step(edit self) {
  rows = @mesh.grid.rows
  for row in 1..rows - 1 {
    flow_east(edit @east_flows[row], @heights[row], @mesh.east[row], @by_column.links)
  }

  for row in 1..rows - 2 {
    flow_north(
      edit @north_flows[row],
      @heights[row],
      @heights[row + 1],
      @mesh.north[row],
      @by_row.links[row],
    )
  }

  for row in 1..rows - 1 {
    gather_east(edit @heights[row], edit @east_losses[row], @east_flows[row], @by_column.centers)
    gather_north(
      edit @heights[row],
      edit @north_losses[row],
      @north_flows[row - 1],
      @north_flows[row],
      @by_row.centers[row],
    )
  }

  period = @mesh.time_step.steps_per_period()
  (from, to) = (motor.position(@steps, period), motor.position(@steps + 1, period))
  for push in @pushes {
    @heights[push.cell.row][push.cell.column] += push.rise(from, to)
  }

  @steps += 1
}

fn next_flow(flow: F32, drop: F32, coupling: F32, fade: F32) -> F32 {
  if coupling == 0 { 0 } else { fade * (flow + coupling * drop) }
}

simd fn flow_east(edit flows: [F32], heights: [F32], couplings: [F32], fades: [F32]) {
  require heights.size == flows.size, couplings.size == flows.size, fades.size == flows.size

  for i in 1..flows.size - 2 {
    flows[i] = next_flow(flows[i], heights[i] - heights[i + 1], couplings[i], fades[i])
  }
}

simd fn flow_north(edit flows: [F32], heights: [F32], above: [F32], couplings: [F32], fade: F32) {
  require heights.size == flows.size, above.size == flows.size, couplings.size == flows.size

  for i in 1..flows.size - 1 {
    flows[i] = next_flow(flows[i], heights[i] - above[i], couplings[i], fade)
  }
}

simd fn gather_east(edit heights: [F32], edit losses: [F32], flows: [F32], fades: [F32]) {
  require losses.size == heights.size, flows.size == heights.size, fades.size == heights.size

  for i in 1..heights.size - 1 {
    inflow = flows[i - 1] - flows[i]
    rise = fades[i] * (inflow - losses[i])
    losses[i] = inflow - rise
    heights[i] += rise
  }
}

simd fn gather_north(
  edit heights: [F32],
  edit losses: [F32],
  below: [F32],
  flows: [F32],
  fade: F32,
) {
  require losses.size == heights.size, below.size == heights.size, flows.size == heights.size

  for i in 1..heights.size - 1 {
    inflow = below[i] - flows[i]
    rise = fade * (inflow - losses[i])
    losses[i] = inflow - rise
    heights[i] += rise
  }
}
