// The border around the tank, which soaks up the waves that leave it.
//
// It's a frequency-shifted, perfectly matched layer. It damps only the motion across it, so a wave
// enters it at any angle without an echo, and a wave that runs along it is left alone. So this
// module steps the eastward motion in the west and east sides, and the northward motion in the
// south and north sides. src/water.stet steps all the rest.
//
// Waves that are trapped near the tank's edge have a fringe, which reaches into the border without
// traveling. Damping twists that fringe and doesn't weaken it, and a twist the wrong way feeds the
// waves for ever. Three things see to it that every fringe is drained instead:
// - The cells grow so wide that a fringe dies out in them.
// - The damping tapers off again, so the longest fringes end in cells that hardly twist them.
// - Links are damped a little more than cells. That drains more than the grid's errors can feed.
//
// The outermost cells don't respond to the flows, so they act as a level sea behind the border. A
// wall there would feed the longest fringes.
//
// The margin is small, so any change to this shape or its numbers may lose it. The test "no border
// feeds a fringe" checks every border that can be built.
import math { tau }
import ./friction
import ./grid { border }
import ./mesh { Field, Fraction, Mesh, is_stable }
import ./reach { is_slack_east, is_slack_north, is_zero }

// The border's first cells keep their size, since drippers and gauges at the tank's edge use them.
// This ends at a cell's center, so that the first thing to be damped is a link.
const unstretched_cells = 1.5

// These two rates are for each radian that the motor turns.
const damping_rate = 7.5
const forgetting_rate = 0.4

// At the border's far side, a cell is this many plain ones wide for each step of a period.
const widening = 80.0

// Links get this share more damping at 32 steps to a period. Any surplus makes a faint echo.
const link_surplus = 0.0005

// With more steps to a period, a step's damping would be too small for an F32 to hold the margin.
const longest_tuning = 65_536.0

// The west and east sides each step this many of a row's links or cells. That's a few more than the
// border has, so that they fill whole vectors. The extra ones have no damping.
pub const strip = 24

pub type Border {
  east: Layer,   // This has the eastward motion, and its profiles go by column.
  north: Layer,  // This has the northward motion, and its profiles go by row.
  retention: Fraction,
}

// A flow is damped towards its recent mean, and not towards 0. A cell's loss is what has been held
// back from its inflow of late. Those are the layer's two memories.
type Layer { fading: Fading, means: Field, losses: Field }

// What the border does across itself, at each cell's center and on the link that follows it.
type Fading { centers: Profile, links: Profile }

// A fade is what's left of a motion after one step. A slowing is a plain cell's width over this
// one's. Inside the tank, both are 1.
type Damping { fade: Fraction, slowing: Fraction }

// The damping in each column, or in each row. It's kept as two lists so that vectors can read it.
type Profile { fades: List<Fraction>, slowings: List<Fraction> }

fn Profile.at(self, index: Size) -> Damping {
  Damping { fade: @fades[index], slowing: @slowings[index] }
}

// The border remembers nothing of this cell, or of the flows through its sides.
pub spec fn Border.is_idle(self, column: Int, row: Int) -> Bool {
  is_zero(@east.losses, column, row)
    and is_zero(@north.losses, column, row)
    and is_zero(@east.means, column, row)
    and is_zero(@east.means, column - 1, row)
    and is_zero(@north.means, column, row)
    and is_zero(@north.means, column, row - 1)
}

pub fn Border.new(mesh: Mesh) -> Border {
  claim every row: Int, column: Int { result.is_idle(column, row) }

  zeros = List.filled(mesh.grid.rows, List.filled(mesh.grid.columns, F32(0)))
  period = mesh.time_step.steps_per_period()
  Border {
    east: Layer { fading: fading(mesh.grid.columns, period), means: zeros, losses: zeros },
    north: Layer { fading: fading(mesh.grid.rows, period), means: zeros, losses: zeros },
    retention: retention(period),
  }
}

// Returns the period that the border is made for, in steps. It's the nearest power of two, so that
// there are few enough borders to check them all.
fn tuning(steps_per_period: Int) -> F64 {
  min(F64(steps_per_period).log2().round().exp2(), longest_tuning)
}

fn fading(cells: Size, steps_per_period: Int) -> Fading {
  period = tuning(steps_per_period)

  // Longer waves need cells that widen faster, whose errors are larger.
  surplus = link_surplus * (period / 32).pow(0.75)
  Fading {
    centers: profile(cells, 0.5, period, damping_rate),
    links: profile(cells, 1, period, damping_rate * (1 + surplus)),
  }
}

// `offset` is how far across each cell to look.
fn profile(cells: Size, offset: F64, period: F64, damping: F64) -> Profile {
  var fades = List<Fraction>(), slowings = List<Fraction>()
  for index in 0..cells {
    position = F64(index) + offset
    depth = max(border - position, position - F64(cells - border))
    share = max(depth - unstretched_cells, 0.0) / (border - unstretched_cells)
    width = (widening * period).pow(share * share)
    rate = damping * (1 - 1 / width) * (1 - share.sqrt())
    fades.push(F32(1 / (1 + rate * tau / period)))
    slowings.push(F32(1 / width))
  }

  Profile { fades, slowings }
}

// Returns how much of either memory is left after a step.
fn retention(steps_per_period: Int) -> Fraction {
  F32((-forgetting_rate * tau / tuning(steps_per_period)).exp())
}

// Speeds up the eastward flows in the two strips, and damps them.
pub fn Border.flow_east(edit self, edit flows: Field, heights: Field, couplings: Field) {
  proved require is_stable(couplings)

  claim every row: Int, column: Int {
    if is_zero(old flows, column, row)
        and is_zero(old @east.means, column, row)
        and is_slack_east(heights, couplings, column, row) {
      is_zero(flows, column, row) and is_zero(@east.means, column, row)
    }
  }

  for row in 1..flows.size - 1 {
    flow_row_east(
      edit flows[row],
      edit @east.means[row],
      heights[row],
      couplings[row],
      @east.fading.links,
      @retention,
    )
  }
}

// Speeds up the northward flows in the border's rows, and damps them.
pub fn Border.flow_north(edit self, edit flows: Field, heights: Field, couplings: Field) {
  proved require is_stable(couplings)

  claim every row: Int, column: Int {
    if is_zero(old flows, column, row)
        and is_zero(old @north.means, column, row)
        and is_slack_north(heights, couplings, column, row) {
      is_zero(flows, column, row) and is_zero(@north.means, column, row)
    }
  }

  for row in 0..flows.size - 1 {
    if border <= row < flows.size - border { continue }
    flow_row_north(
      edit flows[row],
      edit @north.means[row],
      heights[row],
      heights[row + 1],
      couplings[row],
      @north.fading.links.at(row),
      @retention,
    )
  }
}

// Raises the cells in the two strips by their eastward inflow, less what the border holds back.
pub fn Border.gather_east(edit self, edit heights: Field, flows: Field) {
  claim every row: Int, column: Int {
    if is_zero(old heights, column, row)
        and is_zero(old @east.losses, column, row)
        and is_zero(flows, column - 1, row)
        and is_zero(flows, column, row) {
      is_zero(heights, column, row) and is_zero(@east.losses, column, row)
    }
  }

  for row in 1..heights.size - 1 {
    gather_row_east(
      edit heights[row],
      edit @east.losses[row],
      flows[row],
      @east.fading.centers,
      @retention,
    )
  }
}

// Raises the cells in the border's rows by their northward inflow, less what it holds back.
pub fn Border.gather_north(edit self, edit heights: Field, flows: Field) {
  claim every row: Int, column: Int {
    if is_zero(old heights, column, row)
        and is_zero(old @north.losses, column, row)
        and is_zero(flows, column, row - 1)
        and is_zero(flows, column, row) {
      is_zero(heights, column, row) and is_zero(@north.losses, column, row)
    }
  }

  for row in 1..heights.size - 1 {
    if border <= row < heights.size - border { continue }
    gather_row_north(
      edit heights[row],
      edit @north.losses[row],
      flows[row - 1],
      flows[row],
      @north.fading.centers.at(row),
      @retention,
    )
  }
}

// The memories are of motions, so friction has to shrink them too.
pub fn Border.shrink(edit self, left: Fraction) {
  claim every row: Int, column: Int {
    if (old self).is_idle(column, row) { @is_idle(column, row) }
  }

  shrink_strips(edit @east.means, 0, left)
  shrink_strips(edit @east.losses, 1, left)
  shrink_border_rows(edit @north.means, left)
  shrink_border_rows(edit @north.losses, left)
}

// `first` is the first column that's stepped, which is 0 for links and 1 for cells.
fn shrink_strips(edit memory: Field, first: Size, left: Fraction) {
  claim every row: Int, column: Int {
    if is_zero(old memory, column, row) { is_zero(memory, column, row) }
  }

  for row in 0..memory.size {
    for start in [first, memory[row].size - 1 - strip] {
      friction.shrink_row(edit memory[row][start..start + strip], left)
    }
  }
}

fn shrink_border_rows(edit memory: Field, left: Fraction) {
  claim every row: Int, column: Int {
    if is_zero(old memory, column, row) { is_zero(memory, column, row) }
  }

  for row in 0..memory.size {
    if border <= row < memory.size - border { continue }
    friction.shrink_row(edit memory[row], left)
  }
}

// Returns a link's next flow and its next mean. `drop` is how far the water falls along it.
fn next_link(
  flow: F32,
  mean: F32,
  drop: F32,
  coupling: F32,
  here: Damping,
  retention: Fraction,
) -> (F32, F32) {
  faded: F32 = if coupling == 0 { 0 } else { here.fade * (flow + here.slowing * coupling * drop) }
  next = faded + (1 - here.fade) * mean
  (next, next + retention * (mean - next))
}

// Returns how far a cell rises, and what's left of its loss by the next step.
fn next_cell(net_flow: F32, loss: F32, here: Damping, retention: Fraction) -> (F32, F32) {
  inflow = here.slowing * net_flow
  rise = here.fade * (inflow - loss)
  (rise, retention * (inflow - rise))
}

simd fn flow_row_east(
  edit flows: [F32],
  edit means: [F32],
  heights: [F32],
  couplings: [F32],
  across: Profile,
  retention: Fraction,
) {
  require means.size == flows.size, heights.size == flows.size, couplings.size == flows.size
  require across.fades.size == flows.size, across.slowings.size == flows.size
  require flows.size > 2 * strip
  proved require every coupling in couplings { 0 <= coupling < 0.5 }

  claim every i in 0..flows.size {
    if (old flows)[i] == 0
        and (old means)[i] == 0
        and (i == flows.size - 1
          or couplings[i] == 0
          or (heights[i] == 0 and heights[i + 1] == 0)) {
      flows[i] == 0 and means[i] == 0
    }
  }

  for start in [0, flows.size - 1 - strip] {
    for i in start..start + strip {
      drop = heights[i] - heights[i + 1]
      (flows[i], means[i]) =
        next_link(flows[i], means[i], drop, couplings[i], across.at(i), retention)
    }
  }
}

simd fn flow_row_north(
  edit flows: [F32],
  edit means: [F32],
  heights: [F32],
  above: [F32],
  couplings: [F32],
  here: Damping,
  retention: Fraction,
) {
  require means.size == flows.size, heights.size == flows.size, above.size == flows.size
  require couplings.size == flows.size

  for i in 1..flows.size - 1 {
    drop = heights[i] - above[i]
    (flows[i], means[i]) = next_link(flows[i], means[i], drop, couplings[i], here, retention)
  }
}

simd fn gather_row_east(
  edit heights: [F32],
  edit losses: [F32],
  flows: [F32],
  across: Profile,
  retention: Fraction,
) {
  require losses.size == heights.size, flows.size == heights.size
  require across.fades.size == heights.size, across.slowings.size == heights.size
  require heights.size > 1 + 2 * strip

  claim every i in 0..heights.size {
    if (old heights)[i] == 0
        and (old losses)[i] == 0
        and (i == 0 or flows[i - 1] == 0)
        and flows[i] == 0 {
      heights[i] == 0 and losses[i] == 0
    }
  }

  for start in [1, heights.size - 1 - strip] {
    for i in start..start + strip {
      (rise, loss) = next_cell(flows[i - 1] - flows[i], losses[i], across.at(i), retention)
      heights[i] += rise
      losses[i] = loss
    }
  }
}

simd fn gather_row_north(
  edit heights: [F32],
  edit losses: [F32],
  below: [F32],
  flows: [F32],
  here: Damping,
  retention: Fraction,
) {
  require losses.size == heights.size, below.size == heights.size, flows.size == heights.size

  claim every i in 0..heights.size {
    if (old heights)[i] == 0 and (old losses)[i] == 0 and below[i] == 0 and flows[i] == 0 {
      heights[i] == 0 and losses[i] == 0
    }
  }

  for i in 1..heights.size - 1 {
    (rise, loss) = next_cell(below[i] - flows[i], losses[i], here, retention)
    heights[i] += rise
    losses[i] = loss
  }
}
