// A long exposure: the average energy of each cell and at each gauge, over a whole number of drip
// periods.
part drift

import ./gauge { Gauge, weighted_sum }
import ./grid { Grid, border }
import ./mesh { Field, value_at }
import ./water { Water, is_always_flat }

// Water with waves below this share of the tank's highest counts as still.
pub const still_share = 0.001

// The limit keeps a count of steps within an Int.
pub type Periods = Int where 1 <= it <= 100_000_000

// The water is looked at each quarter period. For a steady wave, the squares of four such heights
// have exactly the mean of the whole period's.
pub type Exposure {
  pub readonly first_step: Int,
  pub readonly periods: Periods,
  pub readonly gauges: List<Gauge>,
  tally: Tally,
  gauge_sums: List<F64>,
}
  claim @tally.looks.size == 4 * @periods
  claim are_sums_at(@gauge_sums, @gauges, @tally.looks)

// What has been gathered from the looks so far. Only proofs keep the looks themselves.
type Tally {
  looks: ProofOnly<List<Field>>,
  sums: List<List<F64>>,

  // These are the heights at each quarter of the first period, and the furthest that each cell has
  // strayed from them at the same quarter of any later period.
  first_period: List<Field>,
  strayed: Field,
}
  claim every row, sums in @sums {
    every column, sum in sums { identical(sum, sum_of_squares(@looks, column, row)) }
  }

  claim identical(@first_period, @looks[..min(@looks.size, 4)]) and @strayed.size == @sums.size
  claim every row, strayed in @strayed {
    every column, furthest in strayed { is_within(furthest, @looks, column, row) }
  }

// The looks are the water at the end of every quarter of the exposure's periods, once each.
pub spec fn Exposure.is_from(self, history: [Field], quarter: Int) -> Bool {
  every index, look in @tally.looks {
    step = @first_step + (index + 1) * quarter
    0 <= step < history.size and identical(look, history[step])
  }
}

spec fn sum_of_squares(looks: [Field], column: Int, row: Int) -> F64 {
  last = looks.last() else return 0.0
  height = F64(value_at(last, column, row))
  sum_of_squares(looks[..looks.size - 1], column, row) + height * height
}

spec fn are_sums_at(sums: [F64], gauges: [Gauge], looks: [Field]) -> Bool {
  sums.size == gauges.size
    and every index, sum in sums { identical(sum, sum_of_squares_at(looks, gauges[index])) }
}

spec fn sum_of_squares_at(looks: [Field], gauge: Gauge) -> F64 {
  last = looks.last() else return 0.0
  height = weighted_sum(gauge.shares, last)
  sum_of_squares_at(looks[..looks.size - 1], gauge) + height * height
}

// This is how far a look is from the one at the same quarter of the first period.
spec fn change(looks: [Field], look: Int, column: Int, row: Int) -> F32 {
  if not 0 <= look < looks.size { return 0 }
  (value_at(looks[look], column, row) - value_at(looks[look % 4], column, row)).abs()
}

// A height that isn't a number leaves a bound that isn't one, and then nothing is steady.
spec fn is_within(bound: F32, looks: [Field], column: Int, row: Int) -> Bool {
  bound.is_nan() or every look in 0..looks.size { change(looks, look, column, row) <= bound }
}

// Runs the water on for this many periods, and calls `after_step` each step.
pub fn expose(
  edit water: Water,
  periods: Periods,
  gauges: [Gauge],
  after_step: fn(Water),
) -> Exposure {
  claim result.first_step == old water.steps and result.periods == periods
  claim water.steps == old water.steps + periods * water.mesh.time_step.steps_per_period()
  claim identical(water.mesh, old water.mesh) and identical(water.pushes, old water.pushes)
  claim result.is_from(water.history, water.mesh.time_step.steps_per_quarter)
  claim (old water.history).is_prefix_of(water.history)

  grid = water.mesh.grid
  quarter = water.mesh.time_step.steps_per_quarter
  first_step = water.steps
  var tally = Tally {
    looks: proof_only([]),
    sums: List.filled(grid.rows, List.filled(grid.columns, 0.0)),
    first_period: [],
    strayed: List.filled(grid.rows, List.filled(grid.columns, F32(0))),
  }

  var gauge_sums = List.filled(gauges.size, 0.0)
  for look in 0..4 * periods {
    invariant identical(water.mesh, old water.mesh)
      and identical(water.pushes, old water.pushes)
      and water.steps == old water.steps + look * quarter
    invariant tally.looks.size == look and tally.sums.size == grid.rows
    invariant every index, seen in tally.looks {
      step = first_step + (index + 1) * quarter
      0 <= step < water.history.size and identical(seen, water.history[step])
    }

    for step in 0..quarter {
      water.step()
      after_step(water)
    }

    tally.add(water.heights, look % 4)
    add_at_gauges(edit gauge_sums, gauges, water.heights)
  }

  Exposure { first_step, periods, gauges, tally, gauge_sums }
}

fn add_at_gauges(edit sums: [F64], gauges: [Gauge], heights: Field) {
  require sums.size == gauges.size

  claim every index, sum in sums {
    height = weighted_sum(gauges[index].shares, heights)
    identical(sum, (old sums)[index] + height * height)
  }

  for index, gauge in gauges {
    height = gauge.height(heights)
    sums[index] += height * height
  }
}

fn Tally.add(edit self, heights: Field, quarter: Size) {
  proved require heights.size == @sums.size and quarter == @looks.size % 4

  claim identical(@looks, old @looks + [heights]) and @sums.size == old @sums.size

  if quarter == @first_period.size { @first_period.push(heights) }
  for row in 0..heights.size {
    add_row(edit @sums[row], edit @strayed[row], heights[row], @first_period[quarter][row])
  }

  @looks = proof_only(@looks + [heights])
}

simd fn add_row(edit sums: [F64], edit strayed: [F32], heights: [F32], first: [F32]) {
  require sums.size == heights.size, strayed.size == heights.size, first.size == heights.size

  for i in 0..heights.size {
    sums[i] += F64(heights[i]) * F64(heights[i])
    strayed[i] = max(strayed[i], (heights[i] - first[i]).abs())
  }
}

// A steady wave of height 1 has energy 1, which is twice its mean square.
pub fn Exposure.energy(self, column: Size, row: Size) -> F64 {
  claim identical(result, @energy_at(column, row))

  2 * @tally.sums[row][column] / F64(4 * @periods)
}

// Each look counts once, and the sum is divided by how many there are.
pub spec fn Exposure.energy_at(self, column: Int, row: Int) -> F64 {
  2 * sum_of_squares(@tally.looks, column, row) / F64(@tally.looks.size)
}

pub fn Exposure.gauge_energy(self, index: Size) -> F64 {
  require index < @gauges.size

  // It comes from the same looks as a cell's energy, in the same way.
  claim identical(
    result,
    2 * sum_of_squares_at(@tally.looks, @gauges[index]) / F64(@tally.looks.size),
  )

  2 * @gauge_sums[index] / F64(4 * @periods)
}

// Water that never moved has no energy.
pub proof fn Exposure.flat_is_dark(self, history: [Field], quarter: Int, column: Int, row: Int) {
  require @is_from(history, quarter), is_always_flat(history, column, row)

  claim @energy_at(column, row) == 0

  flat_sums_to_zero(@tally.looks, column, row)
}

proof fn flat_sums_to_zero(looks: [Field], column: Int, row: Int) {
  require is_always_flat(looks, column, row)

  claim sum_of_squares(looks, column, row) == 0
}

// How high the tank's waves are, leaving out still water. Half a percent are above `near_highest`.
pub type Spread = flat | waves(median: F64, near_highest: F64)

pub fn Exposure.spread(self, grid: Grid) -> Spread {
  still_height = still_share * @peak_energy(grid).sqrt()
  var heights = List<F64>()
  for row in border..grid.rows - border {
    for column in border..grid.columns - border {
      height = @energy(column, row).sqrt()
      if height > still_height { heights.push(height) }
    }
  }

  if heights.is_empty() { return :flat }
  heights.sort()
  :waves(heights[heights.size / 2], heights[heights.size * 995 / 1000])
}

// Columns or rows, from `start` up to just before `end`.
data Span { start: Size, end: Int }

fn inside_border(cells: Size) -> Span { Span { start: border, end: cells - border } }

// Returns the highest energy in the tank.
pub fn Exposure.peak_energy(self, grid: Grid) -> F64 {
  claim @is_energy_in(result, inside_border(grid.columns), inside_border(grid.rows))
  claim every row in border..grid.rows - border {
    every column in border..grid.columns - border { not @energy_at(column, row) > result }
  }

  @highest_energy(inside_border(grid.columns), inside_border(grid.rows))
}

fn Exposure.highest_energy(self, columns: Span, rows: Span) -> F64 {
  claim @is_energy_in(result, columns, rows)
  claim every row in rows.start..rows.end {
    every column in columns.start..columns.end { not @energy_at(column, row) > result }
  }

  var highest = 0.0
  for row in rows.start..rows.end {
    for column in columns.start..columns.end { highest = max(highest, @energy(column, row)) }
  }

  highest
}

spec fn Exposure.is_energy_in(self, energy: F64, columns: Span, rows: Span) -> Bool {
  identical(energy, 0.0) or any row in rows.start..rows.end {
    any column in columns.start..columns.end { identical(energy, @energy_at(column, row)) }
  }
}
