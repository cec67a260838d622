// A long exposure: the average energy of each cell, over a whole number of drip periods.
import ./grid { Grid, border }
import ./mesh { Field }
import ./water { Water, is_always_flat }

// Water with waves below this share of the tank's highest counts as still.
pub const still_share = 0.001

// The limit keeps a count of steps within an Int.
pub type Periods = Int where 1 <= it <= 100_000_000

// The water is looked at each quarter period. For a steady wave, the squares of four such heights
// have exactly the mean of the whole period's.
pub type Exposure { pub readonly first_step: Int, pub readonly periods: Periods, tally: Tally }
  claim @tally.looks.size == 4 * @periods

// What has been gathered from the looks so far. Only proofs keep the looks themselves.
type Tally {
  looks: ProofOnly<List<Field>>,
  sums: List<List<F64>>,

  // These are the heights at each quarter of the first period, and the furthest that each cell has
  // strayed from them at the same quarter of any later period.
  first_period: List<Field>,
  strayed: Field,
}
  claim every row, sums in @sums {
    every column, sum in sums { identical(sum, sum_of_squares(@looks, column, row)) }
  }

// The looks are the water at the end of every quarter of the exposure's periods, once each.
pub spec fn Exposure.is_from(self, history: [Field], quarter: Int) -> Bool {
  every index, look in @tally.looks {
    step = @first_step + (index + 1) * quarter
    0 <= step < history.size and identical(look, history[step])
  }
}

spec fn sum_of_squares(looks: [Field], column: Int, row: Int) -> F64 {
  last = looks.last() else return 0.0
  height = F64(value_at(last, column, row))
  sum_of_squares(looks[..looks.size - 1], column, row) + height * height
}

spec fn value_at(field: Field, column: Int, row: Int) -> F32 {
  if 0 <= row < field.size and 0 <= column < field[row].size { field[row][column] } else { 0 }
}

// Runs the water on for this many periods, and calls `after_step` each step.
pub fn expose(edit water: Water, periods: Periods, after_step: fn(Water)) -> Exposure {
  claim result.first_step == old water.steps and result.periods == periods
  claim water.steps == old water.steps + periods * water.mesh.time_step.steps_per_period()
  claim identical(water.mesh, old water.mesh) and identical(water.pushes, old water.pushes)
  claim result.is_from(water.history, water.mesh.time_step.steps_per_quarter)
  claim (old water.history).is_prefix_of(water.history)

  grid = water.mesh.grid
  quarter = water.mesh.time_step.steps_per_quarter
  first_step = water.steps
  var tally = Tally {
    looks: proof_only([]),
    sums: List.filled(grid.rows, List.filled(grid.columns, 0.0)),
    first_period: [],
    strayed: List.filled(grid.rows, List.filled(grid.columns, F32(0))),
  }

  for look in 0..4 * periods {
    invariant identical(water.mesh, old water.mesh)
      and identical(water.pushes, old water.pushes)
      and water.steps == old water.steps + look * quarter
    invariant tally.looks.size == look and tally.sums.size == grid.rows
    invariant every index, seen in tally.looks {
      step = first_step + (index + 1) * quarter
      0 <= step < water.history.size and identical(seen, water.history[step])
    }

    for step in 0..quarter {
      invariant identical(water.mesh, old water.mesh)
        and identical(water.pushes, old water.pushes)
        and water.steps == old water.steps + look * quarter + step
      invariant every index, seen in tally.looks {
        at = first_step + (index + 1) * quarter
        0 <= at < water.history.size and identical(seen, water.history[at])
      }

      water.step()
      after_step(water)
    }

    tally.add(water.heights, look % 4)
  }

  Exposure { first_step, periods, tally }
}

fn Tally.add(edit self, heights: Field, quarter: Size) {
  proved require heights.size == @sums.size

  claim identical(@looks, old @looks + [heights]) and @sums.size == old @sums.size

  if quarter == @first_period.size { @first_period.push(heights) }
  for row in 0..heights.size {
    add_row(edit @sums[row], edit @strayed[row], heights[row], @first_period[quarter][row])
  }

  @looks = proof_only(@looks + [heights])
}

simd fn add_row(edit sums: [F64], edit strayed: [F32], heights: [F32], first: [F32]) {
  require sums.size == heights.size, strayed.size == heights.size, first.size == heights.size

  for i in 0..heights.size {
    sums[i] += F64(heights[i]) * F64(heights[i])
    strayed[i] = max(strayed[i], (heights[i] - first[i]).abs())
  }
}

// A steady wave of height 1 has energy 1, which is twice its mean square.
pub fn Exposure.energy(self, column: Size, row: Size) -> F64 {
  claim identical(result, @energy_at(column, row))

  2 * @tally.sums[row][column] / F64(4 * @periods)
}

// Each look counts once, and the sum is divided by how many there are.
pub spec fn Exposure.energy_at(self, column: Int, row: Int) -> F64 {
  2 * sum_of_squares(@tally.looks, column, row) / F64(@tally.looks.size)
}

// Water that never moved has no energy.
pub proof fn Exposure.flat_is_dark(self, history: [Field], quarter: Int, column: Int, row: Int) {
  require @is_from(history, quarter), is_always_flat(history, column, row)

  claim @energy_at(column, row) == 0

  flat_sums_to_zero(@tally.looks, column, row)
  prove 2 * sum_of_squares(@tally.looks, column, row) == 0
  prove F64(@tally.looks.size) >= 1
}

proof fn flat_sums_to_zero(looks: [Field], column: Int, row: Int) {
  require is_always_flat(looks, column, row)

  claim sum_of_squares(looks, column, row) == 0
}

// Returns the highest energy in the tank.
pub fn Exposure.peak_energy(self, grid: Grid) -> F64 {
  var peak = 0.0
  for row in border..grid.rows - border {
    for column in border..grid.columns - border { peak = max(peak, @energy(column, row)) }
  }

  peak
}

// Returns how far the water was from repeating itself each period, as a share of its waves' height,
// in the worst square of `patch` cells a side. Each patch is judged by its own waves, so that
// bright ones elsewhere can't hide a faint one that's still on its way.
pub fn Exposure.drift(self, grid: Grid, patch: Size) -> F64 {
  require patch >= 1

  still_height = still_share * @peak_energy(grid).sqrt()
  var worst = 0.0
  for bottom in border..grid.rows - border by patch {
    for left in border..grid.columns - border by patch {
      var energy = 0.0, strayed = 0.0

      // A patch at the tank's far edge overlaps the one before, since a sliver might be all calm.
      for row in patch_at(bottom, patch, grid.rows) {
        for column in patch_at(left, patch, grid.columns) {
          energy = max(energy, @energy(column, row))
          strayed = max(strayed, F64(@tally.strayed[row][column]))
        }
      }

      if strayed != 0 {
        worst = max(worst, strayed / max(energy.sqrt(), still_height))
      }
    }
  }

  worst
}

fn patch_at(start: Size, patch: Size, cells: Size) -> List<Size> {
  end = min(start + patch, cells - border)
  first = max(end - patch, border)
  List.filled_by(end - first, i => first + i)
}
