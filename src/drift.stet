// Measures how far an exposure's water was from repeating itself.
part of exposure

// Every cell of the tank repeats itself each period, to within `share`.
pub spec fn Exposure.repeats(self, grid: Grid, patch: Int, share: F64) -> Bool {
  every row in border..grid.rows - border {
    every column in border..grid.columns - border { @repeats_at(column, row, grid, patch, share) }
  }
}

// Each look differs from the first period's by at most `share` of the waves' height at a cell
// that's less than a patch away, or of a thousandth of their height somewhere in the tank.
spec fn Exposure.repeats_at(
  self,
  column: Int,
  row: Int,
  grid: Grid,
  patch: Int,
  share: F64,
) -> Bool {
  every look in 0..@tally.looks.size {
    moved = F64(change(@tally.looks, look, column, row))
    moved == 0 or any y in border..grid.rows - border {
      any x in border..grid.columns - border {
        height = @energy_at(x, y).sqrt()
        is_near = -patch < x - column < patch and -patch < y - row < patch
        (is_near and moved / height <= share) or moved / (0.001 * height) <= share
      }
    }
  }
}

// Returns how far the water was from repeating itself each period, as a share of its waves' height,
// in the worst square of `patch` cells a side. Each patch is judged by its own waves, so that
// bright ones elsewhere can't hide a faint one that's still on its way.
pub fn Exposure.drift(self, grid: Grid, patch: Size) -> F64 {
  require patch >= 1

  // No cell of the tank is left out.
  claim every share: F64 {
    if result <= share <= 1 { @repeats(grid, patch, share) }
  }

  (end_column, end_row) = (grid.columns - border, grid.rows - border)
  peak = @peak_energy(grid)
  var worst = 0.0
  for bottom in border..end_row by patch {
    for left in border..end_column by patch {
      invariant every row in border..bottom {
        every column in border..end_column { @drifts_at_most(worst, column, row, grid, patch) }
      }

      invariant every row in bottom..min(bottom + patch, end_row) {
        every column in border..min(left, end_column) {
          @drifts_at_most(worst, column, row, grid, patch)
        }
      }

      worst = max(worst, @patch_drift(left, bottom, grid, patch, peak))
    }
  }

  worst
}

spec fn Exposure.drifts_at_most(
  self,
  drift: F64,
  column: Int,
  row: Int,
  grid: Grid,
  patch: Int,
) -> Bool {
  every share: F64 {
    if drift <= share <= 1 { @repeats_at(column, row, grid, patch, share) }
  }
}

fn Exposure.patch_drift(self, left: Size, bottom: Size, grid: Grid, patch: Size, peak: F64) -> F64 {
  proved require left >= border, bottom >= border
  proved require @is_energy_in(peak, inside_border(grid.columns), inside_border(grid.rows))

  claim every row in bottom..min(bottom + patch, grid.rows - border) {
    every column in left..min(left + patch, grid.columns - border) {
      @drifts_at_most(result, column, row, grid, patch)
    }
  }

  (columns, rows) = (patch_at(left, patch, grid.columns), patch_at(bottom, patch, grid.rows))
  strayed = @furthest_strayed(columns, rows)
  if strayed == 0 { return 0 }
  nearby = @highest_energy(columns, rows)
  drift = F64(strayed) / max(nearby.sqrt(), still_share * peak.sqrt())
  prove every moved: F32, share: F64 {
    if 0 < moved <= strayed and drift <= share <= 1 { is_small(moved, nearby, peak, share) }
  } by {
    less_is_small(moved, strayed, nearby, peak, share)
  }

  prove every row in bottom..rows.end {
    every column in left..columns.end { @drifts_at_most(drift, column, row, grid, patch) }
  }

  drift
}

// A patch at the tank's far edge overlaps the one before, since a sliver might be all calm.
fn patch_at(start: Size, patch: Size, cells: Size) -> Span {
  end = min(start + patch, cells - border)
  Span { start: max(end - patch, border), end }
}

fn Exposure.furthest_strayed(self, columns: Span, rows: Span) -> F32 {
  claim not result < 0
  claim every row in rows.start..rows.end {
    every column in columns.start..columns.end { is_within(result, @tally.looks, column, row) }
  }

  var furthest = F32(0)
  for row in rows.start..rows.end {
    invariant not furthest < 0
    invariant every r in rows.start..row {
      every c in columns.start..columns.end { is_within(furthest, @tally.looks, c, r) }
    }

    for column in columns.start..columns.end {
      invariant not furthest < 0
      invariant every r in rows.start..row {
        every c in columns.start..columns.end { is_within(furthest, @tally.looks, c, r) }
      }

      invariant every c in columns.start..column { is_within(furthest, @tally.looks, c, row) }

      furthest = max(furthest, @tally.strayed[row][column])
    }
  }

  furthest
}

spec fn is_small(moved: F32, nearby: F64, peak: F64, share: F64) -> Bool {
  (not identical(nearby, 0.0) and F64(moved) / nearby.sqrt() <= share)
    or (not identical(peak, 0.0) and F64(moved) / (0.001 * peak.sqrt()) <= share)
}

proof fn less_is_small(moved: F32, strayed: F32, nearby: F64, peak: F64, share: F64) {
  require 0 < moved <= strayed
  require F64(strayed) / max(nearby.sqrt(), 0.001 * peak.sqrt()) <= share <= 1

  claim is_small(moved, nearby, peak, share)

  height = max(nearby.sqrt(), 0.001 * peak.sqrt())
  prove 0 < F64(moved) <= F64(strayed) by { cases strayed <= F32.max_value() }
  prove not nearby.sqrt() < 0
  prove not height < 0
  prove not identical(height, 0.0)
  prove F64(moved) / height <= share by { cases height > 0 }
  prove identical(F64(0).sqrt(), 0.0)
  prove if identical(nearby, 0.0) { identical(nearby.sqrt(), 0.0) }
  prove if identical(peak, 0.0) { identical(peak.sqrt(), 0.0) }
  prove if identical(peak, 0.0) { identical(0.001 * peak.sqrt(), 0.0) }
}
