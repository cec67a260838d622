// Friction shrinks everything that moves by the same share. Slowing the flows alone would change
// the waves' length, and make the border echo.
import ./layout { Friction }
import ./mesh { Field, Fraction }
import ./reach { is_zero }

// Friction is taken at each step, but no more often than this. With very short steps, each one's
// loss would be too small for an F32 to show.
const max_rubs_per_period = 256

// Returns what friction leaves of a motion at this step, or none if it isn't taken at this one.
pub fn share_left(friction: Friction?, step: Int, steps_per_period: Int) -> Fraction? {
  lost = F64(try friction) / 100_000
  rubs = min(steps_per_period, max_rubs_per_period)
  if step % steps_per_period * rubs % steps_per_period >= rubs { return none }
  some(F32((1 - lost).pow(1 / F64(rubs))))
}

pub fn shrink(edit field: Field, left: Fraction) {
  claim every row: Int, column: Int {
    if is_zero(old field, column, row) { is_zero(field, column, row) }
  }

  for row in 0..field.size { shrink_row(edit field[row], left) }
}

pub simd fn shrink_row(edit values: [F32], left: Fraction) {
  for i in 0..values.size { values[i] *= left }
}
