// Chooses the time step. On a square grid the calculation is stable only while a wave goes less
// than 1/√2 of a cell in each step (the Courant condition).
import ./layout { Amount }

// The step is a drip period divided by a whole number, so a count of steps can be a period exactly.
pub type TimeStep {
  pub readonly steps_per_quarter: StepCount,
  pub readonly frequency: Amount,
  pub readonly cell: Amount,
}
  // The Courant number is divided by this, so it's never small enough to round to 0.
  claim 4 * @steps_per_quarter * @frequency * @cell <= 1_000_000_000_000_000

type StepCount = Int where 1 <= it <= 10_000_000_000

// Returns the longest step in which the fastest wave goes at most two thirds of a cell.
pub fn choose(fastest: Amount, frequency: Amount, cell: Amount) -> TimeStep {
  claim result.frequency == frequency and result.cell == cell
  claim result.suits(fastest)

  // It's no shorter than it has to be.
  claim 3 * 1000 * fastest > 2 * 4 * (result.steps_per_quarter - 1) * frequency * cell

  TimeStep {
    steps_per_quarter: (3 * 1000 * fastest).ceil_div(2 * 4 * frequency * cell),
    frequency,
    cell,
  }
}

pub spec fn TimeStep.suits(self, speed: Amount) -> Bool {
  3 * 1000 * speed <= 2 * 4 * @steps_per_quarter * @frequency * @cell
}

pub fn TimeStep.steps_per_period(self) -> Int { 4 * @steps_per_quarter }

pub fn TimeStep.seconds(self, steps: Int) -> F64 {
  F64(steps) * 1000 / (F64(@steps_per_period()) * F64(@frequency))
}

// Returns the first step at or after this many milliseconds.
pub fn TimeStep.step_at(self, milliseconds: Amount) -> Int {
  (milliseconds * @frequency).mul_div(@steps_per_period(), 1_000_000, :ceiling)
    else panic("the limits on amounts keep this in range")
}

// Returns the fraction of a cell that a wave of this speed crosses in one step.
pub fn TimeStep.courant_number(self, speed: Amount) -> F64 {
  claim result >= 1e-13
  claim if @suits(speed) { 0 <= result <= 0.67 }

  divisor = @steps_per_period() * @frequency * @cell
  prove F64(divisor) <= 2e15
  F64(1000 * speed) / F64(divisor)
}
