test "a 2 cm wave on 1 mm cells takes 32 steps a period" {
  step = choose(20_000, 10_000, 100)
  expect step.steps_per_period() == 32
  expect step.courant_number(20_000) == 0.625
  expect step.seconds(320) == 1.0
  expect [1000, 1001].map(time => step.step_at(time)) == [320, 321]
}

test "no speed up to the fastest breaks the Courant condition" (
  one: Amount,
  other: Amount,
  frequency: Amount,
  cell: Amount,
) {
  step = choose(max(one, other), frequency, cell)
  expect step.courant_number(one) < 0.5.sqrt()
  expect (F64(one) * step.seconds(1) / F64(cell)).is_near(step.courant_number(one), 1e-12)
  expect step.step_at(other) >= 1
}

test "the most extreme amounts fit" {
  step = choose(each(1, 10_000_000), each(1, 10_000_000), each(1, 10_000_000))
  expect step.step_at(10_000_000) >= 1
  expect step.courant_number(1) > 0
}
