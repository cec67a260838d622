import ./grid { border }
import ./helpers { outcome_of, pond }

test "open water settles soon, and then a longer run changes nothing" {
  soon = outcome_of(pond)
  expect soon.is_settled() and soon.last_snapshot.step <= 32 * 32
  late = outcome_of("{pond}\nsnapshot 15")
  expect late.wait.steady_since == soon.wait.steady_since and late.last_snapshot.step >= 150 * 32
  for cell in border..border + 60 {
    expect (soon.exposure.energy(cell, cell) / late.exposure.energy(cell, cell)).is_near(1, 0.01)
  }
}

test "a run that's cut short hasn't settled, and still averages whole periods" {
  limit = each(1, 2, 7, 8, 15, 16)
  outcome = outcome_of(pond, limit)

  // This pond is steady after 8 periods, and it takes 8 more to show that.
  expect outcome.is_settled() == (limit == 16)
  expect outcome.last_snapshot.step == limit * 32
  expect outcome.exposure.first_step + outcome.exposure.periods * 32 == limit * 32
}

test "a pattern isn't settled until its waves have reached the far end" {
  channel = "tank 100 by 4\npaddle 0,0 0,4"
  expect not outcome_of(channel, 50).is_settled()
  outcome = outcome_of(channel)
  expect outcome.is_settled()
  expect outcome.exposure.energy(border + 999, border).is_near(1, 0.02)
}

test "waves shut in a resonant box never settle, however long the run" {
  box = "tank 4 by 4\nbarrier 1,1 3,1 3,3 1,3 1,1\npaddle 2,1 2,3"
  expect not outcome_of(box, each(100, 1000)).is_settled()
}

test "with even the least friction, a resonant box settles, unless it's given too little time" {
  set_time_limit(120s)

  box = "tank 4 by 4\nbarrier 1,1 3,1 3,3 1,3 1,1\npaddle 2,1 2,3\nfriction 0.5"
  outcome = outcome_of(box)
  expect outcome.is_settled() and outcome.last_snapshot.step > 300 * 32
  cut_short = outcome_of(box, 300)
  expect not cut_short.is_settled() and cut_short.last_snapshot.step == 300 * 32
}

test "snapshots are taken when they're asked for, in order and once each" {
  outcome = outcome_of("{pond}\nsnapshot 5 0.35\nsnapshot 0.35")
  expect outcome.early_snapshots.map(snapshot => snapshot.step) == [112, 1600]
  expect outcome.early_snapshots.map(snapshot => outcome.was_settled_at(snapshot.step))
    == [false, true]
  expect outcome_of(pond).early_snapshots.map(snapshot => snapshot.step) == [5 * 32, 6 * 32]
}

test "drift is judged in patches as wide as the longest wave" {
  expect outcome_of(pond, 1).patch == 20
  expect outcome_of("{pond}\nshallow 0,0 2,0 2,2 speed 10", 1).patch == 40
}
