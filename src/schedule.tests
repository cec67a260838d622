import ./helpers { outcome_of, pond, setup_of }

test "friction raises the default limit, and never lowers it" {
  long = "tank 200 by 1\ndripper 1,1\nfrequency 20"
  for (text, limit) in [
    (pond, 300),
    ("{pond}\nfriction 20", 300),
    ("{pond}\nfriction 3", 1334),
    ("{pond}\nfriction 0.5", 8000),
    ("{pond}\nfriction 3\nsnapshot 200", 2000),
    (long, 2001),
    ("{long}\nfriction 3", 2001),
  ] {
    expect setup_of(text, detail: 8).schedule.max_periods == limit
  }
}

test "an exposure's time is rounded to whole periods, and the rest of the plan stays" {
  for (hertz, seconds, periods) in [
    ("10", "2", 20),
    ("12.5", "0.8", 10),
    ("10", "0.249", 2),
    ("10", "0.25", 3),
    ("3", "0.667", 2),
    ("10", "0.001", 1),
    ("0.001", "0.001", 1),
    ("10000\nspeed 10000", "10000", 100_000_000),
  ] {
    text = "{pond}\nfrequency {hertz}"
    untimed = setup_of(text, detail: 8).schedule
    expect untimed.timed_periods is none
    expect setup_of("{text}\nexposure {seconds}", detail: 8).schedule
      == Schedule { ..untimed, timed_periods: periods }
  }
}

test "a late snapshot lengthens the run, unless a limit was given" {
  expect outcome_of("tank 4 by 4\ndripper 1,1\nsnapshot 31").early_snapshots.size == 1
  expect outcome_of("{pond}\nsnapshot 1", 10).early_snapshots.size == 1
  expect outcome_of("{pond}\nsnapshot 1.001", 10) fails SnapshotTooLate { milliseconds: 1001 }
}

test "snapshots that fall on the same step are merged, whether or not they were asked for" {
  small = "tank 8 by 8\ndripper 4,4"
  expect setup_of("{small}\nsnapshot 0.501 0.502 1").schedule.snapshot_steps == [161, 320]
  expect setup_of("{small}\nfrequency 1").schedule.snapshot_steps.size == 1
}
