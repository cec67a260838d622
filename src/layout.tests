fn strip(left: Int, right: Int, speed: Amount) -> Shallow {
  corners = [(left, 0), (right, 0), (right, 4000), (left, 4000)].map(((x, y)) => Point { x, y })
  Shallow { corners, speed }
}

fn stepped() -> Layout {
  Layout {
    tank: Tank { width: 3000, height: 4000 },
    shallows: [strip(2000, 3000, 5000), strip(1000, 3000, 12_000)],
  }
}

test "where shallows overlap, the slowest wins" {
  expect [500, 1500, 2500].map(x => stepped().speed_at(Point { x, y: 100 }))
    == [20_000, 12_000, 5000]
  expect stepped().slowest_speed() == 5000
}

test "a shallow that reaches the edge goes on beyond it" {
  expect stepped().speed_at(Point { x: 9000, y: 9000 }) == 5000
  expect stepped().speed_at(Point { x: 1500, y: -9000 }) == 12_000
  expect stepped().speed_at(Point { x: -9000, y: 100 }) == 20_000
}

test "the wavelength is the speed over the frequency" {
  expect stepped().wavelength(20_000) == 2000.0
  expect stepped().periods_to_cross(20_000) == 2.5
}
