import ./layout_file
import ./measuring { steady }

// Returns where each of this barrier's extensions ends.
fn far_ends(barrier: Str) -> List<Point> {
  all_in(layout_file.parse("tank 10 by 10\ndripper 1,1\n{barrier}")).map(added => added.wall.to)
}

test "only a stretch with both ends within 0.05 cm of an edge lies along it" {
  expect far_ends("barrier 2,0 8,0.05").is_empty()
  expect far_ends("barrier 2,0 8,0.051").map(end => end.x) == [2000]

  // This one still carries on through the edge that it runs into.
  expect far_ends("barrier 2,0 10,0").map(end => end.y) == [0]
}

test "a barrier along the tank's edge sends nothing back to waves that meet it edge on" {
  waves = steady(18, "tank 12 by 5\npaddle 1,0 1,5\nbarrier 8,0 12,0")
  for step in 0..60 {
    expect waves.amplitude(2.05 + F64(step) / 10, 0.55).is_near(1, 0.025)
  }
}
