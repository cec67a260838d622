import ./layout_file

fn pushes_for(lines: Str) -> List<Push> {
  layout = layout_file.parse("tank 10 by 10\n{lines}")
  pushes(layout, mesh.build(layout, grid.fit(layout, 8)))
}

test "the motor starts from rest, and then repeats exactly" {
  expect position(0, 32) == Swing {}
  expect position(3 * 32, 32).cosine.is_near(0.5, 1e-12)
  expect position(6 * 32 + 8, 32).sine == 1.0
  expect position(6 * 32 + 5, 32) == position(90_000 * 32 + 5, 32)
}

test "drippers in opposite phase at one place cancel" {
  expect pushes_for("dripper 5,5").size == 4
  for push in pushes_for("dripper 5,5\ndripper 5,5 phase 180") {
    expect push.swing.sine.hypot(push.swing.cosine) < 1e-12
  }
}

test "only a paddle that meets the edge squarely goes on through the border" {
  expect pushes_for("paddle 2,0 2,10").map(push => push.cell.row).min() == 0
  expect pushes_for("paddle 10,2 0,2").map(push => push.cell.column).max() == 79
  expect pushes_for("paddle 2,1 2,9").map(push => push.cell.row).min() == 23
  expect pushes_for("paddle 2,0 3,10").map(push => push.cell.row).min() == 19
}

test "a dripper or a paddle on a barrier is refused" {
  expect pushes_for("barrier 5,0 5,10\ndripper 5,3") fails Stranded.dripper(Point {
    x: 5000,
    y: 3000,
  })

  expect pushes_for("barrier 5,0 5,10\npaddle 5,1 5,9") fails Stranded.paddle(Point {
    x: 5000,
    y: 1000,
  })

  expect pushes_for("barrier 5,0 5,10\npaddle 1,5 9,5").size > 0
  expect pushes_for("barrier 5,0 5,10\nslit 5,3 width 1\ndripper 5,3").size == 4
}
