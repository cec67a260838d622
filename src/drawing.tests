import ./layout_file

test "a tank is fitted to the page, with its origin at the bottom left" {
  wide = view_of(Tank { width: 90_000, height: 10_000 })
  expect wide.points([Point { x: 0, y: 0 }, Point { x: 90_000, y: 10_000 }]) == "64,196 964,96"
  tall = view_of(Tank { width: 10_000, height: 64_000 })
  expect tall.points([Point { x: 0, y: 0 }, Point { x: 10_000, y: 64_000 }]) == "464,736 564,96"
}

test "a ruler has round marks with room between them" {
  expect ruler_marks(22_000, 0.01) == [0, 5000, 10_000, 15_000, 20_000]
  expect ruler_marks(300, 0.4) == [0, 200]
}

test "a barrier is drawn with a gap at each slit" {
  layout = layout_file.parse("tank 90 by 10\ndripper 1,1\nbarrier 5,0 5,10\nslit 5,4 width 2")
  drawn = view_of(layout.tank).apparatus(layout).map(part => part.text()).join("")
  expect drawn.contains(`d="M114,196 114,166 M114,146 114,96"`)
  expect drawn.contains(`<circle cx="74" cy="186"`)
}

test "a soft barrier is drawn striped, and over an ordinary one that's listed after it" {
  barriers = "barrier 5,0 5,10 soft\nslit 5,4 width 2\nbarrier 5,0 5,2"
  layout = layout_file.parse("tank 90 by 10\ndripper 1,1\n{barriers}")
  drawn = view_of(layout.tank).apparatus(layout).map(part => part.text()).join("")
  (ordinary, soft) =
    (ordinary_wall("M114,196 114,176"), soft_wall("M114,196 114,166 M114,146 114,96"))
  expect drawn.contains("{ordinary.text()}{soft.text()}")
  expect soft.text().contains("stroke-dasharray")
    and not ordinary.text().contains("stroke-dasharray")
}

test "the water's picture is held in the SVG itself" {
  layout = layout_file.parse("tank 90 by 10\ndripper 1,1")
  drawn = view_of(layout.tank).water([251, 255, 0], grid.fit(layout, 20))
  expect drawn.text().contains(`href="data:image/png;base64,+/8A"`)
}
