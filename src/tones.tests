import ./geometry { Point }
import ./helpers { outcome_of }

fn brightness(color: Color) -> Int { 3 * Int(color.red) + 6 * Int(color.green) + Int(color.blue) }

test "higher is brighter, so a picture still reads when it's printed in gray" {
  colors = if each(true, false) { water_colors } else { energy_colors }
  for tone in 4..256 {
    expect brightness(colors[tone]) > brightness(colors[tone - 4])
  }
}

test "a scale runs from flat water to its top, and can be read back" {
  scale = Scale { knee: 0.1, top: 2 }
  expect [-2.0, 0.0, 2.0].map(height => scale.level(height)) == [-1.0, 0.0, 1.0]
  expect scale.height_at(scale.level(0.3)).is_near(0.3, 1e-12)
}

test "still water behind a barrier doesn't change the scale" {
  outcome = outcome_of("tank 20 by 4\npaddle 0,0 0,4\nbarrier 4,0 4,4")
  scale = scale_for(outcome.exposure.spread(outcome.mesh.grid))
  expect scale.top.is_near(2, 0.05) and scale.knee.is_near(0.7, 0.15)
}

test "pixels leave out the border, and start at the top left" {
  grid = Grid {
    cell: 2,
    columns: 2 * border + 3,
    rows: 2 * border + 2,
    first_center: Point { x: 0, y: 0 },
  }

  expect pixels(grid, (column, row) => F64(10 * (row - border) + column - border) / 256)
    == [[10, 11, 12], [0, 1, 2]]
}
