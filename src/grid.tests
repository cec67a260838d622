import ./layout_file

fn grid_for(lines: Str) -> Grid { fit(layout_file.parse("dripper 1,1\n{lines}"), 20) }

test "cells are fitted to the shortest wave, the narrowest slit and the tank" {
  expect grid_for("tank 30 by 20").cell == 100
  expect grid_for("tank 30 by 20\nshallow 0,0 9,0 9,9 speed 10").cell == 50
  expect grid_for("tank 30 by 20\nbarrier 5,0 5,20\nslit 5,9 width 0.25").cell == 62
  expect grid_for("tank 30 by 2").cell == 50
}

test "the grid is centered on the tank, and has a border" {
  grid = grid_for("tank 30.05 by 20")
  expect (grid.columns, grid.rows) == (341, 240)
  expect grid.center(border, border) == Point { x: 25, y: 50 }
  expect grid.center(340 - border, 239 - border) == Point { x: 30_025, y: 19_950 }
}

test "a grid that's too fine is refused" {
  expect grid_for("tank 396 by 396").columns == 4000
  expect grid_for("tank 396.1 by 396") fails TooFine {}
  expect grid_for("tank 2 by 2\nfrequency 10000\nspeed 0.001") fails TooFine {}
}

test "a point is shared among the cells that it can see" {
  grid = grid_for("tank 30 by 20")
  point = Point { x: 75, y: 100 }
  expect grid.shares(point, _ => false).map(share => share.weight) == [0.375, 0.125, 0.375, 0.125]
  expect grid.shares(point, path => path.to.x > 100) == [
    Share { cell: Cell { column: border, row: border }, weight: 0.5 },
    Share { cell: Cell { column: border, row: border + 1 }, weight: 0.5 },
  ]
  expect grid.shares(point, _ => true).is_empty()
}

fn cell_for(lines: Str, detail: Detail? = none) -> Int {
  choose(layout_file.parse("dripper 1,1\n{lines}"), detail).cell
}

const beside_slant = "barrier 20,0 22,30\nline 19.9,0 21.9,30"

test "a line beside a slanting barrier gets twice the detail, unless one is given" {
  expect cell_for("tank 30 by 30\n{beside_slant}") == 50
  expect cell_for("tank 30 by 30\n{beside_slant}", 20) == 100
  expect cell_for("tank 30 by 30\n{beside_slant}", 80) == 24
}

test "a grid that would be too fine falls back to the usual detail, unless more is given" {
  expect cell_for("tank 198 by 198\n{beside_slant}") == 50
  expect cell_for("tank 199 by 198\n{beside_slant}") == 100
  expect cell_for("tank 199 by 198\n{beside_slant}", 40) fails TooFine {}
  expect cell_for("tank 397 by 396\n{beside_slant}") fails TooFine {}
}
