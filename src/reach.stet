// Says where waves can get to. It's only used in claims.
import ./mesh { Field, Mesh }
import ./motor { Push }

// No chain of coupled links, however long, leads to this cell from one that's pushed on.
pub spec fn is_cut_off(mesh: Mesh, pushes: [Push], column: Int, row: Int) -> Bool {
  every steps: Int { not can_reach(mesh, pushes, column, row, steps) }
}

// A wave starts at a cell that's pushed on, and crosses at most one coupled link in each step.
pub spec fn can_reach(mesh: Mesh, pushes: [Push], column: Int, row: Int, steps: Int) -> Bool {
  if steps <= 0 { return false }
  is_pushed(pushes, column, row)
    or can_reach(mesh, pushes, column, row, steps - 1)
    or (not is_zero(mesh.east, column, row) and can_reach(mesh, pushes, column + 1, row, steps - 1))
    or (not is_zero(mesh.east, column - 1, row)
      and can_reach(mesh, pushes, column - 1, row, steps - 1))
    or (not is_zero(mesh.north, column, row)
      and can_reach(mesh, pushes, column, row + 1, steps - 1))
    or (not is_zero(mesh.north, column, row - 1)
      and can_reach(mesh, pushes, column, row - 1, steps - 1))
}

pub spec fn is_pushed(pushes: [Push], column: Int, row: Int) -> Bool {
  any push in pushes { push.cell.column == column and push.cell.row == row }
}

// Nothing speeds up the flow on the cell's link to the east: it's uncoupled, or both ends are flat.
pub spec fn is_slack_east(heights: Field, couplings: Field, column: Int, row: Int) -> Bool {
  is_zero(couplings, column, row)
    or (is_zero(heights, column, row) and is_zero(heights, column + 1, row))
}

pub spec fn is_slack_north(heights: Field, couplings: Field, column: Int, row: Int) -> Bool {
  is_zero(couplings, column, row)
    or (is_zero(heights, column, row) and is_zero(heights, column, row + 1))
}

// There's nothing off the grid, so that counts as 0 too.
pub spec fn is_zero(field: Field, column: Int, row: Int) -> Bool {
  not (0 <= row < field.size and 0 <= column < field[row].size) or field[row][column] == 0
}
