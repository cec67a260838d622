// The square cells that the water is divided into. They cover the tank, and a border around it.
import ./geometry { Point, Segment }
import ./layout { Amount, Layout, Tank }

// The absorbing border is this many cells wide.
pub const border = 20

// A run takes about 80 bytes of memory for each cell.
pub const max_cells = 16_000_000

const cells_across_slit = 4
const cells_across_tank = 40

// How many cells span the shortest wavelength.
pub type Detail = Int where 8 <= it <= 200

const usual_detail = 20
const fine_detail = 40

// `columns` and `rows` include the border. Row 0 is at the bottom.
pub data Grid { cell: Amount, columns: Size, rows: Size, first_center: Point }

pub data Cell { column: Size, row: Size }

// A cell, and its share of something that's at a point nearby.
pub data Share { cell: Cell, weight: F64 }

pub type TooFine {}

TooFine is Shown {
  fn text(self) -> Text {
    "the grid would need over {max_cells.with_commas()} cells, or cells under 0.002 cm: "
      + "try longer waves, wider slits, a smaller tank or less --detail"
  }
}

// On the grid a slanting barrier is a staircase, whose ripples can pass for calm spots on a line
// beside it. So unless a detail is given, such a layout gets finer cells.
pub fn choose(layout: Layout, detail: Detail?) -> Grid {
  claim if succeeds { result.fits(layout.tank) }

  if detail is some(given) { return fit(layout, given) }
  if not layout.has_line_beside_slant() { return fit(layout, usual_detail) }
  fit(layout, fine_detail) catch TooFine(_) { fit(layout, usual_detail) }
}

// Chooses cells small enough to show the shortest wave, the narrowest slit and the tank itself.
pub fn fit(layout: Layout, detail: Detail) -> Grid {
  claim if succeeds { result.fits(layout.tank) }

  tank = layout.tank
  var wanted = layout.wavelength(layout.slowest_speed()) / F64(detail)
  wanted = min(wanted, F64(min(tank.width, tank.height)) / cells_across_tank)
  for barrier in layout.barriers {
    invariant not wanted > 250_001

    for slit in barrier.slits {
      wanted = min(wanted, (slit.end - slit.start) / cells_across_slit)
    }
  }

  // An even size puts each cell's center on a whole coordinate.
  cell = 2 * ((wanted / 2).floor().to_int(1, 5_000_000) else fail TooFine {})
  prove cell <= 250_002
  columns = tank.width.ceil_div(cell) + 2 * border
  rows = tank.height.ceil_div(cell) + 2 * border
  if columns * rows > max_cells { fail TooFine {} }

  // The grid is centered on the tank, so that a symmetric layout gives a symmetric pattern.
  first_center = Point {
    x: (tank.width - (columns - 1) * cell) / 2,
    y: (tank.height - (rows - 1) * cell) / 2,
  }

  Grid { cell, columns, rows, first_center }
}

// The cells that are inside the border cover the whole tank. The border ends within 60 m of it.
pub spec fn Grid.fits(self, tank: Tank) -> Bool {
  spans(@first_center.x, @columns, @cell, tank.width)
    and spans(@first_center.y, @rows, @cell, tank.height)
}

spec fn spans(first_center: Int, cells: Int, cell: Int, length: Int) -> Bool {
  last_center = first_center + (cells - 1) * cell
  2 * (first_center + border * cell) - cell <= 1
    and 2 * (last_center - border * cell) + cell >= 2 * length - 1
    and first_center >= -6_000_000
    and last_center <= length + 6_000_000
}

pub fn Grid.center(self, column: Size, row: Size) -> Point {
  Point { x: @first_center.x + column * @cell, y: @first_center.y + row * @cell }
}

pub spec fn Grid.is_center(self, point: Point, column: Int, row: Int) -> Bool {
  point.x == @first_center.x + column * @cell and point.y == @first_center.y + row * @cell
}

// Water flows along links, each of which joins the centers of two neighboring cells.
pub fn Grid.east_link(self, column: Size, row: Size) -> Segment {
  Segment { from: @center(column, row), to: @center(column + 1, row) }
}

pub fn Grid.north_link(self, column: Size, row: Size) -> Segment {
  Segment { from: @center(column, row), to: @center(column, row + 1) }
}

// Shares a point among the four cells around it, leaving out those that are hidden from it. The
// weights add up to 1, unless there are none.
pub fn Grid.shares(self, point: Point, is_hidden: fn(Segment) -> Bool) -> List<Share> {
  require point.x >= @first_center.x, point.y >= @first_center.y

  left = (point.x - @first_center.x) / @cell
  below = (point.y - @first_center.y) / @cell
  var shares = List<Share>(), total = 0.0
  for row in below..=below + 1 {
    for column in left..=left + 1 {
      center = @center(column, row)
      weight = F64((@cell - (point.x - center.x).abs()) * (@cell - (point.y - center.y).abs()))
      if weight > 0 and not is_hidden(Segment { from: point, to: center }) {
        shares.push(Share { cell: Cell { column, row }, weight })
        total += weight
      }
    }
  }

  for edit share in shares { share.weight /= total }
  shares
}
