import ./grid { Cell, border }
import ./helpers { mesh_for, mesh_of }
import ./layout { Shallow }

// The cells are 2.5 mm wide, unless a shallow or a slit needs smaller ones.
fn mesh_with(lines: Str) -> Mesh { mesh_for("tank 10 by 10\ndripper 1,1\n{lines}", 8) }

// Returns true if open links lead from one point to the other, even by way of the border.
fn Mesh.joins(self, from: Point, to: Point) -> Bool {
  var pending = @shares(from).map(share => share.cell), seen = Set<Cell>()
  while pending.pop() is some(cell) {
    if seen.has(cell) { continue }
    seen.add(cell)
    (column, row) = (cell.column, cell.row)
    if column + 1 < @grid.columns and @east[row][column] > 0 {
      pending.push(Cell { column: column + 1, row })
    }

    if column > 0 and @east[row][column - 1] > 0 { pending.push(Cell { column: column - 1, row }) }
    if row + 1 < @grid.rows and @north[row][column] > 0 {
      pending.push(Cell { column, row: row + 1 })
    }

    if row > 0 and @north[row - 1][column] > 0 { pending.push(Cell { column, row: row - 1 }) }
  }

  @shares(to).any(share => seen.has(share.cell))
}

fn is_sealed(lines: Str) -> Bool {
  not mesh_with(lines).joins(Point { x: 500, y: 5000 }, Point { x: 9500, y: 5000 })
}

test "a barrier from edge to edge can't be passed, even through the border" {
  expect is_sealed("barrier 5,0 5,10")
  expect is_sealed("barrier 0,0 10,10")  // This goes through the center of each cell on its way.
  expect is_sealed("barrier 0,2 3,5 0,8")
  expect is_sealed("barrier 5,0.04 5,9.96")
}

test "a barrier that turns to lie along the edge still seals there" {
  expect is_sealed("barrier 2,0 5,0 5,10 8,10")
  expect is_sealed("barrier 2,0.05 5,0.05 5,9.95 2,9.95")
  expect is_sealed("barrier 5,0.05 5,0.051 5,10")
}

test "a box, or a joint with rounded coordinates, is watertight" {
  expect is_sealed("barrier 9,4 9.9,4 9.9,6 9,6 9,4")
  expect is_sealed("barrier 5,0 5,5.1\nbarrier 5,5.15 5,10")  // A link runs along y = 5.125.
}

test "a slit or a gap lets water through" {
  expect not is_sealed("barrier 5,0 5,10\nslit 5,5 width 1")
  expect not is_sealed("barrier 2,0 8,10\nslit 5,5 width 1")
  expect not is_sealed("barrier 5,0 5,9.5")
}

type Across = Int where 1000 <= it <= 9000
type Upward = Int where 0 <= it <= 10_000

test "any zigzag from bottom to top is watertight" (
  bottom: Across,
  bend: (Across, Upward),
  top: Across,
) {
  points = [(bottom, 0), (bend.0, bend.1), (top, 10_000)].map(
    ((x, y)) => "{F64(x) / 1000},{F64(y) / 1000}"
  )
  var distinct = points
  distinct.dedup()
  expect is_sealed("barrier {distinct.join(" ")}")
}

test "the time step comes from the fastest water that's there" {
  partly = mesh_with("shallow 5,0 10,0 10,10 5,10 speed 10")
  expect (partly.fastest, partly.time_step.steps_per_period()) == (20_000, 28)
  expect partly.east[border][border] == 4 * partly.east[border][border + 60]

  wholly = mesh_with("shallow 0,0 10,0 10,10 0,10 speed 10")
  expect (wholly.fastest, wholly.time_step.steps_per_period()) == (10_000, 16)
}

test "a point beside a barrier has no share in cells behind it" {
  mesh = mesh_with("barrier 5,0 5,10")
  expect mesh.shares(Point { x: 4999, y: 5000 }).map(share => share.cell.column) == [39, 39]
  expect mesh.shares(Point { x: 5000, y: 5000 }).is_empty()
}

// These are in hundredths of a centimeter.
type Tiny = Int where 0 <= it <= 20

test "however fine the cells, whatever is in the border is the same at every depth" (
  walls: [[Tiny; 4]; 2],
  corners: [Tiny; 6],
) {
  // The cells are 0.004 cm wide, so a post is wider than the border.
  points = corners.chunks(2).map(at => Point { x: 10 * at[0], y: 10 * at[1] })
  layout = Layout {
    tank: Tank { width: 200, height: 200 },
    shallows: [Shallow { corners: points, speed: 9000 }],
    barriers: walls.filter(at => at[..2] != at[2..]).map(at => Barrier {
      wall: Segment {
        from: Point { x: 10 * at[0], y: 10 * at[1] },
        to: Point { x: 10 * at[2], y: 10 * at[3] },
      },
    }),
  }

  links = mesh_of(layout, 8)
  size = links.grid.columns
  for along in 0..size - 1 {
    for depth in 2..border - 1 {
      for (deep, shallow) in [
        (border - 1 - depth, border - 2),
        (size - border + depth, size - border + 1),
      ] {
        expect links.north[along][deep] == links.north[along][shallow]
        expect links.east[deep][along] == links.east[shallow][along]
      }

      for (deep, shallow) in [
        (border - 2 - depth, border - 3),
        (size - border + depth, size - border + 1),
      ] {
        expect links.east[along][deep] == links.east[along][shallow]
        expect links.north[deep][along] == links.north[shallow][along]
      }
    }
  }
}
