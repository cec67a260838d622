import ./barrier { Barrier }
import ./helpers { mesh_of, setup_of }
import ./layout { Paddle }

fn pushes_for(lines: Str) -> List<Push> {
  setup_of("tank 10 by 10\n{lines}", detail: 8).still_water.pushes
}

test "the motor starts from rest, and then repeats exactly" {
  expect position(0, 32) == Swing {}
  expect position(3 * 32, 32).cosine.is_near(0.5, 1e-12)
  expect position(6 * 32 + 8, 32).sine == 1.0
  expect position(6 * 32 + 5, 32) == position(90_000 * 32 + 5, 32)
}

test "drippers in opposite phase at one place cancel" {
  expect pushes_for("dripper 5,5").size == 4
  for push in pushes_for("dripper 5,5\ndripper 5,5 phase 180") {
    expect push.swing.sine.hypot(push.swing.cosine) < 1e-12
  }
}

test "only a paddle that meets the edge squarely goes on through the border" {
  expect pushes_for("paddle 2,0 2,10").map(push => push.cell.row).min() == 0
  expect pushes_for("paddle 10,2 0,2").map(push => push.cell.column).max() == 79
  expect pushes_for("paddle 2,1 2,9").map(push => push.cell.row).min() == 23
  expect pushes_for("paddle 2,0 3,10").map(push => push.cell.row).min() == 19
}

test "a paddle along a shallow's slanting side is in the shallow all the way" {
  paddle = "paddle 1,2 8.3,7.1"
  expect pushes_for("{paddle}\nshallow 1,2 8.3,7.1 {each("1,9", "9,1")} speed 10")
    == pushes_for("{paddle}\nshallow 0,0 10,0 10,10 0,10 speed 10")
}

test "a dripper or a paddle on a barrier is refused" {
  expect pushes_for("barrier 5,0 5,10\ndripper 5,3") fails Stranded.dripper(Point {
    x: 5000,
    y: 3000,
  })

  expect pushes_for("barrier 5,0 5,10\npaddle 5,1 5,9") fails Stranded.paddle(Point {
    x: 5000,
    y: 1000,
  })

  expect pushes_for("barrier 5,0 5,10\npaddle 1,5 9,5").size > 0
  expect pushes_for("barrier 5,0 5,10\nslit 5,3 width 1\ndripper 5,3").size == 4
}

test "a paddle along a slanting barrier is refused" {
  bar = each("0,2 10,5", "7,4.1 1,2.3")
  expect pushes_for("barrier 0,2 10,5\npaddle {bar}") fails Stranded.paddle(_)
}

// Returns the centers of the cells that are pushed on, and that aren't above the barrier.
fn pushed_below(wall: Segment, bar: Segment, detail: grid.Detail) -> List<Point> {
  layout = Layout {
    tank: Tank { width: 10_000, height: 10_000 },
    paddles: [Paddle { bar }],
    barriers: [Barrier { wall }],
  }

  links = mesh_of(layout, detail)
  centers = pushes(layout, links).map(push => links.grid.center(push.cell.column, push.cell.row))
  centers.filter(
    center => (center.y - wall.from.y) * (wall.to.x - wall.from.x)
      <= (center.x - wall.from.x) * (wall.to.y - wall.from.y)
  )
}

test "a paddle that leaves a barrier at a fine angle only pushes on its own side" {
  wall = Segment {
    from: Point { x: 0, y: 2000 },
    to: Point { x: 10_000, y: 2000 + each(0, 3000, 7770) },
  }

  bar = Segment {
    from: wall.middle(),
    to: Point { x: 9000, y: wall.at(0.9).y + each(3, 10, 25, 50) },
  }

  expect pushed_below(wall, bar, each(8, 20)).is_empty()
}

type Height = Int where 0 <= it <= 4500
type Clearance = Int where 3 <= it <= 1000

test "any paddle that starts on a barrier only pushes on its own side" (
  left: Height,
  right: Height,
  gap: Clearance,
) {
  wall = Segment { from: Point { x: 0, y: 2 * left }, to: Point { x: 10_000, y: 2 * right } }
  bar = Segment { from: wall.middle(), to: Point { x: 9000, y: wall.at(0.9).y + gap } }
  expect pushed_below(wall, bar, 8).is_empty()
}

type Sources = Int where 2 <= it <= 6
type Degrees = Int where -360 <= it <= 0
type Spot = Int where 0 <= it <= 400

test "sources that balance push nothing at all, and the faintest extra one still pushes" (
  count: Sources,
  first: Degrees,
  x: Spot,
  y: Spot,
) {
  // Their phases are spread evenly round the circle. A paddle is the same from either end.
  (near, far) = ("{F64(x) / 100},{F64(y) / 100}", "{F64(x) / 100},{5 + F64(y) / 100}")
  ways = each(
    ["dripper {near}", "dripper {near}"],
    ["paddle {near} {far}", "paddle {far} {near}"],
    ["paddle {near} 9,9", "paddle 9,9 {near}"],
  )

  balanced = List
    .filled_by(count, i => "{ways[i % 2]} strength 1000 phase {first + 360 * i / count}\n")
    .join("")
  expect pushes_for(balanced).all(push => push.swing == Swing {})

  faint = "{ways[0]} strength 0.001"
  expect pushes_for("{balanced}{faint}")
    .sum(push => push.swing.sine)
    .is_near(pushes_for(faint).sum(push => push.swing.sine), 1e-8)
}
