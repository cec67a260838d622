import ./geometry { Point }
import ./helpers { mesh_for, water_after }
import ./measuring { height_at, steady }

// Returns the centers of the cells that drain into a soft barrier, once for each face. The cells
// are 1 mm wide, and their centers are at 0.05, 0.15 and so on.
fn drained(lines: [Text]) -> List<Point> {
  links = mesh_for("tank 6 by 8\ndripper 0.1,5.9\n{lines.join("\n")}")
  faces_in(links).map(face => links.grid.center(face.cell.column, face.cell.row))
}

test "a soft barrier along an ordinary one makes their shared stretch soft, in either order" {
  (soft, ordinary) = ("barrier 3,2 3,4 soft", "barrier 3,1 3,5")
  expect drained([ordinary]).is_empty() and drained([soft]).size == 2 * 20
  expect drained([soft, ordinary]) == drained([soft])
  expect drained([ordinary, soft]) == drained([soft])
}

test "where a soft barrier has a slit, an ordinary one along it is still ordinary" {
  slotted: List<Text> = ["barrier 3,1 3,5 soft", "slit 3,3 width 1"]
  expect drained(slotted).size == 2 * 30
  expect drained(slotted + ["barrier 3,1 3,5"]) == drained(slotted)
}

test "a soft barrier that's beside an ordinary one leaves its far face hard" {
  // The first two pairs are between the same cells.
  (soft, ordinary) = each((2.97, 3.03), (3.06, 3.14), (3.0, 3.1))
  centers = drained(["barrier {soft},0 {soft},6 soft", "barrier {ordinary},0 {ordinary},6"])
    .filter(center => 1000 < center.y < 5000)
  expect centers.count(center => F64(center.x) < 1000 * soft) == 40
  expect centers.all(center => F64(center.x) < 1000 * ordinary)
}

type Rise = Int where 1 <= it <= 60

test "at any slant, a soft barrier with rounded ends softens both faces of an ordinary one" (
  rise: Rise,
  is_soft_first: Bool,
) {
  // The ordinary one has posts in the shared stretch, and often runs through the centers of cells.
  slope = F64(rise) / 60
  ordinary = "barrier {[0.0, 2.4, 3.0, 6.0].map(x => "{x},{1 + x * slope}").join(" ")}"
  soft = "barrier 1,{(1 + slope).to_fixed(2)} 5,{(1 + 5 * slope).to_fixed(2)} soft"
  both = drained(if is_soft_first { [soft, ordinary] } else { [ordinary, soft] })
  expect both.all(center => 800 < center.x < 5200)

  // There are as many faces in that stretch as if both lines had said soft.
  expect both.filter(center => 1200 < center.x < 4800)
    == drained(["{ordinary} soft", soft]).filter(center => 1200 < center.x < 4800)
}

// Returns the share of a dripper's waves that come back from a barrier, which they meet at
// `incidence` degrees. It's `nudge` wavelengths from the tank's middle, and is turned `turn`
// degrees from upright. The tank is 8 wavelengths each way, and a shallow leaves a speck of open
// water.
fn echo_from(word: Str, turn: Int, incidence: Int, speed: Int, nudge: F64) -> F64 {
  (wavelength, sin, cos) =
    (F64(speed) / 10, F64(turn).to_radians().sin(), F64(turn).to_radians().cos())
  (size, aside) = (8 * wavelength, 1.5 * F64(incidence).to_radians().tan())
  reach = 4 / max(sin.abs(), cos.abs())

  // Each point is so many wavelengths in front of the barrier, and so many along it.
  [from, to, dripper, gauge] = [(nudge, -reach), (nudge, reach), (1.5, -aside), (1.5, aside)].map(
    ((ahead, along)) => (
      ((4 + ahead * cos - along * sin) * wavelength).clamp(0, size),
      ((4 + ahead * sin + along * cos) * wavelength).clamp(0, size),
    )
  ) else panic("there's a point for each offset")

  var open = "tank {size} by {size}\ndripper {dripper.0},{dripper.1}"
  if speed < 20 {
    open.add("\nshallow 0.03,0 {size},0 {size},{size} 0,{size} 0,0.03 speed {speed}")
  }

  walled = "{open}\nbarrier {from.0},{from.1} {to.0},{to.1} {word}"
  echo = steady(16, walled).without(steady(16, open))
  echo.amplitude(gauge.0, gauge.1) * (2 * aside).hypot(3 - 2 * nudge).sqrt()
}

test "an ordinary barrier's echo is measured as the whole wave" {
  set_time_limit(120s)

  expect echo_from("", 20, each(0, 45), 20, 0).is_near(1, 0.1)
}

type Turn = Int where 0 <= it < 360
type Nudge = Int where 0 <= it < 50

test "whichever way a soft barrier runs, it returns at most a tenth head on and a quarter at 45°" (
  turn: Turn,
  nudge: Nudge,
  is_shallow: Bool,
) {
  set_time_limit(120s)

  speed = if is_shallow { 10 } else { 20 }
  expect echo_from("soft", turn, 0, speed, F64(nudge) / 1000) <= 0.1
  expect echo_from("soft", turn, 45, speed, F64(nudge) / 1000) <= 0.25
}

test "each face of a soft barrier suits its own water, right to the tank's edges" {
  set_time_limit(120s)

  // The shallow starts at the barrier, or leaves a sliver of open water that's under a cell wide.
  start = each(4.0, 4.03)
  shallow = "shallow {start},0 7,0 7,2 {start},2 speed 10"
  waves = steady(16, "tank 7 by 2\npaddle 0,0 0,2\npaddle 7,0 7,2\nbarrier 4,0 4,2 soft\n{shallow}")
  for y in [0.0, 1.0, 2.0] {
    // These stop short of the posts, where there's no water.
    expect waves.echo_between(1, 3.5, y) < 0.06
    expect waves.echo_between(4.5, 6, y) < 0.06
  }
}

test "a long run with soft walls in the border stays bounded, and their box stays still" {
  friction = each(0, 20)
  walls = "barrier 0,2 3,5 soft\nbarrier 4,3 5,4 soft\nbarrier 0,0 5,0.001 soft"
  box = "barrier 3,1 4,2 3,3 2,2 3,1 soft"
  shallow = "shallow 2,0 5,0 5,3 speed 10"
  water = water_after(
    400,
    "tank 5 by 5\nfriction {friction}\ndripper 1,1\n{shallow}\n{walls}\n{box}",
    detail: 8,
  )

  expect water.heights.all(row => row.all(height => height.abs() < 20))
  expect height_at(water, 3, 2) == 0 and height_at(water, 2.3, 1.3) != 0
}
