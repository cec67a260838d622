import math { tau }
import ./helpers { outcome_of }
import ./layout_file

// The waves are 2 cm long.
fn survey_of(text: Str) -> Survey {
  layout = layout_file.parse(text)
  survey(layout.line else panic("the layout has a line"), layout, outcome_of(text))
}

fn Point.cm_from(self, x: F64, y: F64) -> F64 { (F64(@x) / 1000 - x).hypot(F64(@y) / 1000 - y) }

test "two drippers cancel where their paths differ by an odd number of half wavelengths" {
  found = survey_of("tank 16 by 30\ndripper 1,12\ndripper 1,18\nline 13,0 13,30")
  expect found.spots.size == 4
  for index, difference in [-3.0, -1.0, 1.0, 3.0] {
    at = found.spots[index].at
    expect (at.cm_from(1, 12) - at.cm_from(1, 18)).is_near(difference, 0.02)
  }
}

test "drippers in opposite phase are calm on the line between them" {
  found = survey_of("tank 12 by 12\ndripper 1,4.5\ndripper 1,7.5 phase 180\nline 8,1 11,11")
  expect found.spots.map(spot => spot.at.y).has(6000)
}

test "a standing wave is calm every half wavelength, and the shadow behind its wall isn't listed" {
  found = survey_of("tank 9 by 4\npaddle 0,0 0,4\nbarrier 6,0 6,4\nline 2.03,2 9,2")
  expect found.stretches.size == 2
  expect found.spots.size == 4
  for index, spot in found.spots { expect spot.at.cm_from(2.5 + F64(index), 2) < 0.02 }
}

test "a single slit's first calm lines are where the sine of the angle is wavelength over width" {
  found = survey_of(
    "tank 40 by 36\npaddle 0,0 0,36\nbarrier 2,0 2,36\nslit 2,18 width 6\nline 38,0 38,36"
  )
  expect found.spots.size == 2
  for spot in found.spots {
    expect (F64((spot.at.y - 18_000).abs()) / 1000 / spot.at.cm_from(2, 18)).is_near(2.0 / 6, 0.015)
  }
}

test "the ripple from a weak echo isn't calm" {
  found = survey_of("tank 9 by 4\npaddle 0,0 0,4\nshallow 6,0 9,0 9,4 6,4 speed 12\nline 1,2 5.9,2")
  expect dips.among(found.stretches[0].map(reading => reading.energy), 0).size >= 4
  expect found.spots.is_empty()
}

test "one dripper makes no calm spots" {
  found = survey_of("tank 12 by 12\ndripper 2,6\nline 0,0 12,12")
  expect not found.is_still and found.spots.is_empty()
}

test "a line behind a barrier has no waves" {
  found = survey_of("tank 6 by 4\ndripper 1,2\nbarrier 3,0 3,4\nline 3.001,1 6,4")
  expect found.is_still and found.spots.is_empty() and found.peak_energy == 0
}

test "a line just in front of a screen finds the calm spots on it" {
  (screen, line) = each(("7,0 7,10", "6.999,0 6.999,10"), ("6,0 7.3,10", "5.99,0 7.29,10"))
  found = survey_of("tank 8 by 10\ndripper 1,3\ndripper 1,7\nbarrier {screen}\nline {line}")
  expect found.spots.size == 2
}

type Tilt = Int where -9 <= it <= 9
type Clearance = Int where 1 <= it <= 20

test "however a screen is tilted, a line in front of it is calm just where the drippers cancel" (
  tilt: Tilt,
  clearance: Clearance,
  is_upright: Bool,
) {
  set_time_limit(120s)

  // The screen's ends are 5 cm ahead, give or take the tilt in millimeters.
  (start, end, back) = (5 - F64(tilt) / 10, 5 + F64(tilt) / 10, F64(clearance) / 100)
  at = [(0.5, 1), (0.5, 3), (start, 0), (end, 12), (start - back, 0), (end - back, 12)].map(
    ((ahead, aside)) => if is_upright { "{ahead},{aside}" } else { "{aside},{ahead}" }
  )

  found = survey_of("""
    tank {if is_upright { "6 by 12" } else { "12 by 6" }}
    dripper {at[0]}
    dripper {at[1]}
    barrier {at[2]} {at[3]}
    line {at[4]} {at[5]}
    """)

  // There's one place where the drippers' paths differ by half a wavelength.
  expect found.spots.size == 1
  spot = found.spots[0].at
  upright = if is_upright { spot } else { Point { x: spot.y, y: spot.x } }
  expect (upright.cm_from(0.5, 1) - upright.cm_from(0.5, 3)).is_near(1, 0.06)
}

type Offset = Int where -49 <= it <= 50

test "a spot is at the bottom of the parabola through its three readings" (
  offset: Offset,
  floor: u8,
) {
  line = Segment { from: Point { x: 1000, y: 0 }, to: Point { x: 4000, y: 4000 } }
  around = [1900, 2000, 2100].map(distance => Reading {
    distance: F64(distance),
    at: line.at(F64(distance) / 5000),
    energy: F64(floor) + F64(distance - 2000 - offset).powi(2),
  })

  spot = bottom_of(around[0], around[1], around[2], line)
  expect spot.distance.is_near(F64(2000 + offset), 1)
  expect spot.at == line.at(F64(2000 + offset) / 5000)
}

test "a line through the cells' centers reads each one's energy, from end to end" {
  text = "tank 6 by 4\ndripper 1,1\nline 0.05,2.05 5.95,2.05"
  outcome = outcome_of(text)
  expect survey_of(text).stretches.map(stretch => stretch.map(reading => reading.energy))
    == [List.filled_by(60, column => outcome.exposure.energy(20 + column, 40))]
}

test "along a slanting line, every place where two drippers cancel is listed, and no other" {
  phase = each(0, 90, -135)
  found = survey_of("tank 14 by 14\ndripper 1,4\ndripper 2,9 phase {phase}\nline 12,1 7,13")

  // They cancel wherever one's rings go from being less than half a period ahead to more.
  places = List.filled_by(1301, i => found.line.at(F64(i) / 1300))
  leads =
    places.map(at => (at.cm_from(1, 4) - at.cm_from(2, 9)) / 2 + F64(phase).to_radians() / tau)
  var expected = List<Point>()
  for i in 1..places.size {
    if leads[i].round() != leads[i - 1].round() { expected.push(places[i]) }
  }

  expect found.spots.size == expected.size and expected.size >= 2
  for index, spot in found.spots { expect spot.at.distance_to(expected[index]) < 60 }
}

test "in a short barrier's shadow, the waves from its two ends cancel half a wavelength apart" {
  found = survey_of("tank 8 by 20\npaddle 0,0 0,20\nbarrier 3,6 3,14\nline 4,0 4,20")
  middle = found.spots.filter(spot => (spot.at.y - 10_000).abs() < 2000)
  expect middle.size == 4
  for index, spot in middle { expect spot.at.cm_from(4, 8.5 + F64(index)) < 0.1 }
}

type Lean = Int where -20 <= it <= 20
type Tenths = Int where 1 <= it <= 9

test "a line is either refused, or read from end to end except where it meets a barrier" (
  lean: Lean,
  start: Tenths,
  end: Tenths,
) {
  // Each end of the line is level with the barrier, and either on it or 5 mm to one side.
  sides = (each(-1, 0, 1), each(-1, 0, 1))
  barrier = "barrier {F64(300 - 5 * lean) / 100},0 {F64(300 + 5 * lean) / 100},4"
  ends = [(start, sides.0), (end, sides.1)].map(
    ((up, side)) => "{F64(300 + (up - 5) * lean + 50 * side) / 100},{F64(4 * up) / 10}"
  )

  text = "tank 6 by 4\ndripper 0.5,2\n{barrier}\nline {ends.join(" ")}"
  layout = layout_file.parse(text) catch _ {
    expect ends[0] == ends[1] or sides == (0, 0)
    return
  }

  found = survey(layout.line else panic("it has a line"), layout, outcome_of(text, 1))
  covered = found.stretches.sum(stretch => stretch[stretch.size - 1].distance - stretch[0].distance)
  expect found.stretches.size <= 2 and covered >= found.line.length() - 200
}

test "a line that crosses one calm line at a fine angle has one spot, where it crosses" {
  // Each pair of drippers cancels on the line that's halfway between them, and nowhere near it.
  level = survey_of("tank 20 by 12\ndripper 2,5\ndripper 2,7 phase 180\nline 5,5.7 19,6.3")
  expect level.spots.size == 1 and level.spots[0].at.cm_from(12, 6) < 0.02

  // The grid turns this calm line by a quarter of a degree, which leaves it 0.05 cm out.
  slanting = survey_of("tank 20 by 12\ndripper 2,4\ndripper 3,2 phase 180\nline 6.5,4.8 18.5,11.2")
  calm_line = Segment { from: Point { x: 2500, y: 3000 }, to: Point { x: 12_500, y: 8000 } }
  expect slanting.spots.size == 1 and calm_line.distance_across(slanting.spots[0].at) < 60
}

type Heading = Int where 0 <= it < 360
type Crossing = Int where 2 <= it <= 90
type Nudge = Int where 0 <= it < 100

// Goes `distance` from `start`, at an angle in degrees.
fn toward(start: (F64, F64), degrees: Int, distance: F64) -> (F64, F64) {
  angle = F64(degrees).to_radians()
  (start.0 + distance * angle.cos(), start.1 + distance * angle.sin())
}

fn written(at: (F64, F64)) -> Text { "{at.0.to_fixed(3)},{at.1.to_fixed(3)}" }

test "however a calm line lies on the grid, a line that crosses it has one spot, and that's on it" (
  heading: Heading,
  crossing: Crossing,
  nudge: Nudge,
) {
  set_time_limit(120s)

  // Drippers in opposite phase, and under a wavelength apart, only cancel halfway between them.
  center = toward((4.0, 4.0 + F64(nudge) / 1000), heading, -2)
  (one, other) = (toward(center, heading + 90, 0.75), toward(center, heading - 90, 0.75))
  meeting = toward(center, heading, 3.5)
  (from, to) = (toward(meeting, heading + crossing, -2), toward(meeting, heading + crossing, 2))
  found = survey_of("""
    tank 8 by 8
    dripper {written(one)}
    dripper {written(other)} phase 180
    line {written(from)} {written(to)}
    """)

  // Waves go a little faster along the grid's diagonals, which turns a calm line by this much.
  turn = (tau / 20).powi(2) / 24 * F64(4 * heading).to_radians().sin().abs()

  // Apart from that, the spot is within a tenth of a cell of it.
  expect found.spots.size == 1
  off = found.spots[0].at.cm_from(meeting.0, meeting.1) * F64(crossing).to_radians().sin()
  expect off < 0.01 + 3.5 * turn
}

test "a line that follows a slanting calm line is still" {
  found = survey_of("tank 16 by 16\ndripper 5,4\ndripper 11,12 phase 180\nline 0,14 16,2")
  expect found.spots.is_empty() and found.is_still
}

type Apart = Int where 10 <= it <= 100
type Start = Int where -12 <= it <= 3

test "however a calm line lies on the grid, a line that follows it is still" (
  heading: Heading,
  nudge: Nudge,
  millimeters: Apart,
  start: Start,
) {
  set_time_limit(120s)

  // The line ends at the tank's edge, and may pass between the drippers or begin at another edge.
  center = (8.0, 8.0)
  angle = F64(heading).to_radians()
  to_edge = 8 / max(angle.sin().abs(), angle.cos().abs())
  (from, to) =
    (toward(center, heading, max(F64(start), -to_edge)), toward(center, heading, to_edge))
  half = F64(millimeters) / 20 + F64(nudge) / 2000
  found = survey_of("""
    tank 16 by 16
    dripper {written(toward(center, heading + 90, half))}
    dripper {written(toward(center, heading - 90, half))} phase 180
    line {written(from)} {written(to)}
    """)

  expect found.spots.is_empty() and found.is_still
}

test "a line that follows a calm line from corner to corner is still" {
  found = survey_of("tank 24 by 10\ndripper 11,7.4\ndripper 13,2.6 phase 180\nline 0,0 24,10")
  expect found.spots.is_empty() and found.is_still
}

test "a short line that crosses a calm line far from the drippers keeps its spot" {
  line = each("29,3.8 29,4.2", "28.5,3.5 29.5,4.5", "27.5,3.8 29.5,4.2")
  found = survey_of("tank 30 by 8\ndripper 1,3\ndripper 1,5 phase 180\nline {line}")
  expect found.spots.map(spot => spot.at.y) == [4000]
}

test "a line that follows a calm line isn't still if the waves only partly cancel" {
  found =
    survey_of("tank 16 by 16\ndripper 5,4\ndripper 11,12 phase 180 strength 0.6\nline 0,14 16,2")
  expect not found.is_still
}

test "faint fringes keep their spots, even between barriers with rough water behind them" {
  channel = "barrier 0,3.8 12,3.8\nbarrier 0,4.2 12,4.2\nbarrier 11,3.8 11,4.2"
  paddles = "paddle 0,0 0,3.7\npaddle 0,4.3 0,8\npaddle 0,3.8 0,4.2 strength 0.005"
  expect survey_of("tank 12 by 8\n{channel}\n{paddles}\nline 7,4 10,4").spots.size == 3
}
