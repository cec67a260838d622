// What the teacher has put in the tank. The origin is the tank's bottom left corner.
import ./barrier { Barrier }
import ./geometry { Point, Segment, is_inside }

// A positive amount, in thousandths of a centimeter, a second, a hertz or a centimeter a second.
// The upper limit keeps the geometry's products exact.
pub type Amount = Int where 1 <= it <= 10_000_000

pub fn from_thousandths(amount: Amount) -> F64 { F64(amount) / 1000 }

// The share of their height that waves lose in each drip period, in thousandths of a percent.
pub type Friction = Int where 500 <= it <= 20_000

pub data Tank { width: Amount, height: Amount }

// At strength 1, a paddle's waves have height 1, and so do a dripper's at one wavelength from it.
// `phase` is how far it runs ahead of the motor, in radians.
pub data Drive { strength: F64 = 1.0, phase: F64 = 0.0 }

pub data Dripper { at: Point, drive: Drive = Drive {} }
pub data Paddle { bar: Segment, drive: Drive = Drive {} }
pub data Shallow { corners: List<Point>, speed: Amount }

pub data Layout {
  title: Text = "Ripple tank",
  tank: Tank,
  frequency: Amount = 10_000,
  speed: Amount = 20_000,  // This is the speed of waves in open water.
  friction: Friction? = none,
  drippers: List<Dripper> = [],
  paddles: List<Paddle> = [],
  barriers: List<Barrier> = [],
  shallows: List<Shallow> = [],
  line: Segment? = none,  // Calm spots are looked for along this line.
  snapshot_times: List<Amount> = [],
  exposure_time: Amount? = none,
}

pub fn Tank.has(self, point: Point) -> Bool { 0 <= point.x <= @width and 0 <= point.y <= @height }

// Returns the point of the tank that's nearest to this one.
pub fn Tank.nearest_to(self, point: Point) -> Point {
  Point { x: point.x.clamp(0, @width), y: point.y.clamp(0, @height) }
}

// Returns true if the upright box around the segment is less than `distance` from the tank.
pub fn Tank.is_within(self, segment: Segment, distance: Amount) -> Bool {
  segment.is_box_within(
    Segment { from: Point { x: 0, y: 0 }, to: Point { x: @width, y: @height } },
    distance,
  )
}

// Where patches overlap, the slowest wins. Beyond the tank's edge, the water is as it is just
// inside.
pub fn Layout.speed_at(self, x: F64, y: F64) -> Amount {
  (width, height) = (F64(@tank.width), F64(@tank.height))
  (near_x, near_y) = if 0 <= x <= width and 0 <= y <= height {
    (x, y)
  } else {
    (max(min(x, width - 1), 1.0), max(min(y, height - 1), 1.0))
  }

  var speed = @speed
  for shallow in @shallows {
    if shallow.speed < speed and is_inside(near_x, near_y, shallow.corners) {
      speed = shallow.speed
    }
  }

  speed
}

pub fn Layout.slowest_speed(self) -> Amount {
  var slowest = @speed
  for shallow in @shallows { slowest = min(slowest, shallow.speed) }
  slowest
}

pub fn Layout.wavelength(self, speed: Amount) -> F64 { F64(speed) * 1000 / F64(@frequency) }

// Returns how far the point is from the nearest dripper or paddle.
pub fn Layout.distance_to_source(self, point: Point) -> F64 {
  var nearest = F64.infinity()
  for dripper in @drippers { nearest = min(nearest, dripper.at.distance_to(point)) }
  for paddle in @paddles { nearest = min(nearest, paddle.bar.distance_to(point)) }
  nearest
}

pub fn Layout.has_soft_barrier(self) -> Bool { @barriers.any(barrier => barrier.is_soft) }

// Returns the solid parts of the soft barriers, or of the ordinary ones.
pub fn Layout.pieces(self, is_soft: Bool) -> List<Segment> {
  @barriers.filter(barrier => barrier.is_soft == is_soft).flat_map(barrier => barrier.pieces())
}

// More than two wavelengths of the line, in all, lie within half a wavelength of the solid parts of
// slanting barriers.
pub fn Layout.has_line_beside_slant(self) -> Bool {
  line = @line else return false
  wavelength = @wavelength(@speed)
  slanting = @barriers.filter(barrier => barrier.wall.is_slanting())
  beside = line.length_near(slanting.flat_map(barrier => barrier.pieces()), wavelength / 2)

  // Rounding mustn't turn exactly two wavelengths into more.
  beside > 2 * wavelength + 1e-6
}

// Returns how many drip periods a wave of this speed takes to go from corner to corner.
pub fn Layout.periods_to_cross(self, speed: Amount) -> F64 {
  F64(@tank.width).hypot(F64(@tank.height)) / @wavelength(speed)
}
