// Measures waves, for the tests that compare them with theory. Lengths are in centimeters.
import math { tau }
import ./geometry
import ./grid { Detail }
import ./helpers { water_after }
import ./mesh { Field, Mesh }
import ./water { Water }

fn blended_height(heights: Field, links: Mesh, x: F64, y: F64) -> F64 {
  var height = 0.0
  for share in links.shares(geometry.nearest_point(x * 1000, y * 1000)) {
    height += share.weight * F64(heights[share.cell.row][share.cell.column])
  }

  height
}

pub fn height_at(ripples: Water, x: F64, y: F64) -> F64 {
  blended_height(ripples.heights, ripples.mesh, x, y)
}

// The heights at two moments a quarter of a period apart give a steady wave's height and phase.
pub data Steady { mesh: Mesh, now: Field, later: Field }

pub fn steady(periods: Int, text: Str, detail: Detail = 20) -> Steady {
  var ripples = water_after(periods, text, detail)
  now = ripples.heights
  for _ in 0..ripples.mesh.time_step.steps_per_quarter { ripples.step() }
  Steady { mesh: ripples.mesh, now, later: ripples.heights }
}

fn Steady.heights_at(self, x: F64, y: F64) -> (F64, F64) {
  (blended_height(@now, @mesh, x, y), blended_height(@later, @mesh, x, y))
}

pub fn Steady.amplitude(self, x: F64, y: F64) -> F64 {
  (now, later) = @heights_at(x, y)
  now.hypot(later)
}

// Returns how far the wave here is behind the motor, from 0 to 1 period.
pub fn Steady.lag(self, x: F64, y: F64) -> F64 {
  (now, later) = @heights_at(x, y)
  (later.atan2(now) / tau).floor_mod(1)
}

// `angle` is in degrees from east towards north.
pub data Straight { angle: F64, wavelength: F64, height: F64 }

// Measures straight waves over a square 4 cm wide, which evens out the rings that spread from the
// ends of a barrier or a shallow. They travel the way that their lag grows.
pub fn Steady.straight_around(self, x: F64, y: F64) -> Straight {
  var east = 0.0, north = 0.0, height = 0.0
  for i in -8..8 {
    for j in -8..8 {
      (near_x, near_y) = (x + F64(i) / 4, y + F64(j) / 4)
      lag = @lag(near_x, near_y)
      east += (@lag(near_x + 0.25, near_y) - lag + 0.5).floor_mod(1) - 0.5
      north += (@lag(near_x, near_y + 0.25) - lag + 0.5).floor_mod(1) - 0.5
      height += @amplitude(near_x, near_y)
    }
  }

  Straight {
    angle: north.atan2(east).to_degrees(),
    wavelength: 256 * 0.25 / east.hypot(north),
    height: height / 256,
  }
}

// Returns the share that comes back, going by the ripples in the waves' height along `y`.
pub fn Steady.echo_between(self, from: F64, to: F64, y: F64) -> F64 {
  cell = geometry.to_cm(@mesh.grid.cell)
  count = ((to - from) / cell).round().to_int() else panic("a length is finite")
  heights = List.filled_by(count, i => @amplitude(from + (F64(i) + 0.5) * cell, y))
  (some(low), some(high)) = (heights.min(), heights.max()) else panic("there are heights")
  (high - low) / (high + low)
}

// Leaves just the waves that `other` doesn't have. The two have to be on the same grid.
pub fn Steady.without(self, other: Steady) -> Steady {
  var rest = copy self
  for row in 0..@mesh.grid.rows {
    for column in 0..@mesh.grid.columns {
      rest.now[row][column] -= other.now[row][column]
      rest.later[row][column] -= other.later[row][column]
    }
  }

  rest
}
