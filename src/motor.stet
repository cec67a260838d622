// The motor that works the drippers and paddles, and the cells that they push on.
import math { pi, tau }
import ./barrier { is_blocked }
import ./geometry { Point, Segment, to_cm }
import ./grid { Cell, Share }
import ./layout { Drive, Layout, Tank }
import ./mesh { Mesh }

// The motor's stroke grows smoothly for this many periods. A sudden start would send out waves of
// other lengths, which are slow to die away.
pub const warm_up_periods = 6

// A paddle is a row of points, this many to a cell.
const points_per_cell = 4

// A swing that's `sine * sin(angle) + cosine * cos(angle)` as the motor turns.
pub data Swing { sine: F64 = 0.0, cosine: F64 = 0.0 }

// The height of water that has been added to a cell goes up and down by `swing`.
pub data Push { cell: Cell, swing: Swing }

// What all the sources add to one cell. `gross` is how big the swing would be if none canceled.
data Load { swing: Swing = Swing {}, gross: F64 = 0.0 }

// Sources that cancel leave a rounding error, which the pictures would scale up to look like waves.
fn Load.net(self) -> Swing {
  if @swing.sine.hypot(@swing.cosine) < 1e-13 * @gross { Swing {} } else { @swing }
}

// A dripper or a paddle that's on a barrier, and so has no water to move.
pub type Stranded = dripper(Point) | paddle(Point)

Stranded is Shown {
  fn text(self) -> Text {
    match self {
      :dripper(at) => "the dripper at {to_cm(at.x)},{to_cm(at.y)} is on a barrier"
      :paddle(from) => "the paddle from {to_cm(from.x)},{to_cm(from.y)} lies along a barrier"
    }
  }
}

// Returns where the motor is after this many steps.
pub fn position(steps: Int, steps_per_period: Int) -> Swing {
  warmth = min(F64(steps) / F64(warm_up_periods * steps_per_period), 1.0)
  stroke = (1 - (pi * warmth).cos()) / 2
  angle = tau * F64(steps % steps_per_period) / F64(steps_per_period)
  Swing { sine: stroke * angle.sin(), cosine: stroke * angle.cos() }
}

// Returns the height that this push adds as the motor moves on. Working from positions, and not
// from speeds, means that all that's added is taken back, so an enclosure never fills up.
pub fn Push.rise(self, from: Swing, to: Swing) -> F32 {
  F32(@swing.sine * (to.sine - from.sine) + @swing.cosine * (to.cosine - from.cosine))
}

// Waves of height 1 take a volume of λ²/π from a dripper, or λ/π for each length of a paddle.
pub fn pushes(layout: Layout, mesh: Mesh) -> List<Push> {
  proved require mesh.grid.fits(layout.tank)

  // Nothing pushes on water through a barrier.
  claim if succeeds {
    every push in result { is_driven(push.cell, layout, mesh) }
  }

  cell = F64(mesh.grid.cell)
  var loads = Map<Cell, Load>()
  for dripper in layout.drippers {
    shares = mesh.shares(dripper.at)
    if shares.is_empty() { fail Stranded.dripper(dripper.at) }
    wavelength = layout.wavelength(layout.speed_at(F64(dripper.at.x), F64(dripper.at.y))) / cell
    spread(edit loads, shares, wavelength * wavelength / pi, dripper.drive)
  }

  for paddle in layout.paddles {
    invariant every pushed, _ in loads { is_driven(pushed, layout, mesh) }

    bar = left_to_right(through_border(paddle.bar, layout.tank, mesh))
    length = bar.length() / cell
    count = (length * points_per_cell).ceil().to_int(0, 1_000_000_000)
      else panic("a paddle fits on the grid")
    var is_stranded = true
    for index in 0..count {
      fraction = (F64(index) + 0.5) / F64(count)
      proof is_fraction(index, count)

      // A point that's this close to a barrier is on it. Rounding could put it on the wrong side.
      if bar.rounding_at(fraction).any(path => is_blocked(path, mesh.barriers)) { continue }
      point = bar.at(fraction)
      shares = mesh.shares(point)
      if not shares.is_empty() { is_stranded = false }
      (x, y) = bar.unrounded_at(fraction)
      wavelength = layout.wavelength(layout.speed_at(x, y)) / cell
      spread(edit loads, shares, wavelength / pi * length / F64(count), paddle.drive)
    }

    if is_stranded { fail Stranded.paddle(paddle.bar.from) }
  }

  loads.map((pushed, load) => Push { cell: pushed, swing: load.net() })
}

pub spec fn is_driven(cell: Cell, layout: Layout, mesh: Mesh) -> Bool {
  any point: Point { is_source(point, layout) and mesh.is_in_sight(cell, point) }
}

pub spec fn is_source(point: Point, layout: Layout) -> Bool {
  (any dripper in layout.drippers { dripper.at == point })
    or any paddle in layout.paddles { is_swept(point, paddle.bar, layout.tank) }
}

// The point is in the upright box around a paddle, which for a square one is just the paddle. That
// carries on beyond an edge that it meets.
spec fn is_swept(point: Point, bar: Segment, tank: Tank) -> Bool {
  is_spanned(point.x, bar.from.x, bar.to.x, tank.width, bar.from.y == bar.to.y)
    and is_spanned(point.y, bar.from.y, bar.to.y, tank.height, bar.from.x == bar.to.x)
}

spec fn is_spanned(at: Int, from: Int, to: Int, edge: Int, is_square: Bool) -> Bool {
  (min(from, to) <= at or (is_square and (from == 0 or to == 0)))
    and (at <= max(from, to) or (is_square and (from == edge or to == edge)))
}

fn spread(edit loads: Map<Cell, Load>, shares: [Share], volume: F64, drive: Drive) {
  claim every pushed, _ in loads {
    (old loads).has(pushed) or any share in shares { share.cell == pushed }
  }

  for share in shares {
    edit load = loads.get_or_insert(share.cell, Load {})
    height = share.weight * volume * drive.strength
    load.swing.sine += height * drive.phase.cos()
    load.swing.cosine += height * drive.phase.sin()
    load.gross += height
  }
}

// A paddle that meets the tank's edge squarely carries on through the border, so that its waves
// stay straight and don't curl round its ends.
fn through_border(bar: Segment, tank: Tank, mesh: Mesh) -> Segment {
  proved require mesh.grid.fits(tank)

  claim every point: Point {
    if result.box_has(point) { is_swept(point, bar, tank) }
  }

  low = mesh.grid.center(0, 0)
  high = mesh.grid.center(mesh.grid.columns - 1, mesh.grid.rows - 1)
  ends = [bar.from, bar.to].map(end => {
    if bar.from.x == bar.to.x {
      Point {
        ..end,
        y: if end.y == 0 { low.y } else if end.y == tank.height { high.y } else { end.y },
      }
    } else if bar.from.y == bar.to.y {
      Point {
        ..end,
        x: if end.x == 0 { low.x } else if end.x == tank.width { high.x } else { end.x },
      }
    } else {
      end
    }
  })

  Segment { from: ends[0], to: ends[1] }
}

// A paddle's points then round the same way, whichever end was written first.
fn left_to_right(bar: Segment) -> Segment {
  if (bar.from.x, bar.from.y) <= (bar.to.x, bar.to.y) { return bar }
  Segment { from: bar.to, to: bar.from }
}

proof fn is_fraction(index: Int, count: Int) {
  require 0 <= index < count <= 1_000_000_000

  claim 0 <= (F64(index) + 0.5) / F64(count) <= 1
}
