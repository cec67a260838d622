// Draws the tank from above, in SVG: its water, what's in it and a ruler on two sides.
import codec
import markup
import ./geometry { Point, Segment, to_cm }
import ./grid { Grid, border }
import ./layout { Layout, Tank }
import ./report { number }

// The tank is fitted into a box of this size on the page.
pub const left = 64.0
pub const top = 96.0
pub const max_width = 900.0
const max_height = 640.0

// Where the tank is on the page. `zoom` is in pixels for each unit of length.
pub data View { tank: Tank, zoom: F64 }

pub fn view_of(tank: Tank) -> View {
  View { tank, zoom: min(max_width / F64(tank.width), max_height / F64(tank.height)) }
}

pub fn View.width(self) -> F64 { F64(@tank.width) * @zoom }
pub fn View.height(self) -> F64 { F64(@tank.height) * @zoom }
pub fn View.bottom(self) -> F64 { top + @height() }
pub fn View.x(self, x: Int) -> F64 { left + (max_width - @width()) / 2 + F64(x) * @zoom }
pub fn View.y(self, y: Int) -> F64 { @bottom() - F64(y) * @zoom }

pub fn px(value: F64) -> Text { number(value, 2) }

fn View.points(self, points: [Point]) -> Text {
  points.map(point => "{px(@x(point.x))},{px(@y(point.y))}").join(" ")
}

pub fn View.path(self, segments: [Segment]) -> Text {
  segments.map(segment => "M{@points([segment.from, segment.to])}").join(" ")
}

pub fn picture_url(png: [u8]) -> Url {
  Url.picture("data:image/png;base64,{codec.base64(png)}") else panic("it's a PNG in base64")
}

// The cells overhang the tank by a little, which the inner <svg> crops.
pub fn View.water(self, png: [u8], grid: Grid) -> Html {
  width = F64((grid.columns - 2 * border) * grid.cell) * @zoom
  height = F64((grid.rows - 2 * border) * grid.cell) * @zoom
  """
    <svg x="{px(@x(0))}" y="{px(top)}" width="{px(@width())}" height="{px(@height())}">
    <image x="{px((@width() - width) / 2)}" y="{px((@height() - height) / 2)}" width="{px(width)}"
      height="{px(height)}" preserveAspectRatio="none" href="{picture_url(png)}"/>
    </svg>

    """
}

// Each thing has a dark outline, so that it shows on both crests and troughs.
pub fn View.apparatus(self, layout: Layout) -> List<Html> {
  var parts = List<Html>()
  for shallow in layout.shallows { parts.push(dashed("M{@points(shallow.corners)}Z", "#fff")) }

  parts.push(outlined(@path(layout.paddles.map(paddle => paddle.bar)), "#4ade80"))
  parts.push(ordinary_wall(@path(layout.pieces(is_soft: false))))

  // Soft barriers go on top, since a stretch that's both is soft.
  if layout.has_soft_barrier() { parts.push(soft_wall(@path(layout.pieces(is_soft: true)))) }
  for dripper in layout.drippers {
    parts.push("""
      <circle cx="{px(@x(dripper.at.x))}" cy="{px(@y(dripper.at.y))}" r="5" fill="#4ade80"
        stroke="#111" stroke-width="1.5"/>

      """)
  }

  parts
}

pub fn ordinary_wall(path: Str) -> Html { outlined(path, "#f4f1e8") }

// It's wider and has stripes across it, so it can be told apart without color.
pub fn soft_wall(path: Str) -> Html {
  """
    <path d="{path}" fill="none" stroke="#111" stroke-width="11"/>
    <path d="{path}" fill="none" stroke="#fff" stroke-width="8" stroke-dasharray="3 3"/>

    """
}

fn outlined(path: Str, color: Str) -> Html {
  """
    <path d="{path}" fill="none" stroke="#111" stroke-width="7"/>
    <path d="{path}" fill="none" stroke="{color}" stroke-width="4"/>

    """
}

pub fn dashed(path: Str, color: Str) -> Html {
  """
    <path d="{path}" fill="none" stroke="#111" stroke-opacity="0.6" stroke-width="2.5"/>
    <path d="{path}" fill="none" stroke="{color}" stroke-width="1.5" stroke-dasharray="7 5"/>

    """
}

// Returns round distances from 0 to `length`, which are at least 45 pixels apart at this zoom.
pub fn ruler_marks(length: Int, zoom: F64) -> List<Int> {
  var decade = 1
  loop {
    for factor in [1, 2, 5] {
      gap = factor * decade
      if F64(gap) * zoom >= 45 {
        return List.filled_by(length / gap + 1, index => index * gap)
      }
    }

    decade *= 10
  }
}

pub fn mark_below(x: F64, y: F64, label: Str) -> Html {
  """
    <path d="M{px(x)},{px(y)} v5" stroke="#444"/>
    <text x="{px(x)}" y="{px(y + 19)}" text-anchor="middle">{label}</text>

    """
}

pub fn mark_beside(x: F64, y: F64, label: Str) -> Html {
  """
    <path d="M{px(x)},{px(y)} h-5" stroke="#444"/>
    <text x="{px(x - 8)}" y="{px(y + 4)}" text-anchor="end">{label}</text>

    """
}

pub fn View.rulers(self) -> List<Html> {
  ruler_marks(@tank.width, @zoom).map(x => mark_below(@x(x), @bottom(), ruler_label(x)))
    + ruler_marks(@tank.height, @zoom).map(y => mark_beside(@x(0), @y(y), ruler_label(y)))
}

pub fn ruler_label(length: Int) -> Text {
  if length == 0 { "0 cm" } else { "{to_cm(length)}" }
}
