// Draws the teacher's line on the map, and a graph of the energy along it. Calm spots are numbered
// as in the report.
import markup
import ./calm { Survey }
import ./drawing { View, left, mark_below, mark_beside, max_width, px, ruler_label, ruler_marks }
import ./report

// The graph takes this much room, with its heading and its ruler.
pub const room = 240.0

const plot_height = 150.0

// Numbers are left off spots that are closer together than this many pixels.
const label_gap = 20.0

pub fn on_map(survey: Survey, view: View) -> List<Html> {
  parts: List<Html> = [drawing.dashed(view.path([survey.line]), "#5eead4")]
  places = survey.spots.map(spot => (view.x(spot.at.x), view.y(spot.at.y)))
  parts + spot_marks(places)
}

// Draws the graph with its heading at `top`.
pub fn below(survey: Survey, top: F64) -> List<Html> {
  var parts: List<Html> = [
    """
      <text x="{px(left)}" y="{px(top + 16)}" font-size="16" font-weight="bold">{report.spot_count(survey)}</text>

      """,
  ]

  if survey.is_still { return parts }
  base = top + 50 + plot_height
  zoom = max_width / survey.line.length()
  parts.push("""
    <text x="{px(left)}" y="{px(top + 36)}">Energy against distance along the line, as a share of the line's highest</text>
    <path d="M{px(left)},{px(base - plot_height)} V{px(base)} h{px(max_width)}" fill="none" stroke="#444"/>

    """)

  for stretch in survey.stretches {
    xs = stretch.map(reading => px(left + reading.distance * zoom))
    points = List
      .filled_by(
        stretch.size,
        i => "{xs[i]},{px(base - plot_height * stretch[i].energy / survey.peak_energy)}",
      )
      .join(" ")
    parts.push("""
      <polygon points="{xs[0]},{px(base)} {points} {xs[xs.size - 1]},{px(base)}" fill="#fbb13c" fill-opacity="0.35"/>
      <polyline points="{points}" fill="none" stroke="#932b6e" stroke-width="2"/>

      """)
  }

  length = survey.line.length().floor().to_int() else panic("a length is finite")
  for distance in ruler_marks(length, zoom) {
    parts.push(mark_below(left + F64(distance) * zoom, base, ruler_label(distance)))
  }

  for percent in [0, 50, 100] {
    parts.push(mark_beside(left, base - plot_height * F64(percent) / 100, "{percent}%"))
  }

  // Each mark floats just above its dip, clear of the ruler.
  parts + spot_marks(
    survey.spots.map(
      spot => (
        left + spot.distance * zoom,
        base - 14 - plot_height * spot.energy / survey.peak_energy,
      )
    )
  )
}

fn is_crowded(places: [(F64, F64)]) -> Bool {
  for i in 1..places.size {
    if (places[i].0 - places[i - 1].0).hypot(places[i].1 - places[i - 1].1) < label_gap {
      return true
    }
  }

  false
}

fn spot_marks(places: [(F64, F64)]) -> List<Html> {
  has_numbers = not is_crowded(places)
  var marks = List<Html>()
  for index, (x, y) in places {
    marks.push("""
      <circle cx="{px(x)}" cy="{px(y)}" r="{if has_numbers { 9 } else { 3 }}" fill="#5eead4" stroke="#111"/>

      """)

    if has_numbers {
      marks.push("""
        <text x="{px(x)}" y="{px(y + 4)}" text-anchor="middle" font-size="11" font-weight="bold">{index + 1}</text>

        """)
    }
  }

  marks
}
