// The finished pictures, each with its title, its label and a key to its colors.
import markup
import ./calm { Survey }
import ./drawing { View, left, mark_below, max_width, px, view_of }
import ./experiment { Outcome, Snapshot }
import ./layout { Layout }
import ./line_graph
import ./png { Color }
import ./report { number }
import ./tones { Scale }

const key_width = 420.0
const key_left = left + (max_width - key_width) / 2

// The key to the colors takes this much room below the tank, and each note under it takes more.
const key_room = 104.0
const note_room = 26.0

spec fn is_labeled(picture: Str, is_settled: Bool) -> Bool {
  any page(_, _, shown, _, _) returned text { text == picture and shown == is_settled }
}

pub fn snapshot(layout: Layout, outcome: Outcome, shot: Snapshot, scale: Scale) -> Text {
  claim is_labeled(result, outcome.was_settled_at(shot.step))

  view = view_of(layout.tank)
  water = tones.snapshot_png(shot.heights, outcome.mesh.grid, scale)
  labels = [-1.0, -0.5, 0.0, 0.5, 1.0].map(level => two_figures(scale.height_at(level)))
  (noted, height) = notes(view, layout)
  page(
    layout,
    "Snapshot at {report.seconds_at(shot.step, outcome)}",
    outcome.was_settled_at(shot.step),
    height,
    tank(view, water, layout, outcome)
      + key(view, "Height of the water", tones.water_colors, labels)
      + noted,
  )
}

pub fn energy_map(layout: Layout, outcome: Outcome, survey: Survey?, scale: Scale) -> Text {
  claim is_labeled(result, outcome.is_settled())

  view = view_of(layout.tank)
  labels = [0.0, 0.25, 0.5, 0.75, 1.0].map(level => two_figures(scale.height_at(level).powi(2)))
  energies = tones.energy_png(outcome.exposure, outcome.mesh.grid, scale)
  var parts = tank(view, energies, layout, outcome)
  parts.append(key(view, "Average wave energy", tones.energy_colors, labels))
  (noted, bottom) = notes(view, layout)
  parts.append(noted)
  var height = bottom
  if survey is some(found) {
    parts.append(line_graph.on_map(found, view))
    parts.append(line_graph.below(found, height))
    height += line_graph.room
  }

  page(
    layout,
    "Long exposure of {report.averaged_time(outcome)}",
    outcome.is_settled(),
    height,
    parts,
  )
}

fn tank(view: View, water: [u8], layout: Layout, outcome: Outcome) -> List<Html> {
  var parts: List<Html> = [view.water(water, outcome.mesh.grid)]
  parts.append(view.apparatus(layout))
  parts.append(view.rulers())
  parts
}

// The labels are spread evenly along a bar of all the colors.
fn key(view: View, title: Str, colors: [Color], labels: [Text]) -> List<Html> {
  (x, y) = (key_left, view.bottom() + 50)
  bar = drawing.picture_url(png.encode([List.filled_by(256, tone => u8(tone))], colors))
  var parts: List<Html> = [
    """
      <text x="{px(x - 14)}" y="{px(y + 12)}" text-anchor="end">{title}</text>
      <image x="{px(x)}" y="{px(y)}" width="{px(key_width)}" height="14" preserveAspectRatio="none"
        href="{bar}"/>

      """,
  ]

  for index, label in labels {
    parts.push(mark_below(x + key_width * F64(index) / F64(labels.size - 1), y + 14, label))
  }

  parts
}

// Says why waves fade, if they do. Also returns how far down the page the key and these notes
// reach.
fn notes(view: View, layout: Layout) -> (List<Html>, F64) {
  var parts = List<Html>(), y = view.bottom() + key_room
  if layout.friction is some(friction) {
    parts.push("""
      <text x="{px(key_left - 14)}" y="{px(y + 6)}" text-anchor="end">Friction</text>
      <text x="{px(key_left)}" y="{px(y + 6)}">{report.loss(friction)}</text>

      """)

    y += note_room
  }

  if layout.has_soft_barrier() {
    (soft, ordinary) = (key_left, key_left + 260)
    parts.push("""
      <text x="{px(key_left - 14)}" y="{px(y + 6)}" text-anchor="end">Barriers</text>
      {drawing.soft_wall("M{px(soft)},{px(y + 2)} h39")}
      <text x="{px(soft + 47)}" y="{px(y + 6)}">soft, which soaks up waves</text>
      {drawing.ordinary_wall("M{px(ordinary)},{px(y + 2)} h39")}
      <text x="{px(ordinary + 47)}" y="{px(y + 6)}">ordinary, which reflects them</text>

      """)

    y += note_room
  }

  (parts, y)
}

fn two_figures(value: F64) -> Text {
  if value == 0 { return "0" }
  number(value, (1 - value.abs().log10().floor()).to_int_clamped(0, 15))
}

// Every picture goes through here, so none is without its label.
fn page(layout: Layout, caption: Str, is_settled: Bool, height: F64, parts: [Html]) -> Text {
  // A proof can't see into Html, so it's left to tests to find the label in the text.
  claim report.label called
  claim before report.label(shown) { shown == is_settled }
  tested claim result.contains(">{report.label(is_settled)}</text>")

  (width, right) = (px(2 * left + max_width), left + max_width)
  color = if is_settled { "#166534" } else { "#b91c1c" }

  // A long title is set smaller, to keep it clear of the label.
  title_size = min(24.0, 1300 / F64(layout.title.char_count() + 1))
  svg: Html = """
    <svg xmlns="http://www.w3.org/2000/svg" width="{width}" height="{px(height)}"
      viewBox="0 0 {width} {px(height)}" font-family="sans-serif" font-size="13" fill="#222">
    <title>{layout.title}</title>
    <rect width="100%" height="100%" fill="#fff"/>
    <text x="{px(left)}" y="44" font-size="{px(title_size)}" font-weight="bold">{layout.title}</text>
    <text x="{px(left)}" y="72" font-size="14">{caption}. Waves of {report.waves(layout)}.</text>
    <rect x="{px(right - 130)}" y="22" width="130" height="28" rx="5" fill="{color}"/>
    <text x="{px(right - 65)}" y="41" text-anchor="middle" font-size="14" font-weight="bold"
      fill="#fff">{report.label(is_settled)}</text>
    {parts}</svg>

    """

  svg.xml()
}
