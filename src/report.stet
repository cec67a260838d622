// Puts an experiment's results in words and figures.
import ./calm { Survey }
import ./experiment { Outcome, tolerance }
import ./geometry { Point, to_cm, units_per_cm }
import ./layout { Friction, Layout, from_thousandths }
import ./mesh { Mesh }
import ./schedule { Schedule }
import ./gap
import ./grid

// Everything that shows a pattern carries this label.
pub fn label(is_settled: Bool) -> Str {
  claim is_settled or result == "NOT SETTLED"

  if is_settled { "Settled" } else { "NOT SETTLED" }
}

pub fn number(value: F64, places: Int) -> Text { value.round_to(places).without_exponent() }

pub fn position(point: Point) -> Text { "{to_cm(point.x)},{to_cm(point.y)}" }

fn periods(count: Int) -> Text { count.with_noun("drip period", "drip periods") }

pub fn seconds_at(step: Int, outcome: Outcome) -> Text {
  "{number(outcome.mesh.time_step.seconds(step), 4)} s"
}

pub fn waves(layout: Layout) -> Text {
  wavelength = number(layout.wavelength(layout.speed) / units_per_cm, 3)
  "{from_thousandths(layout.frequency)} Hz, {wavelength} cm long in open water"
}

pub fn loss(friction: Friction) -> Text {
  "waves lose {from_thousandths(friction)}% of their height each period"
}

pub fn averaged_time(outcome: Outcome) -> Text {
  from = seconds_at(outcome.exposure.first_step, outcome)
  "{periods(outcome.exposure.periods)}, from {from} to {seconds_at(outcome.last_snapshot.step, outcome)}"
}

// A run that may need more than this many updates of a cell can take a minute or more.
const long_run_updates = 5e10

// A slip of the decimal point can turn seconds into hours, so a long run says so before it starts.
pub fn long_run_warning(mesh: Mesh, plan: Schedule) -> Text? {
  cells = mesh.grid.columns * mesh.grid.rows
  steps = (plan.max_periods + (plan.timed_periods else 0)) * mesh.time_step.steps_per_period()
  if F64(cells) * F64(steps) < long_run_updates { return none }
  "this may take a while: up to {steps.with_commas()} steps of {cells.with_commas()} cells"
}

// This tells how the wait ended, unless a timed exposure then showed that its label was wrong.
fn verdict(outcome: Outcome) -> Text {
  (last_step, drift) = if outcome.is_settled() == outcome.wait.is_settled() {
    (outcome.wait.last_step, outcome.wait.drift)
  } else {
    (outcome.last_snapshot.step, outcome.drift)
  }

  change = "{((1000 * drift).ceil() / 10).to_fixed(1)}%"
  if outcome.is_settled() { return "each period repeated the pattern to within {change}" }
  run = periods(last_step / outcome.mesh.time_step.steps_per_period())
  if drift <= tolerance { return "a run of {run} is too short to tell" }
  "after {run}, parts of the pattern still changed by {change}"
}

// This is a whole line, or nothing.
fn friction_line(layout: Layout) -> Text {
  friction = layout.friction else return ""
  "Friction   {loss(friction)}\n"
}

// This is a whole line, or nothing.
fn caution(layout: Layout, mesh: Mesh) -> Text {
  end = gap.first_narrow(layout.barriers, mesh.grid.cell) else return ""
  "Caution    the gap at {position(end)} is too narrow for these cells, and may act as closed\n"
}

pub fn summary(layout: Layout, outcome: Outcome, survey: Survey?) -> Text {
  // The label comes straight after the title.
  claim result.starts_with("{layout.title}\n{label(outcome.is_settled())}: ")

  mesh = outcome.mesh
  (columns, rows) = (mesh.grid.columns - 2 * grid.border, mesh.grid.rows - 2 * grid.border)
  facts = """
    {layout.title}
    {label(outcome.is_settled())}: {verdict(outcome)}

    Waves      {waves(layout)}
    {friction_line(layout)}Grid       {columns} by {rows} cells of {to_cm(mesh.grid.cell)} cm
    Time step  1/{mesh.time_step.steps_per_period()} of a period, for the fastest water's {from_thousandths(mesh.fastest)} cm/s
    Average    {averaged_time(outcome)}
    {caution(layout, mesh)}
    """

  if survey is some(found) { "{facts}\n{spot_list(found)}" } else { facts }
}

pub fn spot_count(survey: Survey) -> Text {
  line = "the line from {position(survey.line.from)} to {position(survey.line.to)}"
  if survey.is_still { return "The water is still all along {line}" }
  if survey.spots.is_empty() { return "No calm spots along {line}" }
  "{survey.spots.size.with_noun("calm spot", "calm spots")} along {line}"
}

fn spot_list(survey: Survey) -> Text {
  var text = "{spot_count(survey)}\n"
  if survey.spots.is_empty() { return text }
  text.add("  spot  along (cm)    x (cm)    y (cm)  energy (% of the line's highest)\n")
  for cells in spot_rows(survey) {
    for column, width in [6, 12, 10, 10, 8] { text.add(cells[column].pad_start(width)) }
    text.add("\n")
  }

  text
}

fn spot_rows(survey: Survey) -> List<List<Text>> {
  claim result.size == survey.spots.size

  var rows = List<List<Text>>()
  for index, spot in survey.spots {
    rows.push([
      "{index + 1}",
      (spot.distance / units_per_cm).to_fixed(2),
      to_cm(spot.at.x).to_fixed(2),
      to_cm(spot.at.y).to_fixed(2),
      (100 * spot.energy / survey.peak_energy).to_fixed(1),
    ])
  }

  rows
}

pub fn spots_csv(outcome: Outcome, survey: Survey?) -> Text {
  // If it lists any calm spots, it has the label.
  claim if survey is some(found) and not found.spots.is_empty() {
    result.ends_with(",{label(outcome.is_settled())}\n")
  }

  var text = "spot,along_cm,x_cm,y_cm,energy_percent,pattern\n"
  if survey is some(found) {
    for cells in spot_rows(found) {
      text.add("{cells.join(",")},{label(outcome.is_settled())}\n")
    }
  }

  text
}
