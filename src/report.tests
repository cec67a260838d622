import ./calm { Reading }
import ./geometry { Segment }
import ./helpers { outcome_of, pond }
import ./layout_file

test "the verdict gives the drift as a percentage, and never understates it" {
  outcome = outcome_of(pond, each(8, 12, 16))
  percent =
    verdict(outcome).cut_last(' ').1?.trim_suffix("%").to_float() else panic("it ends in one")
  expect 100 * outcome.drift <= percent < 100 * outcome.drift + 0.1
}

test "each spot's row has its distance along the line, its place, its energy and the label" {
  survey = Survey {
    line: Segment { from: Point { x: 1000, y: 6000 }, to: Point { x: 4000, y: 2000 } },
    stretches: [],
    spots: [
      Reading { distance: 1000, at: Point { x: 1600, y: 5200 }, energy: 0.5 },
      Reading { distance: 3500, at: Point { x: 3100, y: 3200 }, energy: 0.02 },
    ],
    peak_energy: 4,
    is_still: false,
  }

  expect spots_csv(outcome_of(pond, 1), survey) == """
    spot,along_cm,x_cm,y_cm,energy_percent,pattern
    1,1.00,1.60,5.20,12.5,NOT SETTLED
    2,3.50,3.10,3.20,0.5,NOT SETTLED

    """
}

// What's across the gap from a barrier's end.
type Facing = end | side | corner | slit_edge

type Gap = Int where 103 <= it <= 700
type Turn = Int where -45 <= it <= 45
type Nudge = Int where 0 <= it < 200

// Two barriers fence off the right of the tank, but for a gap near its middle. The line is behind.
fn fence_with_gap(facing: Facing, gap: Gap, turn: Turn, nudge: [Nudge; 2]) -> Text {
  // Each point is so far across the gap from the first barrier's end, and so far to the right.
  (sin, cos) = (F64(turn).to_radians().sin(), F64(turn).to_radians().cos())
  (x, y, far) = (4 + F64(nudge[0]) / 1000, 4 + F64(nudge[1]) / 1000, F64(gap) / 1000)
  offsets = [
    (0.0, 0.0),
    (far, 0.0),
    (far, -2.0),
    (far, 2.0),
    (far + 1, -1.0),
    (far + 1, 1.0),
    (far, -0.5),
  ]

  [end, facing_it, left, right, up_left, up_right, slit] = offsets.map(
    ((across, aside)) => "{x + across * sin + aside * cos},{y + across * cos - aside * sin}"
  ) else panic("there's a point for each offset")

  other = match facing {
    :end => "barrier {facing_it} 4,8"
    :side => "barrier {left} {right} 6,8"
    :corner => "barrier {up_left} {facing_it} {up_right} 6,8"
    :slit_edge => "barrier {left} {right} 6,8\nslit {slit} width 1"
  }

  "tank 8 by 8\ndripper 2,1\nbarrier 4,0 {end}\n{other}\nline 5,1 7,2"
}

test "a gap of over 0.1 cm either lets waves through, or the report has the caution" (
  facing: Facing,
  gap: Gap,
  turn: Turn,
  nudge: [Nudge; 2],
) {
  set_time_limit(120s)

  text = fence_with_gap(facing, gap, turn, nudge)
  (layout, outcome) = (layout_file.parse(text), outcome_of(text, 8, each(10, 20)))
  survey = calm.survey(layout.line else panic("it has a line"), layout, outcome)
  expect not survey.is_still or summary(layout, outcome, survey).contains("\nCaution ")
}
