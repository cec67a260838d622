import ./calm { Reading }
import ./geometry { Point, Segment }
import ./layout { Tank }

fn reading(x: Int, energy: F64) -> Reading {
  Reading { distance: F64(x), at: Point { x, y: 0 }, energy }
}

fn survey_with(spots: List<Reading>) -> Survey {
  Survey {
    line: Segment { from: Point { x: 0, y: 0 }, to: Point { x: 9000, y: 0 } },
    stretches: [[reading(0, 2), reading(3000, 0), reading(6000, 1)], [reading(9000, 0)]],
    spots,
    peak_energy: 2,
    is_still: false,
  }
}

fn text_of(parts: [Html]) -> Text { parts.map(part => part.text()).join("") }

test "the graph has a curve for each stretch, and marks each calm spot" {
  drawn = text_of(below(survey_with([reading(3000, 0)]), 0))
  expect drawn.contains("1 calm spot along the line from 0,0 to 9,0")
  expect drawn.contains(`<polyline points="64,50 364,200 664,125"`)
    and drawn.count("<polyline") == 2
  expect drawn.contains(`<circle cx="364" cy="186"`)
}

test "spots on the map are numbered, unless they're crowded" {
  view = drawing.view_of(Tank { width: 9000, height: 1000 })
  roomy = text_of(on_map(survey_with([reading(3000, 0), reading(3200, 0)]), view))
  expect roomy.contains(`<circle cx="384" cy="196"`) and roomy.contains(">2</text>")
  crowded = text_of(on_map(survey_with([reading(3000, 0), reading(3100, 0)]), view))
  expect crowded.count("<circle") == 2 and not crowded.contains("<text")
}

test "still water has no graph" {
  drawn = text_of(below(Survey { ..survey_with([]), peak_energy: 0, is_still: true }, 0))
  expect drawn.contains("The water is still") and not drawn.contains("<polyline")
}
