// What the tests of several modules share. A `text` is a whole layout file.
import ./experiment { Outcome }
import ./exposure { Periods }
import ./geometry { Point, Segment }
import ./grid { Detail }
import ./layout { Layout }
import ./layout_file
import ./mesh { Mesh }
import ./setup { Setup }
import ./water { Water }

// A period here is 0.1 s and 32 steps.
pub const pond = "tank 6 by 6\ndripper 3,3"

pub fn segment(x1: Int, y1: Int, x2: Int, y2: Int) -> Segment {
  Segment { from: Point { x: x1, y: y1 }, to: Point { x: x2, y: y2 } }
}

// Unless a layout says otherwise, its waves are 2 cm long, so at detail 20 its cells are 1 mm wide.
pub fn mesh_of(layout: Layout, detail: Detail = 20) -> Mesh {
  mesh.build(layout, grid.fit(layout, detail))
}

pub fn mesh_for(text: Str, detail: Detail = 20) -> Mesh { mesh_of(layout_file.parse(text), detail) }

pub fn setup_of(text: Str, max_periods: Periods? = none, detail: Detail? = none) -> Setup {
  Setup.new(layout_file.parse(text), detail, max_periods)
}

pub fn water_after(periods: Int, text: Str, detail: Detail = 20) -> Water {
  var ripples = setup_of(text, detail: detail).still_water
  for _ in 0..periods * ripples.mesh.time_step.steps_per_period() { ripples.step() }
  ripples
}

pub fn outcome_of(text: Str, max_periods: Periods? = none, detail: Detail? = none) -> Outcome {
  setup_of(text, max_periods, detail).run()
}
