import ./experiment { Outcome }
import ./exposure { Periods }
import ./grid { Detail }
import ./layout_file
import ./mesh
import ./motor
import ./water

pub fn outcome_of(text: Str, max_periods: Periods? = none, detail: Detail = 20) -> Outcome {
  layout = layout_file.parse(text)
  links = mesh.build(layout, grid.fit(layout, detail))
  plan = experiment.schedule(layout, links, max_periods)
  experiment.run(layout, water.at_rest(links, motor.pushes(layout, links)), plan)
}
