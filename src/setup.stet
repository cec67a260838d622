// A layout that's been made ready to run.
import ./experiment { Outcome }
import ./exposure { Periods }
import ./grid { Detail }
import ./layout { Layout }
import ./mesh
import ./motor
import ./reach { is_cut_off }
import ./schedule { Schedule, is_as_asked }
import ./walled_off { is_built_from, is_walled_off, walled_off_is_cut_off }
import ./water { Water }

pub type Setup {
  pub readonly layout: Layout,
  pub readonly still_water: Water,
  pub readonly schedule: Schedule,
}
  claim is_built_from(@layout, @still_water.mesh, @still_water.pushes)
  claim is_as_asked(@schedule.timed_periods, @layout)

pub fn Setup.new(take layout: Layout, detail: Detail?, max_periods: Periods?) -> Setup {
  claim if succeeds { identical(result.layout, old layout) }

  links = mesh.build(layout, grid.choose(layout, detail))
  schedule = Schedule(layout, links, max_periods)
  pushes = motor.pushes(layout, links)
  Setup { layout, still_water: water.at_rest(links, pushes), schedule }
}

pub fn Setup.run(take self) -> Outcome {
  claim result.mesh.grid.fits((old self).layout.tank)

  // If the layout gives an exposure time, the run ends with that exposure.
  claim result.is_timed() == ((old self).layout.exposure_time is not none)
  claim if result.is_timed() { is_as_asked(result.exposure.periods, (old self).layout) }

  // No wave passes through a barrier: walled-off water stays exactly still for the whole run.
  claim every row: Int, column: Int {
    if is_walled_off(column, row, result.mesh.grid, (old self).layout) {
      result.is_undisturbed(column, row)
    }
  }

  Setup { layout, still_water, schedule } = take self
  prove every row: Int, column: Int {
    if is_walled_off(column, row, still_water.mesh.grid, layout) {
      is_cut_off(still_water.mesh, still_water.pushes, column, row)
    }
  } by {
    walled_off_is_cut_off(layout, still_water.mesh, still_water.pushes, column, row)
  }

  experiment.run(layout, still_water, schedule)
}
