import ./experiment { Outcome }
import ./exposure { Periods }
import ./grid { Detail }
import ./layout_file
import ./setup { Setup }

pub fn outcome_of(text: Str, max_periods: Periods? = none, detail: Detail? = none) -> Outcome {
  Setup.new(layout_file.parse(text), detail, max_periods).run()
}
