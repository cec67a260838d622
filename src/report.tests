import ./calm { Reading }
import ./geometry { Segment }
import ./helpers { outcome_of }

const pond = "tank 6 by 6\ndripper 3,3"

test "the verdict gives the drift as a percentage, and never understates it" {
  outcome = outcome_of(pond, each(8, 12, 16))
  percent =
    verdict(outcome).cut_last(' ').1?.trim_suffix("%").to_float() else panic("it ends in one")
  expect 100 * outcome.drift <= percent < 100 * outcome.drift + 0.1
}

test "each spot's row has its distance along the line, its place, its energy and the label" {
  survey = Survey {
    line: Segment { from: Point { x: 1000, y: 6000 }, to: Point { x: 4000, y: 2000 } },
    stretches: [],
    spots: [
      Reading { distance: 1000, at: Point { x: 1600, y: 5200 }, energy: 0.5 },
      Reading { distance: 3500, at: Point { x: 3100, y: 3200 }, energy: 0.02 },
    ],
    peak_energy: 4,
    has_waves: true,
  }

  expect spots_csv(outcome_of(pond, 1), survey) == """
    spot,along_cm,x_cm,y_cm,energy_percent,pattern
    1,1.00,1.60,5.20,12.5,NOT SETTLED
    2,3.50,3.10,3.20,0.5,NOT SETTLED

    """
}
