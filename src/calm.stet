// Finds the calm spots along the teacher's line.
import ./barrier { Barrier, is_blocked }
import ./dips { dips_of }
import ./experiment { Outcome }
import ./exposure { still_share }
import ./gauge { Gauge }
import ./geometry { Point, Segment }
import ./layout { Layout }
import ./valley

// A calm spot is a dip to no more than this share of the line's highest energy, which leaves out
// mere ripples.
const calm_share = 0.25

// `distance` is from the start of the line.
pub data Reading { distance: F64, at: Point, energy: F64 }

// The energy along the line, about once for each cell. Each barrier that the line crosses starts a
// new stretch, since the edge of a shadow isn't a calm spot.
pub data Survey {
  line: Segment,
  stretches: List<List<Reading>>,
  spots: List<Reading>,
  peak_energy: F64,
  is_still: Bool,  // The line may have faint waves all the same, if it follows a calm line.
}

// `line` is the layout's, which the run had its gauges along.
pub fn survey(line: Segment, layout: Layout, outcome: Outcome) -> Survey {
  spec still = 0.001 * 0.001 * outcome.exposure.peak_energy(outcome.mesh.grid)

  claim is_highest(result.peak_energy, result.stretches)
  claim every stretch in result.stretches { is_unbroken(stretch, outcome.mesh.barriers) }

  // The line is still just if each of its readings is faint enough, or on the floor of a valley.
  claim result.is_still == every stretch in result.stretches {
    every reading in stretch {
      not reading.energy > still
        or valley.is_floor(reading.at, reading.energy, line, layout, outcome)
    }
  }

  claim if result.is_still {
    result.spots.is_empty()
  } else {
    are_spots_of(result.spots, result.stretches, line, still, result.peak_energy)
  }

  still_energy = still_share * still_share * outcome.exposure.peak_energy(outcome.mesh.grid)
  stretches = read_gauges(outcome)
  peak_energy = highest_energy(stretches)
  is_still = stretches.all(stretch => stretch.all(reading => {
    not reading.energy > still_energy
      or valley.is_floor(reading.at, reading.energy, line, layout, outcome)
  }))

  spots: List<Reading> = if is_still {
    []
  } else {
    spots_along(stretches, line, still_energy, peak_energy)
  }

  Survey { line, stretches, spots, peak_energy, is_still }
}

// Each spot is at a calm reading, and each calm reading has one spot.
spec fn are_spots_of(
  spots: [Reading],
  stretches: [List<Reading>],
  line: Segment,
  still_energy: F64,
  peak_energy: F64,
) -> Bool {
  (every spot in spots {
    any stretch in stretches {
      any index in calm_readings(stretch, still_energy, peak_energy) {
        is_at(spot, stretch, index, line)
      }
    }
  })
    and (every stretch in stretches {
      every index in calm_readings(stretch, still_energy, peak_energy) {
        any spot in spots { is_at(spot, stretch, index, line) }
      }
    })
    and spots.size
      == stretches.sum(stretch => calm_readings(stretch, still_energy, peak_energy).size)
}

// These are the dips that go down to a quarter of the line's highest energy, or less.
spec fn calm_readings(stretch: [Reading], still_energy: F64, peak_energy: F64) -> [Int] {
  energies = stretch.map(reading => reading.energy)
  lowest_of(dips_of(energies, still_energy), energies, peak_energy)
}

spec fn lowest_of(indexes: [Int], energies: [F64], peak_energy: F64) -> [Int] {
  indexes.filter(index => 0 <= index < energies.size and energies[index] <= 0.25 * peak_energy)
}

spec fn is_at(spot: Reading, stretch: [Reading], index: Int, line: Segment) -> Bool {
  0 < index < stretch.size - 1
    and identical(spot.energy, stretch[index].energy)
    and if bottom_of(stretch[index - 1], stretch[index], stretch[index + 1], line) returns bottom {
      identical(spot, bottom)
    }
}

spec fn is_highest(energy: F64, stretches: [List<Reading>]) -> Bool {
  (every stretch in stretches {
    every reading in stretch { not reading.energy > energy }
  })
    and (energy == 0 or any stretch in stretches {
      any reading in stretch { identical(reading.energy, energy) }
    })
}

// No barrier comes between one reading and the next.
spec fn is_unbroken(stretch: [Reading], barriers: [Barrier]) -> Bool {
  every index in 1..stretch.size {
    every barrier in barriers {
      not barrier.stops(Segment { from: stretch[index - 1].at, to: stretch[index].at })
    }
  }
}

fn highest_energy(stretches: [List<Reading>]) -> F64 {
  claim is_highest(result, stretches)

  var highest = 0.0
  for stretch in stretches {
    for reading in stretch { highest = max(highest, reading.energy) }
  }

  highest
}

fn spots_along(
  stretches: [List<Reading>],
  line: Segment,
  still_energy: F64,
  peak_energy: F64,
) -> List<Reading> {
  claim are_spots_of(result, stretches, line, still_energy, peak_energy)

  stretches.flat_map(stretch => spots_in(stretch, line, still_energy, peak_energy))
}

fn spots_in(
  stretch: [Reading],
  line: Segment,
  still_energy: F64,
  peak_energy: F64,
) -> List<Reading> {
  spec calm = calm_readings(stretch, still_energy, peak_energy)
  claim result.size == calm.size
  claim every number, spot in result { is_at(spot, stretch, calm[number], line) }

  calm_indexes(stretch, still_energy, peak_energy)
    .map(index => bottom_of(stretch[index - 1], stretch[index], stretch[index + 1], line))
}

fn calm_indexes(stretch: [Reading], still_energy: F64, peak_energy: F64) -> List<Size> {
  claim result == calm_readings(stretch, still_energy, peak_energy)

  energies = stretch.map(reading => reading.energy)
  found = dips.among(energies, still_energy)
  var calm = List<Size>()
  for index in found {
    if energies[index] <= calm_share * peak_energy { calm.push(index) }
  }

  calm
}

fn read_gauges(outcome: Outcome) -> List<List<Reading>> {
  claim every stretch in result { is_unbroken(stretch, outcome.mesh.barriers) }

  var stretches = List<List<Reading>>(), previous: Point? = none
  for index, gauge in outcome.exposure.gauges {
    invariant if previous is some(point) {
      stretches.last() is some(stretch) and stretch.last() is some(reading) and reading.at == point
    }

    Gauge { distance, at, shares } = gauge
    if shares.is_empty() {
      previous = none
      continue
    }

    is_joined =
      previous is some(from) and not is_blocked(Segment { from, to: at }, outcome.mesh.barriers)
    if not is_joined { stretches.push([]) }
    energy = outcome.exposure.gauge_energy(index)
    stretches[stretches.size - 1].push(Reading { distance, at, energy })
    previous = at
  }

  stretches
}

// Near a calm spot the energy is a parabola, so three readings place it to a fraction of a cell.
fn bottom_of(before: Reading, lowest: Reading, after: Reading, line: Segment) -> Reading {
  claim identical(result.energy, lowest.energy)

  (fall, rise) = (before.energy - lowest.energy, after.energy - lowest.energy)
  shift = (fall - rise) / (2 * (fall + rise))
  distance = lowest.distance + shift * (after.distance - lowest.distance)
  at = line.at(distance / line.length())
  Reading { distance: line.from.distance_to(at), at, energy: lowest.energy }
}
