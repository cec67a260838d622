// Finds the calm spots along the teacher's line.
import ./barrier { is_blocked }
import ./experiment { Outcome }
import ./exposure { still_share }
import ./geometry { Point, Segment }

// A calm spot is a dip to half the energy of the crests on both sides, or less. Asking for more
// would miss the first calm lines of a single slit, whose outer crests are faint.
const contrast = 2.0

// Its energy is also no more than this share of the line's highest, which leaves out mere ripples.
const calm_share = 0.25

// `distance` is from the start of the line.
pub data Reading { distance: F64, at: Point, energy: F64 }

// The energy along the line, about once for each cell. Each barrier that the line crosses starts a
// new stretch, since the edge of a shadow isn't a calm spot.
pub data Survey {
  line: Segment,
  stretches: List<List<Reading>>,
  spots: List<Reading>,
  peak_energy: F64,
  has_waves: Bool,
}

pub fn survey(line: Segment, outcome: Outcome) -> Survey {
  still_energy = still_share * still_share * outcome.exposure.peak_energy(outcome.mesh.grid)
  stretches = read_along(line, outcome)
  var spots = List<Reading>(), peak_energy = 0.0
  for stretch in stretches {
    energies = stretch.map(reading => reading.energy)
    for energy in energies { peak_energy = max(peak_energy, energy) }
    for index in dips(energies, still_energy) {
      spots.push(bottom_of(stretch[index - 1], stretch[index], stretch[index + 1], line))
    }
  }

  spots.retain(spot => spot.energy <= calm_share * peak_energy)
  Survey { line, stretches, spots, peak_energy, has_waves: peak_energy > still_energy }
}

fn read_along(line: Segment, outcome: Outcome) -> List<List<Reading>> {
  gaps =
    (line.length() / F64(outcome.mesh.grid.cell)).ceil().to_int() else panic("a length is finite")
  var stretches = List<List<Reading>>(), previous: Point? = none
  for index in 0..=gaps {
    fraction = F64(index) / F64(gaps)
    at = line.at(fraction)
    shares = outcome.mesh.shares(at)
    if shares.is_empty() {
      previous = none
      continue
    }

    is_joined =
      previous is some(from) and not is_blocked(Segment { from, to: at }, outcome.mesh.barriers)
    if not is_joined { stretches.push([]) }
    var energy = 0.0
    for share in shares {
      energy += share.weight * outcome.exposure.energy(share.cell.column, share.cell.row)
    }

    stretches[stretches.size - 1].push(Reading { distance: fraction * line.length(), at, energy })
    previous = at
  }

  stretches
}

// Returns where the energy is lowest between two crests, each of which is `contrast` times as high
// and above `still_energy`. Of equally low readings, the first is the dip.
fn dips(energies: [F64], still_energy: F64) -> List<Size> {
  // Nothing between a dip and its two crests is lower than it is.
  claim every index in result { has_crests(energies, index) }

  var found = List<Size>()
  for index, low in energies {
    left = energies[..index].find_last_where(
      energy => energy <= low or is_crest(energy, low, still_energy)
    )
    right = energies[index + 1..].find_where(
      energy => energy < low or is_crest(energy, low, still_energy)
    )
    if left is some(before)
        and right is some(after)
        and is_crest(energies[before], low, still_energy)
        and is_crest(energies[index + 1 + after], low, still_energy) {
      found.push(index)
    }
  }

  found
}

spec fn has_crests(energies: [F64], index: Int) -> Bool {
  0 < index < energies.size - 1
    and (any crest in 0..index {
      energies[crest] >= 2 * energies[index]
        and every i in crest + 1..index { not energies[i] < energies[index] }
    })
    and (any crest in index + 1..energies.size {
      energies[crest] >= 2 * energies[index]
        and every i in index + 1..crest { not energies[i] < energies[index] }
    })
}

fn is_crest(energy: F64, low: F64, still_energy: F64) -> Bool {
  energy > low and energy >= contrast * low and energy > still_energy
}

// Near a calm spot the energy is a parabola, so three readings place it to a fraction of a cell.
fn bottom_of(before: Reading, lowest: Reading, after: Reading, line: Segment) -> Reading {
  (fall, rise) = (before.energy - lowest.energy, after.energy - lowest.energy)
  shift = (fall - rise) / (2 * (fall + rise))
  distance = lowest.distance + shift * (after.distance - lowest.distance)
  at = line.at(distance / line.length())
  Reading { distance: line.from.distance_to(at), at, energy: lowest.energy }
}
