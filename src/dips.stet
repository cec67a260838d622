// Finds the dips in a list of energies.

// A dip goes down to half the energy of the crests on both sides, or less. Asking for more
// would miss the first calm lines of a single slit, whose outer crests are faint.
const contrast = 2.0

// Returns where the energy is lowest between two crests, each of which is `contrast` times as high
// and above `still_energy`. Of equally low readings, the first is the dip.
pub fn among(energies: [F64], still_energy: F64) -> List<Size> {
  // Every dip is found, in order and once.
  claim result == dips_of(energies, still_energy)

  var found = List<Size>()
  for index, low in energies {
    invariant found
      == range_list(0, index).filter(earlier => is_dip(energies, earlier, still_energy))

    left = energies[..index].find_last_where(
      energy => energy <= low or is_crest(energy, low, still_energy)
    )
    right = energies[index + 1..].find_where(
      energy => energy < low or is_crest(energy, low, still_energy)
    )
    if left is some(before)
        and right is some(after)
        and is_crest(energies[before], low, still_energy)
        and is_crest(energies[index + 1 + after], low, still_energy) {
      found.push(index)
    }
  }

  found
}

pub spec fn dips_of(energies: [F64], still_energy: F64) -> [Int] {
  range_list(0, energies.size).filter(index => is_dip(energies, index, still_energy))
}

// There's a crest on each side, with nothing lower on the way to it, nor as low on the left.
spec fn is_dip(energies: [F64], index: Int, still_energy: F64) -> Bool {
  if not 0 <= index < energies.size { return false }
  low = energies[index]
  (any crest in 0..index {
    towers_over(energies[crest], low, still_energy)
      and every i in crest + 1..index { not energies[i] <= low }
  })
    and (any crest in index + 1..energies.size {
      towers_over(energies[crest], low, still_energy)
        and every i in index + 1..crest { not energies[i] < low }
    })
}

spec fn towers_over(crest: F64, low: F64, still_energy: F64) -> Bool {
  crest >= 2 * low and crest > low and crest > still_energy
}

fn is_crest(energy: F64, low: F64, still_energy: F64) -> Bool {
  energy > low and energy >= contrast * low and energy > still_energy
}
