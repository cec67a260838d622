test "a dip needs a crest twice as high on each side" {
  expect among([2, 1, 2], 0) == [1]
  expect among([4, 1, 1.9], 0) == []
  expect among([0, 9, 0], 0) == []
  expect among([], 0) == []
  expect among([0, 0, 0], 0) == []
  expect among([4, 1, 4], 4) == []
}

test "a flat or bumpy floor is one dip" {
  expect among([9, 0, 0, 0, 9], 0) == [1]
  expect among([9, 2, 3, 1, 1.5, 1, 9, 2, 9], 0) == [3, 7]
}

// Walks the readings once, remembering the lowest since the last crest.
fn dips_in_one_pass(energies: [u8]) -> List<Size> {
  var found = List<Size>(), crest = 0, lowest: Size? = none
  for index, reading in energies {
    energy = Int(reading)
    if lowest is some(at) {
      low = Int(energies[at])
      if energy < low {
        lowest = index
      } else if energy > low and energy >= 2 * low {
        found.push(at)
        (crest, lowest) = (energy, none)
      }
    } else if energy < crest and 2 * energy <= crest {
      lowest = index
    } else {
      crest = max(crest, energy)
    }
  }

  found
}

test "dips match a walk along the line" (energies: List<u8>) {
  expect among(energies.map(energy => F64(energy)), 0) == dips_in_one_pass(energies)
}
