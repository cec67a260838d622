import ./layout_file

fn strip(left: Int, right: Int, speed: Amount) -> Shallow {
  corners = [(left, 0), (right, 0), (right, 4000), (left, 4000)].map(((x, y)) => Point { x, y })
  Shallow { corners, speed }
}

fn stepped() -> Layout {
  Layout {
    tank: Tank { width: 3000, height: 4000 },
    shallows: [strip(2000, 3000, 5000), strip(1000, 3000, 12_000)],
  }
}

test "where shallows overlap, the slowest wins" {
  expect [500, 1500, 2500].map(x => stepped().speed_at(F64(x), 100)) == [20_000, 12_000, 5000]
  expect stepped().slowest_speed() == 5000
}

test "a point on a shallow's outline is in it, on every side and at every corner" {
  layout = layout_file.parse("tank 9 by 9\ndripper 1,1\nshallow 2,2 4,2 4,4 2,4 speed 10")
  (x, y) = (each(1999, 2000, 3000, 4000, 4001), each(1999, 2000, 3000, 4000, 4001))
  is_in = 2000 <= x <= 4000 and 2000 <= y <= 4000
  expect layout.speed_at(F64(x), F64(y)) == if is_in { 10_000 } else { 20_000 }
}

test "a shallow's corner that only touches the tank's edge is in it, and doesn't go on beyond" {
  layout = layout_file.parse("tank 9 by 9\ndripper 1,1\nshallow 0,2 4,7 4,8 speed 10")
  expect layout.speed_at(0, 2000) == 10_000 and layout.speed_at(-100, 2000) == 20_000
}

test "a shallow that reaches the edge goes on beyond it" {
  expect stepped().speed_at(9000, 9000) == 5000
  expect stepped().speed_at(1500, -9000) == 12_000
  expect stepped().speed_at(-9000, 100) == 20_000
}

test "the wavelength is the speed over the frequency" {
  expect stepped().wavelength(20_000) == 2000.0
  expect stepped().periods_to_cross(20_000) == 2.5
}

// Unless the lines say otherwise, the waves are 2 cm long.
fn is_beside(lines: Str) -> Bool {
  layout_file.parse("tank 40 by 40\ndripper 1,30\n{lines}").has_line_beside_slant()
}

test "a line is beside a slant if over two wavelengths of it are within half of one" {
  // These lines are exactly 1 cm from the barrier, and the second is exactly 4 cm long.
  expect is_beside("barrier 2,1 14,17\nline 5.8,4.4 8.203,7.604")
  expect not is_beside("barrier 2,1 14,17\nline 5.8,4.4 8.2,7.6")
  expect not is_beside("barrier 2,1 14,17\nline 5.801,4.4 11.801,12.4")

  // The barrier's ends reach as far as its sides do.
  expect is_beside("barrier 10,10 11.26,11.68\nline 4.008,1.994 16.008,17.994")
  expect not is_beside("barrier 10,10 11.2,11.6\nline 4.008,1.994 16.008,17.994")
}

test "only a line, and a barrier that's parallel to neither side, can be beside each other" {
  expect not is_beside("barrier 20,0 22,30")
  expect not is_beside("barrier 20,0 20,30 40,30\nline 19.9,0 19.9,30")
  expect not is_beside("barrier 0,20 30,20 30,0\nline 0,19.9 30,19.5")
  expect is_beside("barrier 20,0 20.001,30\nline 19.9,0 19.9,30")
}

test "stretches beside different barriers add up, and one beside two counts once" {
  expect is_beside("barrier 10,0 20,10 30,0\nline 0,5 40,5")
  expect not is_beside("barrier 10,0 20,10\nbarrier 20,0 10,10\nline 0,5 40,5")
}

test "a slit isn't a solid part to be beside" {
  beside_middle = "barrier 2,1 14,17\nline 6.1,6.2 9.7,11"
  expect is_beside(beside_middle)
  expect not is_beside("{beside_middle}\nslit 8,9 width 6")
}

test "whether a line is beside a slant goes by the open water's wavelength" {
  half_cm_away = "barrier 2,1 14,17\nline 5.4,4.7 7.2,7.1"
  expect is_beside("{half_cm_away}\nspeed 10")
  expect not is_beside("{half_cm_away}\nshallow 0,0 40,0 40,40 0,40 speed 10")
}
