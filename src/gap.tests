import ./layout_file
import ./report { position }

// With cells of 0.1 cm, a gap is narrow if it's over 0.1 cm and under 0.35 cm.
fn narrow_in(lines: Str) -> Text? {
  layout = layout_file.parse("tank 20 by 20\ndripper 1,19\n{lines}")
  first_narrow(layout.barriers, 100).map(end => position(end))
}

test "a gap is narrow between its limits, and not at them, whichever way it lies" {
  for (other, is_narrow) in [
    ("5,5.1 5,9", false),
    ("5,5.101 5,9", true),
    ("5,5.349 5,9", true),
    ("5,5.35 5,9", false),
    ("5.06,5.08 7,9", false),
    ("5.06,5.081 7,9", true),
    ("5.21,5.279 7,9", true),
    ("5.21,5.28 7,9", false),
    ("1.06,8.08 9.06,2.08", false),
    ("1.06,8.081 9.06,2.081", true),
    ("1.21,8.279 9.21,2.279", true),
    ("1.21,8.28 9.21,2.28", false),
  ] {
    expect narrow_in("barrier 4,0 5,5\nbarrier {other}")
      == if is_narrow { some("5,5") } else { none }
  }
}

test "the gap that's named is the first in the layout" {
  (rung, rails) = ("barrier 8.8,5 3.2,5", "barrier 3,0 3,9\nbarrier 9,0 9,9")
  expect narrow_in("{rung}\n{rails}\nbarrier 3,9.2 3,12") == "8.8,5"
  expect narrow_in("{rails}\n{rung}\nbarrier 3,9.2 3,12") == "3,9"
}

test "a gap is only measured to the nearest other barrier" {
  expect narrow_in("barrier 0,5 5,5\nbarrier 5.2,0 5.2,9") == "5,5"
  expect narrow_in("barrier 0,5 5,5\nbarrier 5.2,0 5.2,9\nbarrier 0,0 5,5") is none
}

test "a barrier's corners aren't its ends, and its own stretches aren't other barriers" {
  expect narrow_in("barrier 0,0 5,5 0,9\nbarrier 5.2,0 5.2,9") is none
  expect narrow_in("barrier 2,2 8,2 8,8 2,8 2,2.2") is none
  expect narrow_in("barrier 2,2 8,2 8,8\nbarrier 8,8 2,8 2,2.2") == "2,2"
  expect narrow_in("barrier 2,2 8,2 8,8 2,8 2,2\nbarrier 0,0 1.8,1.8") == "2,2"
}

test "a slit isn't solid, but its edges are, and so is a post that it reaches" {
  wall = "barrier 0,5 5,5\nbarrier 5.2,0 5.2,9"
  expect narrow_in("{wall}\nslit 5.2,5 width 1") is none
  expect narrow_in("{wall}\nslit 5.2,4.5 width 1\nslit 5.2,5.5 width 1") is none
  expect narrow_in("{wall}\nslit 5.2,5.4 width 1") == "5,5"
  expect narrow_in("barrier 0,5 5,5\nbarrier 5.2,5 9,5\nslit 5.7,5 width 1") == "5,5"
  expect narrow_in("barrier 0,5 5,5\nbarrier 9,5 5.2,5\nslit 5.7,5 width 1") == "5,5"
}
