import math { pi }
import ./geometry { Point }

fn point(x: Int, y: Int) -> Point { Point { x: x * 1000, y: y * 1000 } }

fn mistake_in(line: Str) -> Text {
  _ = parse("tank 30 by 20\ndripper 5,5\n{line}") catch e { return "{e.line else 0}: {e.message}" }
  "no mistake"
}

test "every kind of line is read, and settings may come last" {
  layout = parse("""
    title Two  slits
    dripper 5,6 phase 180 strength 2
    paddle 1,0 1,20
    barrier 10,0 10,15 12,20
    slit 10,8 width 1
    shallow 20,0 30,0 30,20 speed 22
    line 25,0 25,20
    snapshot 0.5 1.25
    exposure 2
    tank 30 by 20
    frequency 12.5
    speed 25
    """)

  expect layout == Layout {
    title: "Two slits",
    tank: Tank { width: 30_000, height: 20_000 },
    frequency: 12_500,
    speed: 25_000,
    drippers: [Dripper { at: point(5, 6), drive: Drive { strength: 2, phase: pi } }],
    paddles: [Paddle { bar: Segment { from: point(1, 0), to: point(1, 20) } }],
    barriers: [
      Barrier {
        wall: Segment { from: point(10, 0), to: point(10, 15) },
        slits: layout.barriers[0].slits,
        listed_on: 4,
      },
      Barrier { wall: Segment { from: point(10, 15), to: point(12, 20) }, listed_on: 4 },
    ],
    shallows: [Shallow { corners: [point(20, 0), point(30, 0), point(30, 20)], speed: 22_000 }],
    line: Segment { from: point(25, 0), to: point(25, 20) },
    snapshot_times: [500, 1250],
    exposure_time: 2000,
  }

  expect layout.barriers[0].slits.map(slit => (slit.start, slit.end)) == [(7500.0, 8500.0)]
}

test "a layout needs a tank and something to make waves" {
  expect parse("") fails missing("the tank's size, as in \"tank 60 by 40\"")
  expect parse("tank 3 by 2") fails missing("a dripper or a paddle to make waves")
}

test "a mistake is explained, with its line" {
  expect mistake_in("wall 1,1 2,2").starts_with("3: \"wall\" isn't one of: title, tank, ")
  expect mistake_in("tank 3 by 2") == "3: there can only be one \"tank\" line"
  expect mistake_in("line 1,1 2,2 3,3") == "3: expected nothing more, but found \"3,3\""
  expect mistake_in("dripper 1,1 phase 9 phase 9")
    == "3: expected nothing more, but found \"phase\""
  expect mistake_in("snapshot")
    == "3: expected a time in seconds from 0.001 to 10000 at the end of the line"
  expect mistake_in("shallow 1,1 2,2 1,2 speed 20")
    == "3: a shallow has to be slower than the open water's 20 cm/s"
  expect mistake_in("barrier 9,0 9,20\nslit 10,5 width 1")
    == "4: the whole slit has to be on a straight stretch of a barrier above this line"
}

test "friction is 0, or from 0.5 to 20, and is rounded to thousandths" {
  pond = "tank 30 by 20\ndripper 5,5"
  for (written, thousandths) in [("0.5", 500), ("2.50", 2500), ("3.0006", 3001), ("20", 20_000)] {
    expect parse("friction {written}\n{pond}").friction == thousandths
  }

  for zero in ["0", "0.000"] { expect parse("{pond}\nfriction {zero}") == parse(pond) }

  expected = "3: expected a friction of 0, or a percentage from 0.5 to 20"
  for wrong in ["0.2", "0.4999", "0.0001", "20.0001", "-3", "3%", "NaN", "inf"] {
    expect mistake_in("friction {wrong}") == "{expected}, but found \"{wrong}\""
  }

  expect mistake_in("friction") == "{expected} at the end of the line"
  expect mistake_in("friction 0 3") == "3: expected nothing more, but found \"3\""
  expect mistake_in("friction 0\nfriction 3") == "4: there can only be one \"friction\" line"
}

test "an exposure is from 0.001 to 10,000 seconds, and is rounded to thousandths" {
  pond = "tank 30 by 20\ndripper 5,5"
  expect parse(pond).exposure_time is none
  for (written, thousandths) in [
    ("0.001", 1),
    ("0.80", 800),
    ("2.0006", 2001),
    ("10000", 10_000_000),
  ] {
    expect parse("exposure {written}\n{pond}").exposure_time == thousandths
  }

  expected = "3: expected a time in seconds from 0.001 to 10000"
  for wrong in ["0", "0.0009", "10000.0001", "-2", "2s", "NaN", "inf"] {
    expect mistake_in("exposure {wrong}") == "{expected}, but found \"{wrong}\""
  }

  expect mistake_in("exposure") == "{expected} at the end of the line"
  expect mistake_in("exposure 2 3") == "3: expected nothing more, but found \"3\""
  expect mistake_in("exposure 2\nexposure 2") == "4: there can only be one \"exposure\" line"
}

test "a barrier that ends with soft is soft all along, and is a barrier in all else" {
  layout =
    parse("tank 30 by 20\ndripper 5,5\nbarrier 8,0 8,9 9,9 soft\nbarrier 1,1 2,2\nslit 8,4 width 1")

  expect layout.barriers.map(barrier => (barrier.is_soft, barrier.slits.size))
    == [(true, 1), (true, 0), (false, 0)]
  expect mistake_in("barrier 8,0 8,9 soft 9,9") == "3: expected nothing more, but found \"9,9\""
  expect mistake_in("barrier 8,0 8,9 soft soft") == "3: expected nothing more, but found \"soft\""
  expect mistake_in("paddle 8,0 8,9 soft") == "3: expected nothing more, but found \"soft\""
  expect mistake_in("barrier 8,0 8,9 soft\nline 8,1 8,5")
    == "4: the line runs along a barrier, so move it a little to one side"
}

const vocabulary: List<Text> = [
  "1,1", "1,9", "30,20", "0,0", "2", "0", "-1", "1e99", "by", "width", "speed", "phase", ",", "é",
  "soft",
]

test "any jumble of words is read or refused" (lines: List<(Keyword, List<u8>)>) {
  var text = ""
  for (keyword, picks) in lines {
    text.add(
      "{keyword.name} {picks.map(pick => vocabulary[Int(pick) % vocabulary.size]).join(" ")}\n"
    )
  }

  _ = mistake_in(text)
}
