const tank = Tank { width: 30_000, height: 20_000 }

fn first(text: Str) -> Statement { split(text).remove(0) }

fn mistake_in_points(text: Str) -> Text {
  var statement = first("barrier {text}")
  _ = statement.all_points(tank, 2) catch e { return e.message }
  "no mistake"
}

test "comments, blank lines and a byte-order mark are skipped" {
  expect split("\u{feff}# a note\r\n\r\n  tank 3\tby 2 # wide\r\n")
    == [Statement { line: 3, keyword: "tank", words: ["3", "by", "2"] }]
}

test "amounts are read in thousandths, and checked" {
  var statement = first("speed 2.5 0.001 10000 0")
  for expected in [2500, 1, 10_000_000] { expect statement.amount("a speed") == expected }
  expect statement.amount("a speed") fails Mistake {
    line: 1,
    message: "expected a speed from 0.001 to 10000, but found \"0\"",
  }
}

test "points are read up to the next word that isn't one" {
  var statement = first("shallow 0,0 30,20 1.5,2 speed 4")
  expect statement.all_points(tank, 2).map(point => (point.x, point.y))
    == [(0, 0), (30_000, 20_000), (1500, 2000)]
  expect statement.rest() == "speed 4"
}

test "a bad point is explained" {
  expect mistake_in_points("1,1") == "expected a point such as 10,2.5 at the end of the line"
  expect mistake_in_points("1 1") == "expected a point such as 10,2.5, but found \"1\""
  expect mistake_in_points("1, 1")
    == "expected a point such as 10,2.5, with no space in it, but found \"1,\""
  expect mistake_in_points("1,1 1,20.001") == "the point 1,20.001 is outside the tank"
  expect mistake_in_points("-1,1 2,2") == "the point -1,1 is outside the tank"
  expect mistake_in_points("1e300,1 2,2") == "the point 1e300,1 is outside the tank"
  expect mistake_in_points("1,1 1,1") == "the same point comes twice in a row"
}

table Word | written: Str {
  plain    | "wave"
  leading  | "#3"
  trailing | "C#"
  within   | "a#b"
  doubled  | "##"
}

test "a title keeps every word up to a # that stands alone, and other lines stop at any #" (
  words: List<Word>,
  comment: List<Word>?,
  has_tabs: Bool,
) {
  space = if has_tabs { "\t" } else { " " }
  var line = words.map(word => word.written).join(space)
  if comment is some(said) {
    line.add("{space}#{space}{said.map(word => word.written).join(space)}")
  }

  expect first("{space}title{space}{line}").words.join(" ")
    == words.map(word => word.written).join(" ")
  expect first("speed 2{line}").words.join(space) == "2{line}".cut('#').0.trim()
}
