// Reads a layout file. README.md describes its lines.
import ./barrier { Barrier }
import ./geometry { Segment }
import ./layout { Drive, Dripper, Friction, Layout, Paddle, Shallow, Tank, from_thousandths }
import ./statement { Mistake, Statement, split }

// The lines are read in order of `round`, so that each can be checked against what it depends on.
table Keyword | round: Int | may_repeat: Bool {
  title       | 0          | false
  tank        | 0          | false
  frequency   | 0          | false
  speed       | 0          | false
  friction    | 0          | false
  dripper     | 1          | true
  paddle      | 1          | true
  barrier     | 1          | true
  slit        | 1          | true
  shallow     | 1          | true
  line        | 2          | false
  snapshot    | 1          | true
  exposure    | 0          | false
}

pub fn parse(text: Str) -> Layout {
  var lines = List<(Keyword, Statement)>(), seen = Set<Keyword>()
  for statement in split(text) {
    keyword = keyword_of(statement)
    if seen.has(keyword) and not keyword.may_repeat {
      fail statement.mistake("there can only be one \"{keyword.name}\" line")
    }

    seen.add(keyword)
    lines.push((keyword, statement))
  }

  if not seen.has(:tank) { fail missing("the tank's size, as in \"tank 60 by 40\"") }

  // The tank's line replaces this size before any point is read.
  var layout = Layout { tank: Tank { width: 1, height: 1 } }
  lines.sort_by(line => line.0.round)
  for edit line in lines {
    apply(line.0, edit line.1, edit layout)
    line.1.expect_end()
  }

  if layout.drippers.is_empty() and layout.paddles.is_empty() {
    fail missing("a dripper or a paddle to make waves")
  }

  layout
}

fn missing(what: Str) -> Mistake { Mistake { line: none, message: "the layout needs {what}" } }

fn keyword_of(statement: Statement) -> Keyword {
  Keyword.from_name(statement.keyword) else {
    known = Keyword.all.map(keyword => keyword.name).join(", ")
    fail statement.mistake("\"{statement.keyword}\" isn't one of: {known}")
  }
}

fn apply(keyword: Keyword, edit words: Statement, edit layout: Layout) {
  match keyword {
    :title => layout.title = words.rest()
    :tank => layout.tank = read_tank(edit words)
    :frequency => layout.frequency = words.amount("a frequency in Hz")
    :speed => layout.speed = words.amount("a speed in cm/s")
    :friction => layout.friction = read_friction(edit words)
    :dripper => {
      at = words.points(layout.tank, 1)[0]
      layout.drippers.push(Dripper { at, drive: read_drive(edit words) })
    }
    :paddle => {
      bar = read_segment(edit words, layout.tank)
      layout.paddles.push(Paddle { bar, drive: read_drive(edit words) })
    }
    :barrier => layout.barriers.append(read_barriers(edit words, layout.tank))
    :slit => read_slit(edit words, edit layout)
    :shallow => layout.shallows.push(read_shallow(edit words, layout))
    :line => layout.line = read_line(edit words, layout)
    :snapshot => loop {
      layout.snapshot_times.push(words.amount("a time in seconds"))
      if words.is_finished() { break }
    }
    :exposure => layout.exposure_time = words.amount("a time in seconds")
  }
}

fn read_tank(edit words: Statement) -> Tank {
  width = words.amount("a width in cm")
  words.expect_word("by")
  Tank { width, height: words.amount("a height in cm") }
}

fn read_friction(edit words: Statement) -> Friction? {
  if words.accept_zero() { return none }
  percent = words.number("a friction of 0, or a percentage", 0.5, 20)
  some((percent * 1000).round().to_int() else panic("its range was checked"))
}

fn read_segment(edit words: Statement, tank: Tank) -> Segment {
  ends = words.points(tank, 2)
  Segment { from: ends[0], to: ends[1] }
}

// A barrier has different water on its two sides, and a line on it doesn't say which is meant.
fn read_line(edit words: Statement, layout: Layout) -> Segment {
  line = read_segment(edit words, layout.tank)
  if layout.barriers.any(barrier => barrier.lies_under(line)) {
    fail words.mistake("the line runs along a barrier, so move it a little to one side")
  }

  line
}

fn read_drive(edit words: Statement) -> Drive {
  var strength: F64? = none, degrees: F64? = none
  loop {
    if strength is none and words.accept("strength") {
      strength = words.number("a strength", 0.001, 1000)
    } else if degrees is none and words.accept("phase") {
      degrees = words.number("a phase in degrees", -360, 360)
    } else {
      return Drive { strength: strength else 1.0, phase: (degrees else 0.0).to_radians() }
    }
  }
}

// A barrier with corners is a straight one from each point to the next.
fn read_barriers(edit words: Statement, tank: Tank) -> List<Barrier> {
  points = words.all_points(tank, 2)
  is_soft = words.accept("soft")
  List.filled_by(points.size - 1, i => Barrier {
    wall: Segment { from: points[i], to: points[i + 1] },
    listed_on: words.line,
    is_soft,
  })
}

fn read_slit(edit words: Statement, edit layout: Layout) {
  center = words.points(layout.tank, 1)[0]
  words.expect_word("width")
  width = words.amount("a width in cm")
  for index in reverse 0..layout.barriers.size {
    if layout.barriers[index].cut_slit(center, width) { return }
  }

  fail words.mistake("the whole slit has to be on a straight stretch of a barrier above this line")
}

fn read_shallow(edit words: Statement, layout: Layout) -> Shallow {
  corners = words.all_points(layout.tank, 3)
  words.expect_word("speed")
  speed = words.amount("a speed in cm/s")
  if speed >= layout.speed {
    fail words.mistake(
      "a shallow has to be slower than the open water's {from_thousandths(layout.speed)} cm/s"
    )
  }

  Shallow { corners, speed }
}
