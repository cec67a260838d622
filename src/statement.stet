// One line of a layout file, such as `dripper 10,20 phase 180`, which is read a word at a time.
import printf
import ./geometry { Point, units_per_cm }
import ./layout { Amount, Tank }

// A mistake in a layout. It has no line if it's about the file as a whole.
pub data Mistake { line: Int?, message: Text }

pub type Statement { pub readonly line: Int, pub readonly keyword: Text, words: List<Text> }

// Returns the lines that hold more than a comment.
pub fn split(text: Str) -> List<Statement> {
  var statements = List<Statement>()
  for index, line in text.trim_prefix("\u{feff}").lines() {
    var words = words_before_comment(line).map(word => printf.replace_control_chars(word))
    if words.is_empty() { continue }
    keyword = words.remove(0)
    statements.push(Statement { line: index + 1, keyword, words })
  }

  statements
}

// A `#` starts a comment. In a title, such as "Lesson #3", it only does if it stands alone.
fn words_before_comment(line: Str) -> List<Str> {
  words = line.words().list()
  if words.first() != "title" { return line.cut('#').0.words().list() }
  words[..words.find("#") else words.size]
}

pub fn Statement.mistake(self, message: Str) -> Mistake { Mistake { line: @line, message } }

fn Statement.expected(self, what: Str) -> Mistake {
  @mistake(match @words.first() {
    some(word) => "expected {what}, but found \"{word}\""
    none => "expected {what} at the end of the line"
  })
}

pub fn Statement.is_finished(self) -> Bool { @words.is_empty() }

pub fn Statement.expect_end(self) {
  if not @is_finished() { fail @expected("nothing more") }
}

// Takes the next word if it's this one.
pub fn Statement.accept(edit self, word: Str) -> Bool {
  is_next = @words.first() is some(next) and next == word
  if is_next { _ = @words.remove(0) }
  is_next
}

// Takes the next word if it's 0, however that's written.
pub fn Statement.accept_zero(edit self) -> Bool {
  is_next = @words.first() is some(next) and next.to_float() == 0.0
  if is_next { _ = @words.remove(0) }
  is_next
}

pub fn Statement.expect_word(edit self, word: Str) {
  if not @accept(word) { fail @expected("\"{word}\"") }
}

pub fn Statement.rest(edit self) -> Text { replace(edit @words, []).join(" ") }

pub fn Statement.number(edit self, what: Str, low: F64, high: F64) -> F64 {
  if @words.first() is some(word) and word.to_float() is some(number) and low <= number <= high {
    _ = @words.remove(0)
    return number
  }

  fail @expected("{what} from {low} to {high}")
}

pub fn Statement.amount(edit self, what: Str) -> Amount {
  (@number(what, 0.001, 10_000) * 1000).round().to_int() else panic("its range was checked")
}

fn coordinate(text: Str, limit: Amount) -> Int? {
  (try text.to_float() * units_per_cm).round().to_int(0, limit)
}

fn Statement.point(edit self, tank: Tank) -> Point {
  (x_text, some(y_text)) =
    (@words.first() else "").cut(',') else fail @expected("a point such as 10,2.5")

  if x_text.to_float() is none or y_text.to_float() is none {
    fail @expected("a point such as 10,2.5, with no space in it")
  }

  (some(x), some(y)) = (coordinate(x_text, tank.width), coordinate(y_text, tank.height))
    else fail @mistake("the point {x_text},{y_text} is outside the tank")

  _ = @words.remove(0)
  Point { x, y }
}

// Takes exactly this many points, each of which differs from the one before.
pub fn Statement.points(edit self, tank: Tank, count: Size) -> List<Point> {
  var points = List<Point>()
  for _ in 0..count {
    point = @point(tank)
    if points.last() == point { fail @mistake("the same point comes twice in a row") }
    points.push(point)
  }

  points
}

// Takes every point that's next, and fails if there are fewer than `fewest`.
pub fn Statement.all_points(edit self, tank: Tank, fewest: Size) -> List<Point> {
  count = @words.find_where(word => not word.has(',')) else @words.size
  @points(tank, max(count, fewest))
}
