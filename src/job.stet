// What the builder asks for, and the file that it's read from.
import ./inches { Distance, Length }
import ./pieces { Pieces, TestPiece }
import ./tape { Tape }

// A form needs a block under each overhang and three under the rib. The upper limit keeps the
// search for the clamps' places to about a minute at most.
pub type BlockCount = Int where 5 <= it <= 100
pub type Psi = Int where it >= 1

// A side of the curve, as one walks from its first point to its last.
pub type Side = left | right

pub data Stock {
  width: Length,
  thickness: Length,
  tightest_radius: Length,  // The smallest inside radius that the full thickness survives.
  thinnest_layer: Length,
  pieces: Pieces,
  modulus: Psi? = none,
}

// The wanted curve, which is the rib's outside face.
pub type Points = List<(Distance, Distance)> where it.size >= 3

pub data Job {
  stock: Stock,
  points: Points,
  clamps: Size,
  outside: Side? = none,
  blocks: BlockCount = default_blocks,
  overhang: Length = default_overhang,
  tolerance: Length = default_tolerance,
  tape: Tape? = none,
}

const default_blocks = 15
const default_overhang = 6_000_000
const default_tolerance = 125_000

// What's wrong with a job file, and on which line if it's one line's fault.
pub data Mistake { line: Int?, message: Text }

table Key         | word: Str {
  width           | "width"
  thickness       | "thickness"
  tightest_radius | "tightest-radius"
  thinnest_layer  | "thinnest-layer"
  test_bent       | "test-bent"
  test_relaxed    | "test-relaxed"
  modulus         | "modulus"
  clamps          | "clamps"
  outside         | "outside"
  blocks          | "blocks"
  overhang        | "overhang"
  tolerance       | "tolerance"
  tape            | "tape"
}

type Setting { key: Key, line: Int, value: Text }

fn Setting.mistake(self, wanted: Str) -> Mistake {
  Mistake { line: @line, message: "{@key.word} must be {wanted}" }
}

const valid_length = "inches, above 0 and up to a million, such as 12, 0.75 or 1-1/4"

fn parse_length(text: Str) -> Length? { Length.of(try inches.parse(text)) }

fn Setting.length(self) -> Length { parse_length(@value) else fail @mistake(valid_length) }

fn Setting.count(self, low: Int, high: Int, wanted: Str) -> Int {
  claim if succeeds { low <= result <= high }

  if @value.parse_digits(10) is some(count) and low <= count <= high { return count }
  fail @mistake(wanted)
}

fn Setting.side(self) -> Side { Side.from_name(@value) else fail @mistake("left or right") }

fn Setting.tape(self) -> Tape {
  finest = parse_length(@value)
  Tape.all.first_where(tape => finest == inches.per_inch / tape.marks_per_inch)
    else fail @mistake("1/8, 1/16, 1/32 or 1/64")
}

type Sheet {
  settings: Map<Key, Setting> = Map(),
  points: List<(Distance, Distance)> = [],
  tests: List<TestPiece> = [],
}

fn Sheet.add_line(edit self, line: Int, words: [Str]) {
  [word, ..] = words else return
  if word == "point" { return @add_point(line, words) }
  if word == "test" { return @add_test(line, words) }
  key = Key.all.first_where(key => key.word == word)
    else fail Mistake { line, message: "there's no setting called \"{word}\"" }
  [_, value] = words else fail Mistake { line, message: "{word} takes one value" }
  if @settings.get(key) is some(first) {
    fail Mistake { line, message: "{word} was already given on line {first.line}" }
  }

  @settings[key] = Setting { key, line, value }
}

fn Sheet.add_point(edit self, line: Int, words: [Str]) {
  mistake = Mistake { line, message: "point takes an x and a y in inches, up to a million each" }
  [_, x, y] = words else fail mistake
  point = (inches.parse(x) else fail mistake, inches.parse(y) else fail mistake)
  if @points.last() == point {
    fail Mistake { line, message: "this point repeats the one before" }
  }

  @points.push(point)
}

fn Sheet.add_test(edit self, line: Int, words: [Str]) {
  mistake = Mistake { line, message: "test takes a bent and a relaxed radius in {valid_length}" }
  [_, first, second] = words else fail mistake
  (bent, relaxed) = (parse_length(first) else fail mistake, parse_length(second) else fail mistake)
  if relaxed < bent {
    fail Mistake {
      line,
      message: "the relaxed radius must be at least the bent one, since a bend opens as it relaxes",
    }
  }

  @tests.push(TestPiece { bent, relaxed })
}

fn Sheet.required(self, key: Key) -> Setting {
  @settings.get(key) else fail Mistake { line: none, message: "{key.word} is missing" }
}

fn Sheet.test_piece(self) -> TestPiece {
  bent = @required(:test_bent).length()
  setting = @required(:test_relaxed)
  relaxed = setting.length()
  if relaxed < bent {
    fail setting.mistake("at least test-bent, since a bend opens as it relaxes")
  }

  TestPiece { bent, relaxed }
}

// `test-bent` and `test-relaxed` give one more piece, and can be left out together if there's
// another.
fn Sheet.pieces(self) -> Pieces {
  var given = copy @tests
  if given.is_empty() or @settings.has(:test_bent) or @settings.has(:test_relaxed) {
    given.push(@test_piece())
  }

  pieces.gather(given) catch pair {
    (tighter, gentler) = (inches.show(pair.tighter), inches.show(pair.gentler))
    fail Mistake {
      line: none,
      message: "what was bent to {tighter} in must end tighter than what was bent to {gentler} in",
    }
  }
}

fn Sheet.stock(self) -> Stock {
  Stock {
    width: @required(:width).length(),
    thickness: @required(:thickness).length(),
    tightest_radius: @required(:tightest_radius).length(),
    thinnest_layer: @required(:thinnest_layer).length(),
    pieces: @pieces(),
    modulus: @settings.get(:modulus)
      .map(given => given.count(1, Int.max_value(), "a whole number of psi, above 0")),
  }
}

// Each line is a word and its values, and a # begins a comment.
pub fn parse(text: Str) -> Job {
  var sheet = Sheet {}
  for index, line in text.trim_prefix("\u{feff}").lines() {
    sheet.add_line(index + 1, line.cut('#').0.words().list())
  }

  stock = sheet.stock()
  clamps = sheet.required(:clamps).count(0, Size.largest(), "a whole number")
  points = Points.of(sheet.points)
    else fail Mistake { line: none, message: "the curve needs at least three points" }
  given = sheet.settings
  Job {
    stock,
    points,
    clamps,
    outside: given.get(:outside).map(side => side.side()),
    blocks: given.get(:blocks).map(count => count.count(5, 100, "a whole number from 5 to 100"))
      else default_blocks,
    overhang: given.get(:overhang).map(length => length.length()) else default_overhang,
    tolerance: given.get(:tolerance).map(length => length.length()) else default_tolerance,
    tape: given.get(:tape).map(finest => finest.tape()),
  }
}
