import ./helpers { tested }

const required = """
  width 1-1/4
  thickness 3/4
  tightest-radius 6
  thinnest-layer 1/8
  test-bent 12
  test-relaxed 15
  clamps 8
  point 0 0
  point 10 4.5
  point 20 -1/2
  """

fn mistake_in(text: Str) -> (Int?, Text) {
  _ = parse(text) catch mistake { return (mistake.line, mistake.message) }
  panic("the job was accepted")
}

test "a job with only what's required" {
  expect parse(required) == Job {
    stock: Stock {
      width: 1_250_000,
      thickness: 750_000,
      tightest_radius: 6_000_000,
      thinnest_layer: 125_000,
      pieces: tested([(12_000_000, 15_000_000)]),
    },
    points: [(0, 0), (10_000_000, 4_500_000), (20_000_000, -500_000)],
    clamps: 8,
    outside: none,
    blocks: 15,
    overhang: 6_000_000,
    tolerance: 125_000,
    tape: none,
  }
}

test "optional settings, comments, blank lines and Windows files" {
  extra = "\u{feff}# Frame 7\r\n\r\n\tblocks  9 # oak\r\noverhang 4\r\ntolerance 1/16\r\n"
  job = parse("{extra}outside right\nmodulus 400000\n{required}")
  expect (job.blocks, job.overhang, job.tolerance) == (9, 4_000_000, 62_500)
  expect job.outside == :right and job.stock.modulus == 400_000
}

test "each required setting is missed" {
  line = required.lines()[each(0..7)]
  expect mistake_in(required.replace(line, "")) == (none, "{line.cut(' ').0} is missing")
}

test "a mistake is reported with its line" {
  inches_wanted = "must be inches, above 0 and up to a million, such as 12, 0.75 or 1-1/4"
  (line, message) = each(
    ("color red", "there's no setting called \"color\""),
    ("blocks", "blocks takes one value"),
    ("overhang 1 1/2", "overhang takes one value"),
    ("width 2", "width was already given on line 1"),
    ("blocks 4", "blocks must be a whole number from 5 to 100"),
    ("blocks 101", "blocks must be a whole number from 5 to 100"),
    ("modulus 0", "modulus must be a whole number of psi, above 0"),
    ("outside up", "outside must be left or right"),
    ("tolerance 0", "tolerance {inches_wanted}"),
    ("overhang -1", "overhang {inches_wanted}"),
    ("tape", "tape takes one value"),
    ("point 1", "point takes an x and a y in inches, up to a million each"),
    ("point 1 y", "point takes an x and a y in inches, up to a million each"),
    ("point 20 -0.5", "this point repeats the one before"),
  )
  expect mistake_in("{required}\n{line}") == (11, message)
}

test "settings that make no sense" {
  expect mistake_in(required.replace("relaxed 15", "relaxed 11"))
    == (6, "test-relaxed must be at least test-bent, since a bend opens as it relaxes")
  expect mistake_in(required.replace("clamps 8", "clamps -1"))
    == (7, "clamps must be a whole number")
  expect mistake_in(required.replace("point 0 0", ""))
    == (none, "the curve needs at least three points")
}

test "a tape's finest mark is read like any other length" {
  (value, tape) = each(
    ("1/8", Tape.eighths),
    ("1/16", Tape.sixteenths),
    ("0.0625", Tape.sixteenths),
    ("2/64", Tape.thirty_seconds),
    (".015625", Tape.sixty_fourths),
  )

  expect parse("{required}\ntape {value}").tape == tape
}

test "any other tape is a mistake, and so is a second one" {
  value = each("1/10", "16", "1/4", "1/128", "3/16", "0.0626", "0", "-1/16", "fine")
  expect mistake_in("{required}\ntape {value}") == (11, "tape must be 1/8, 1/16, 1/32 or 1/64")
  expect mistake_in("{required}\ntape 1/16\ntape 1/16") == (12, "tape was already given on line 11")
}

const untested = required.replace("test-bent 12\ntest-relaxed 15\n", "")

test "one piece is the same, given either way" {
  expect parse("{untested}\ntest 12 15") == parse(required)
}

test "test-bent with test-relaxed is one more piece" {
  expect parse("test 24 32\n{required}\ntest 12 12  # it kept all of its bend").stock.pieces
    == tested([(12_000_000, 12_000_000), (12_000_000, 15_000_000), (24_000_000, 32_000_000)])
}

test "there has to be a piece, and half of one is a mistake" {
  expect mistake_in(untested) == (none, "test-bent is missing")
  expect mistake_in("{untested}\ntest 24 32\ntest-bent 12") == (none, "test-relaxed is missing")
  expect mistake_in("{untested}\ntest 24 32\ntest-relaxed 15") == (none, "test-bent is missing")
}

test "a test line has just two lengths, and the relaxed is at least the bent" {
  values = each("", "24", "24 32 40", "0 32", "-24 32", "24 x", "24 1000001", "24 32 1/2")
  expect mistake_in("{required}\ntest {values}")
    == (
      11,
      "test takes a bent and a relaxed radius in inches, above 0 and up to a million, such as 12, 0.75 or 1-1/4",
    )
  expect mistake_in("{required}\ntest 24 23.999999")
    == (11, "the relaxed radius must be at least the bent one, since a bend opens as it relaxes")
}

test "a piece that was bent tighter has to end tighter" {
  expect mistake_in("{required}\ntest 10-1/2 15")
    == (none, "what was bent to 10.5 in must end tighter than what was bent to 12 in")
}
