import vectors { vec2 }
import ./helpers { arc, job_for, tested }
import ./job { Stock }
import ./pieces { TestPiece }
import ./tape { Tape }

fn sample() -> Plan {
  Plan {
    layers: 1,
    stations: [
      Station { position: vec2(0.0, 0.0), role: :clamped(12.31) },
      Station { position: vec2(-1.5, 5.0004), role: :pushes(140.0) },
      Station { position: vec2(10.0, 9.0), role: :idle(0.00001) },
      Station { position: vec2(20.0, -1e-15), role: :clamped(0.001) },
    ],
    places: 3,
    tightest: Bend { radius: 7_123_999, nearest_block: 1 },
    worst_miss: 0.0301,
    spread: none,
    rib_length: 30.004,
    strip_length: 42.01,
    run_on: 0.0,
    outside: :left,
    points_left_out: 0,
  }
}

test "a plan's text, with nothing rounded to look safer than it is" {
  expect plan_text(job_for(arc(20.0, 90.0, 2), clamps: 4), sample()) == """
    Layers:     none needed. Bend one solid strip, 1 in wide and 0.75 in thick.
    Length:     42.1 in from the first block to the last, plus some to grip.
    Tightest:   a radius of 7.123 in near block 2. The limit is 1 in.
    Springback: the rib keeps 80.0% of its bend, and ends within 0.031 in of the curve.

    Block    x in   y in  Push lb  Clamp lb
        1   0.000  0.000               12.4
        2  -1.500  5.000    140.0
        3  10.000  9.000                     idle, 0.001 in clear
        4  20.000  0.000                0.1

    Clamped:    blocks 1, 4. That takes 2 of the shop's 4 clamps.
    Idle:       block 3.
    Rib:        mark the strip at block 2. The rib is the next 30.00 in of its outside face.

    Each position is where a block's rounded face meets the strip's inside face.
    The outside face is on the left, going from your first point to your last.
    Forces are for an assumed modulus of 300,000 psi.

    """
}

test "a rib that ends past the last block says so" {
  expect plan_text(job_for(arc(20.0, 90.0, 2)), Plan { ..sample(), run_on: 3.01 }).contains(
    "42.1 in from the first block to the rib's end, 3.1 in past the last, plus some to grip.\n"
  )
}

test "positions have as many places as the plan needs" {
  text = plan_text(job_for(arc(20.0, 90.0, 2)), Plan { ..sample(), places: 4 })
  expect text.contains("\n    2  -1.5000  5.0004    140.0\n")
}

test "with a tape, the positions are fractions, and nothing else changes" {
  plain = job_for(arc(20.0, 90.0, 2))
  sections = plan_text(Job { ..plain, tape: :sixteenths }, sample())
    .split_text("\n\n")
    .map(text => copy text)
  expect sections[1] == """
    Block    x in  y in  Push lb  Clamp lb
        1       0     0               12.4
        2  -1-1/2     5    140.0
        3      10     9                     idle, 0.001 in clear
        4      20     0                0.1
    """
  for at in [0, 2, 3] {
    expect sections[at] == plan_text(plain, sample()).split_text("\n\n")[at]
  }
}

test "a plan says how many points its curve is drawn through, if any were left out" {
  expect plan_text(job_for(arc(20.0, 90.0, 7)), Plan { ..sample(), points_left_out: 1 }).contains(
    "your last.\nThe curve is drawn through 7 of your 8 points. The miss covers them all.\nForces are for"
  )
}

test "each refusal's text" {
  job = job_for(arc(20.0, 90.0, 2), clamps: 1)
  expect refusal_text(job, :too_tight(1, Bend { radius: 999_999, nearest_block: 4 }))
    == "the strip would break. It has to bend to a radius of 0.999 in near block 5, and the limit is 1 in."
  expect refusal_text(job, :too_tight(1, Bend { radius: -5, nearest_block: 4 }))
    .contains("a sharp corner")
  expect refusal_text(job, :not_held)
    == "no way was found to hold the strip on a form with 15 blocks and 1 clamp."
  expect refusal_text(job, :misses(0.12501))
    == "the best form found with 15 blocks and 1 clamp misses the curve by 0.126 in, and the tolerance is 0.125 in."
}

test "advice says whether more clamps would help" {
  tight = Refusal.too_tight(1, Bend { radius: 5, nearest_block: 0 })
  expect advice_text(tight, 4) == " It can be done with 4 clamps."
  expect advice_text(tight, none) == ""
  expect advice_text(:not_held, none).starts_with(" More clamps wouldn't help.")
}

test "layers are named, with their own limit" {
  job = job_for(arc(20.0, 90.0, 2))
  text = plan_text(job, Plan { ..sample(), layers: 4 })
  expect text.starts_with(
    "Layers:     a solid strip would break. Glue 4 layers on the form, each 1 in wide and 0.1875 in thick.\n"
  )
  expect text.contains("The limit is 0.25 in.") and text.contains("keeps 98.8%")
  expect text.ends_with("psi. They don't include pressure for the glue.\n")
  expect refusal_text(job, :too_tight(5, Bend { radius: 100_000, nearest_block: 4 }))
    == "the strip would break, even as 5 layers. It has to bend to a radius of 0.1 in near block 5, and the limit is 0.2 in."
}

// The strip is 3/4 thick. These centerlines went from 10 to 12.5, and from 20 to 32.
const two_radii: List<(inches.Length, inches.Length)> = [
  (9_625_000, 12_125_000),
  (19_625_000, 31_625_000),
]

fn text_with(radii: [(inches.Length, inches.Length)], plan: Plan) -> Text {
  job = job_for(arc(20.0, 90.0, 2))
  plan_text(Job { ..job, stock: Stock { ..job.stock, pieces: tested(radii) } }, plan)
}

fn bent_to(radius: Distance, layers: wood.Layers = 1) -> Plan {
  Plan { ..sample(), layers, tightest: Bend { radius, nearest_block: 1 } }
}

test "with several bent radii, the share is the one at the tightest bend" {
  (radius, layers, percent) = each(
    (7_000_000, 1, "80.0"),
    (12_125_000, 1, "75.6"),
    (30_000_000, 1, "62.5"),
    (5_875_000, 2, "93.9"),
    (1_000_000_000_000, 1, "62.5"),
  )

  expect text_with(two_radii, bent_to(radius, layers)).contains(
    "\nSpringback: the rib keeps {percent}% of its tightest bend, and ends within 0.031 in"
  )
}

test "a tightest bend that no piece was bent like is pointed out" {
  (radius, layers, to_try) = each(
    (9_624_999, 1, "9.624"),
    (19_626_000, 1, "19.626"),
    (4_624_000, 2, "9.623"),
    (25_875_900, 2, "52.125"),
    (12_000_000, 2, "24.375"),
    (900_000_000_000, 3, "2700000.75"),
  )

  expect text_with(two_radii, bent_to(radius, layers)).contains(
    "of the curve.\nUntested:   no piece was bent like the tightest bend. Try one at {to_try} in.\n\nBlock"
  )
}

test "one that's in the pieces' range isn't, and nor is an unbent strip" {
  (radius, layers) = each((9_625_000, 1), (19_625_999, 1), (4_625_000, 2), (1_000_000_000_000, 1))
  expect text_with(two_radii, bent_to(radius, layers)).contains("of the curve.\n\nBlock")
}

test "pieces with just one bent radius get the words for one piece" {
  text = text_with([(11_625_000, 14_000_000), (11_625_000, 15_250_000)], sample())
  expect text.contains("keeps 80.0% of its bend, and") and not text.contains("Untested")
}

test "the spread comes next, rounded up to a hundredth" {
  (spread, shown) = each((0.26001, "0.27"), (0.07, "0.07"), (0.0, "0.00"), (1.5, "1.50"))
  line = "Spread:     your pieces differ enough to put the rib {shown} in off the curve.\n\nBlock"
  expect text_with(two_radii, Plan { ..bent_to(12_000_000), spread }).contains("the curve.\n{line}")
  expect text_with(two_radii, Plan { ..bent_to(7_000_000), spread }).contains("at 7 in.\n{line}")
}

// Most of these are absurd, and have to be refused in words.
type Few = Int where 0 <= it <= 4

table Extreme | length: inches.Length {
  usual       | 1_000_000
  tiny        | 1
  small       | 100_000
  large       | 30_000_000
  huge        | 1_000_000_000_000
}

test "any job gets a plan or a refusal, with real numbers in it" (
  corners: [(i8, i8); 4],
  sizes: [Extreme; 7],
  clamps: Few,
  tape: Tape,
) {
  set_time_limit(120s)
  scale = sizes[0].length.ceil_div(200)
  stock = Stock {
    width: 1_000_000,
    thickness: sizes[1].length,
    tightest_radius: sizes[2].length,
    thinnest_layer: sizes[3].length,
    pieces: tested([(min(sizes[4].length, 25_000_000), 30_000_000)]),
  }

  job = Job {
    stock,
    points: corners.map(((x, y)) => (scale * Int(x), scale * Int(y))),
    clamps,
    blocks: 6,
    overhang: sizes[5].length,
    tolerance: sizes[6].length,
  }

  for order in [job, Job { ..job, tape }] {
    text = plan_text(order, plan.make(order)) catch e { refusal_text(order, e.reason) }
    expect not text.contains("NaN") and not text.lower_ascii().contains("inf")
  }
}

type Extremes = List<(Extreme, Extreme)> where 2 <= it.size <= 4

test "so does one with any pieces that are in order" (
  radii: Extremes,
  sizes: [Extreme; 2],
  is_straight: Bool,
) {
  set_time_limit(120s)
  given = radii.map(((a, b)) => TestPiece {
    bent: min(a.length, b.length),
    relaxed: max(a.length, b.length),
  })

  found = pieces.gather(given) catch _ { return }
  plain = job_for(
    arc(if is_straight { 900_000.0 } else { 20.0 }, if is_straight { 0.001 } else { 40.0 }, 4)
  )
  stock = Stock { ..plain.stock, thickness: sizes[0].length, pieces: found }
  job = Job { ..plain, stock, blocks: 6, tolerance: sizes[1].length }
  text = plan_text(job, plan.make(job)) catch e { refusal_text(job, e.reason) }
  expect not text.contains("NaN") and not text.lower_ascii().contains("inf")
}
