// These tests run the real main on a simulated machine.
import server/scenarios { CommandResult, run_command }

const arch = """
  width 1
  thickness 3/4  # oak
  tightest-radius 6
  thinnest-layer 1/8
  test-bent 12
  test-relaxed 15
  clamps 4
  blocks 5
  point 0 0
  point 12 2
  point 24 0

  """

fn with_tool(scene: fn()) {
  scenarios.run(main, autostart: false, files: [("arch", arch)], scene)
}

test "a plan is printed, from a file or from standard input" with scenarios {
  with_tool(() => {
    result = run_command("arch")
    expect result.exit_code == 0 and result.stderr == ""
    expect result.stdout.starts_with("Layers:     none needed.")
    expect result.stdout.contains("Clamped:    blocks 1, 5. That takes 2 of the shop's 4 clamps.\n")
    expect run_command("-", input: arch) == result
  })
}

// With no clamps the strip stays straight, and misses by two thirds of the arch's rise.
test "a refusal prints no plan, and exits with 1" with scenarios {
  with_tool(() => {
    expect run_command("-", input: arch.replace("clamps 4", "clamps 0")) == CommandResult {
      exit_code: 1,
      stderr: "ribform: refused: the best form found with 5 blocks and 0 clamps misses the curve by 1.345 in, and the tolerance is 0.125 in. It can be done with 2 clamps.\n",
    }
  })
}

test "a job that can't be read exits with 2" with scenarios {
  with_tool(() => {
    expect run_command("x")
      == CommandResult { exit_code: 2, stderr: "ribform: \"x\": no such file or folder\n" }
    expect run_command("-", input: "")
      == CommandResult { exit_code: 2, stderr: "ribform: width is missing\n" }
    expect run_command("-", input: "\nwidth")
      == CommandResult { exit_code: 2, stderr: "ribform: line 2: width takes one value\n" }
    expect run_command("").exit_code == 2
  })
}

test "the help describes the job file" with scenarios {
  with_tool(() => {
    help = run_command("--help").stdout
    expect help.contains(each("tightest-radius R", "test BENT RELAXED", "evenly stiff", "tape M"))
  })
}

const dory_sample: [u8] = embed "../examples/dory.rib"

// Runs the dory example, with these lines in place of its own settings of the same names.
fn run_dory(settings: [Str]) -> CommandResult {
  names = settings.map(line => line.cut(' ').0)
  kept = dory_sample.utf8_lossy().lines().filter(line => not names.has(line.cut(' ').0))
  run_command("-", input: "{kept.join("\n")}\n{settings.join("\n")}\n")
}

test "a rib that 3 clamps bend solid is still solid with more" with scenarios {
  set_time_limit(120s)
  (thinnest, clamps) = each(("1/8", 3), ("1/8", 6), ("5/8", 3), ("5/8", 6), ("5/8", 12))
  with_tool(() => {
    result = run_dory(["tightest-radius 14-1/2", "thinnest-layer {thinnest}", "clamps {clamps}"])
    expect result.exit_code == 0 and result.stdout.starts_with("Layers:     none needed.")
  })
}

test "a job that 2 clamps can do isn't refused with more" with scenarios {
  set_time_limit(120s)
  clamps = each(2, 3, 4, 5, 6)
  with_tool(() => {
    expect run_dory(["blocks 6", "tolerance 1/16", "clamps {clamps}"]).exit_code == 0
  })
}

test "a rib that no number of clamps can bend is refused, with no advice" with scenarios {
  with_tool(() => {
    result = run_dory(["tightest-radius 30", "thinnest-layer 5/8"])
    expect result.exit_code == 1 and result.stdout == ""
    expect result.stderr.contains("would break") and result.stderr.ends_with("limit is 30 in.\n")
  })
}

test "spare clamps buy a closer rib" with scenarios {
  set_time_limit(120s)
  (clamps, miss) = each((2, "0.089"), (3, "0.041"), (6, "0.013"))
  with_tool(() => {
    expect run_dory(["clamps {clamps}"]).stdout.contains("ends within {miss} in of the curve")
  })
}

test "a refusal names the fewest clamps that get a plan" with scenarios {
  set_time_limit(120s)
  (first, second) = each(
    ("blocks 12", "tolerance 1/8"),
    ("blocks 6", "tolerance 1/16"),
    ("tightest-radius 14-1/2", "thinnest-layer 5/8"),
  )

  with_tool(() => {
    result = run_dory([first, second, "clamps 1"])
    expect result.exit_code == 1 and result.stdout == ""
    expect result.stderr.ends_with(" It can be done with 2 clamps.\n")
  })
}

// The dory example in wood that has little bend to spare, with a point added after one of its own.
fn run_dory_with(point: Str, after: Str) -> CommandResult {
  job = dory_sample.utf8_lossy()
    .replace("tightest-radius 6", "tightest-radius 12")
    .replace("thinnest-layer 1/8", "thinnest-layer 5/8")
    .replace("point {after}\n", "point {after}\npoint {point}\n")
  run_command("-", input: job)
}

fn block_table(plan_text: Str) -> Text { plan_text.split_text("\n\n")[1] }

test "a point that's close to another gets the dory's own form" with scenarios {
  set_time_limit(120s)
  (point, after, miss) = each(
    ("8-1/8 11/16", "8 5/8", "0.047"),
    ("15-1/16 2-5/8", "15 2-5/8", "0.025"),
    ("21-1/16 6-5/8", "21 6-5/8", "0.051"),
  )

  with_tool(() => {
    result = run_dory_with(point, after)
    expect result.exit_code == 0 and result.stdout.starts_with("Layers:     none needed.")
    expect result.stdout.contains("within {miss} in")
      and result.stdout.contains("7 of your 8 points")
    expect block_table(result.stdout)
      == block_table(run_command("-", input: dory_sample.utf8_lossy()).stdout)
  })
}

test "three points are too few if two of them are close" with scenarios {
  with_tool(() => {
    expect run_command("-", input: arch.replace("point 12 2", "point 15/16 0")) == CommandResult {
      exit_code: 1,
      stderr: "ribform: refused: the curve needs three points that aren't close together.\n",
    }

    expect run_command("-", input: arch.replace("point 12 2", "point 1 1/4")).exit_code == 0
  })
}

test "a point that's left out and is off the curve is refused" with scenarios {
  with_tool(() => {
    expect run_dory_with("21-3/8 6-1/4", after: "21 6-5/8") == CommandResult {
      exit_code: 1,
      stderr: "ribform: refused: point 5 is 0.531 in off the curve through the others, and the tolerance is 0.125 in.\n",
    }
  })
}

fn run_arch_through(points: Str) -> CommandResult {
  lines = points.words().map(pair => "point {pair.replace(",", " ")}\n")
  run_command("-", input: arch.cut_text("point").0 + lines.join(""))
}

test "the furthest such point is named, or the first in a tie, with its distance rounded up"
    with scenarios {
  (points, message) = each(
    ("0,0 1/4,0.2 12,0 12.3,-0.2501 24,0", "point 4 is 0.251 in off"),
    ("0,0 0.1,0.3 12,0 12.3,-0.3 24,0", "point 2 is 0.300 in off"),
    ("0,0 9,12 9.4,11.7 18,24 17.6,24.3 27,36", "point 3 is 0.500 in off"),
    // 37.3783 from the center of an arch of 37
    ("0,0 0.3,0.5 12,2 23.7,0.5 24,0", "point 2 is 0.379 in off"),
    ("0,0 12,0 24.125001,0 24,0", "point 3 is 0.126 in off"),
  )

  with_tool(() => { expect run_arch_through(points).stderr.contains(message) })
}

test "a point that's exactly at the tolerance gets a plan, if the rib is exact" with scenarios {
  with_tool(() => {
    expect run_arch_through("0,0 9,12 9.1,11.925 27,36").stdout.contains("within 0.125 in")
  })
}

test "points close to both ends are left out, and the final one is kept" with scenarios {
  set_time_limit(120s)
  job = dory_sample.utf8_lossy().replace("point 0 0\n", "point 0 0\npoint 1/16 1/16\n")
  with_tool(() => {
    result = run_command("-", input: "{job.replace("radius 6", "radius 12")}point 27-13/16 26\n")
    expect result.stdout.starts_with("Layers:     none needed.")
    expect result.stdout.contains("7 of your 9 points")
  })
}

test "a model's rib keeps points that are less than an inch apart" with scenarios {
  job = """
    width 1/8
    thickness 1/32
    tightest-radius 1/2
    thinnest-layer 1/32
    test-bent 2
    test-relaxed 2-1/4
    clamps 6
    blocks 9
    overhang 1/2
    tolerance 1/64
    point 0 0
    point 3/4 1/8
    point 1-1/2 0
    """
  with_tool(() => {
    result = run_command("-", input: job)
    expect result.exit_code == 0 and not result.stdout.contains("drawn through")
  })
}

// Runs the dory example with these test pieces in place of its own.
fn run_dory_in(pieces: [Str]) -> CommandResult {
  job = dory_sample.utf8_lossy()
    .replace("test-bent 12\ntest-relaxed 14-1/2", pieces.join("\n"))
    .replace("thinnest-layer 1/8", "thinnest-layer 5/8")
  run_command("-", input: job)
}

test "one piece on a test line gets the same plan or refusal as before" with scenarios {
  with_tool(() => {
    expect run_dory_in(["test 12 14-1/2"]) == run_dory(["thinnest-layer 5/8"])
    job = dory_sample.utf8_lossy()
      .replace("test-bent 12\ntest-relaxed", "test 12")
      .replace("radius 6\nthinnest-layer 1/8", "radius 30\nthinnest-layer 5/8")
    result = run_command("-", input: job)
    expect result.exit_code == 1 and result.stdout == ""
    expect result.stderr.contains("a radius of 15.438 in near block 7, and the limit is 30 in.")
  })
}

test "several pieces get a form of their own, in whatever order they're given" with scenarios {
  set_time_limit(120s)
  with_tool(() => {
    result = run_dory_in(["test 12 14-1/2", "test 24 32", "test 48 72"])
    expect result.exit_code == 0
    expect run_dory_in(["test 48 72", "test-relaxed 32", "test 12 14-1/2", "test-bent 24"])
      == result
    expect block_table(result.stdout) != block_table(run_dory_in(["test 12 14-1/2"]).stdout)
  })
}

test "pieces that make no sense exit with 2" with scenarios {
  with_tool(() => {
    expect run_dory_in(["test 12 14-1/2", "test 10 14", "test 24 32", "test 10 15", "test 30 31"])
      == CommandResult {
        exit_code: 2,
        stderr: "ribform: what was bent to 10 in must end tighter than what was bent to 12 in\n",
      }

    result = run_dory_in(["test 12 14-1/2", "test 24 23"])
    expect result.exit_code == 2 and result.stdout == ""
    expect result.stderr.starts_with("ribform: line 9: the relaxed radius must be")
  })
}

// A quarter of a circle of 25, which takes a solid strip to a radius of about 17.5 in this wood. At
// the harder piece's share it would be 21.7, and at the gentler one's 12.1.
fn run_quarter_circle(limit: Str, thinnest: Str) -> CommandResult {
  job = """
    width 1-1/4
    thickness 5/8
    tightest-radius {limit}
    thinnest-layer {thinnest}
    test 30 60
    test 8 9
    clamps 6
    blocks 12
    point 0 0
    point 7 1
    point 15 5
    point 20 10
    point 24 18
    point 25 25
    """
  run_command("-", input: job)
}

test "layers and refusals go by the share at the rib's own bend" with scenarios {
  set_time_limit(120s)
  with_tool(() => {
    expect run_quarter_circle("16", "5/8").stdout.starts_with("Layers:     none needed.")
    expect run_quarter_circle("38", "5/16").stdout.contains("Glue 2 layers")
    result = run_quarter_circle("19-1/2", "5/8")
    expect result.exit_code == 1 and result.stdout == ""
    expect result.stderr.contains("the strip would break.")
  })
}

test "pieces that were bent alike get their mean's plan, and a spread that may pass the tolerance"
    with scenarios {
  set_time_limit(120s)
  (other, off) = each(("", "0.27"), ("test 24 32", "0.15"))
  with_tool(() => {
    result = run_dory_in(["test-bent 12", "test-relaxed 14", other, "test 12 15"])
    spread = "Spread:     your pieces differ enough to put the rib {off} in off the curve.\n"
    expect result.exit_code == 0 and result.stdout.contains(spread)
    expect result.stdout.replace(spread, "") == run_dory_in(["test 12 14-1/2", other]).stdout
  })
}

test "pieces that ended alike too have the plan's miss as their spread" with scenarios {
  with_tool(() => {
    expect run_dory_in(["test 12 14-1/2", "test 12 14-1/2"]).stdout.contains(
      "of its bend, and ends within 0.013 in of the curve.\nSpread:     your pieces differ enough to put the rib 0.02 in off"
    )
  })
}

fn run_with_two_clamps(lines: [Str]) -> CommandResult {
  stock = "width 1-1/4\nthickness 5/8\ntightest-radius 6\nthinnest-layer 1/8\ntest 12 14-1/2"
  run_command("-", input: "{stock}\nclamps 2\n{lines.join("\n")}\n")
}

test "with a tape, the positions are its marks" with scenarios {
  lines = ["blocks 7", "tape 1/16", "point 0 0", "point 10 0", "point 20-1/4 0"]
  stdout = """
    Layers:     none needed. Bend one solid strip, 1.25 in wide and 0.625 in thick.
    Length:     32.3 in from the first block to the last, plus some to grip.
    Tightest:   no bend at all. The limit is 6 in.
    Springback: the rib keeps 83.1% of its bend, and ends within 0.001 in of the curve.

    Block     x in  y in  Push lb  Clamp lb
        1        0     0      0.0
        2        6     0      0.0
        3  11-1/16     0      0.0
        4   16-1/8     0      0.0
        5  21-3/16     0      0.0
        6   26-1/4     0      0.0
        7   32-1/4     0      0.0

    Clamped:    no blocks. That takes 0 of the shop's 2 clamps.
    Idle:       no blocks.
    Rib:        mark the strip at block 2. The rib is the next 20.25 in of its outside face.

    Each position is where a block's rounded face meets the strip's inside face.
    The outside face is on the left, going from your first point to your last.
    Forces are for an assumed modulus of 300,000 psi.

    """
  with_tool(() => {
    expect run_with_two_clamps(lines) == CommandResult { exit_code: 0, stdout }
  })
}

test "they may be as fine as sixty-fourths" with scenarios {
  lines = [
    "blocks 5", "overhang 3/4", "tape 0.015625", "point 0 0", "point 12 0", "point 24-1/32 0",
  ]
  with_tool(() => {
    text = run_with_two_clamps(lines).stdout
    expect text.contains(each("25.6 in from", "no bend at all", "within 0.001 in", "next 24.03 in"))
    expect block_table(text) == """
      Block      x in  y in  Push lb  Clamp lb
          1         0     0      0.0
          2       3/4     0      0.0
          3  12-49/64     0      0.0
          4  24-25/32     0      0.0
          5  25-17/32     0      0.0
      """
  })
}

test "a bent rib gets a plan on a tape, unless it would break" with scenarios {
  set_time_limit(120s)
  with_tool(() => {
    arched = ["blocks 6", "tolerance 1/2", "tape 1/32", "point 0 0", "point 18 2-1/2", "point 36 0"]
    expect run_with_two_clamps(arched).exit_code == 0
    result = run_dory(["tightest-radius 30", "thinnest-layer 5/8", "tape 1/16"])
    expect result.exit_code == 1 and result.stdout == ""
    expect result.stderr.contains("the strip would break.")
  })
}

test "a tape that I can't have exits with 2" with scenarios {
  with_tool(() => {
    expect run_with_two_clamps(["tape 1/10", "point 0 0", "point 12 2", "point 24 0"])
      == CommandResult {
        exit_code: 2,
        stderr: "ribform: line 7: tape must be 1/8, 1/16, 1/32 or 1/64\n",
      }
  })
}

test "the dory gets its nearest sixteenths, and no more clamps than it needs" with scenarios {
  set_time_limit(120s)
  with_tool(() => {
    text = run_dory(["clamps 12", "tape 1/16"]).stdout
    expect text.contains("\n    5  13-15/16    14-1/4 ")
      and text.contains("takes 4 of the shop's 12")
  })
}
