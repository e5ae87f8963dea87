// ribform JOB
//
// Reads a job file, and prints the plan for its bending form.
import cli
import io
import system
import ./job
import ./plan
import ./report

// Plans a form for steam-bending a rib, so that it springs back to the wanted curve.
//
// JOB is a file, or - for standard input, with one setting on each line. Lengths are in inches,
// such as 12, 0.75 or 1-1/4, and # begins a comment.
//
//   width W, thickness T   the strip's section. It bends across its thickness
//   tightest-radius R      the smallest inside radius that the solid strip survives
//   thinnest-layer T       the thinnest layer that the shop can cut
//   test BENT RELAXED      one or more: a test piece's inside radius on its form, and once let go
//   clamps N               how many the shop owns
//   point X Y              three or more, in order, along the rib's outside face
//
// Test pieces have the stock's full thickness. Each place on the strip springs back by its own
// bend, but the strip's shape and forces on the form still take the wood as evenly stiff.
//
// These are optional:
//
//   test-bent R            with test-relaxed R, one more test piece, or the only one
//   blocks N               how many the form has, from 5 to 100 (15)
//   overhang L             extra strip at each end, for leverage (6)
//   tolerance D            how far the rib may be from the curve (1/8)
//   modulus PSI            the steamed wood's stiffness, for the forces (300000)
//   outside left|right     the outside face's side of the curve (where it bulges)
//   tape M                 put the blocks on a tape's marks, of 1/8, 1/16, 1/32 or 1/64
data Options { job: cli.FileOrDash }

Options is cli.Cli { job as "JOB" }

const refused = 1
const bad_input = 2
const output_lost = 3

// Prints the message on standard error, with any control characters escaped, and returns the code.
fn stop(exit_code: u8, message: Str) -> u8 {
  io.report(exit_code, "ribform: {system.unquoted_line(message)}")
}

fn main() -> u8 {
  // What's printed is the plan for the job that was read, so `plan.make`'s claims cover it.
  claim before plan.make(order) {
    any job.parse(_) returned parsed { identical(order, parsed) }
  }

  claim after job.parse(_) returned _ { plan.make called }
  claim every plan.make(order) returned made {
    if result == 0 { io.printed() == report.plan_text(order, made).bytes }
  }

  claim before io.with_stdout(_) { plan.make returned _ }
  claim if plan.make failed { result == refused and io.printed() == "".bytes }

  options = cli.read<Options>("ribform") catch e { return cli.report(e) }
  bytes = io.reader_or_stdin(options.job.path()).read_all() catch e {
    return stop(bad_input, "{e}")
  }

  // An old editor's degree sign in a comment does no harm, and anywhere else it's reported.
  wanted = job.parse(bytes.utf8_lossy()) catch mistake {
    line = mistake.line else return stop(bad_input, mistake.message)
    return stop(bad_input, "line {line}: {mistake.message}")
  }

  made = plan.make(wanted) catch e {
    advice = report.advice_text(e.reason, e.clamps_that_would_do)
    return stop(refused, "refused: {report.refusal_text(wanted, e.reason)}{advice}")
  }

  io.with_stdout(add => add(report.plan_text(wanted, made))) catch e {
    return stop(output_lost, "the output is incomplete: {e.text()}")
  }

  0
}
