import vectors { vec2 }
import ./drawn { sparse_and_crowded_jobs }
import ./helpers { measured }

fn arch(rise: inches.Distance, outside: Side?) -> Wanted {
  through([(5_000_000, 0), (15_000_000, rise), (25_000_000, 0)], outside)
}

test "the outside is where the curve bulges, whichever way it's drawn" {
  expect arch(3_000_000, none).outside == :left
  expect arch(-3_000_000, none).outside == :right
  expect arch(-3_000_000, none).line == arch(3_000_000, none).line
}

test "the builder can put the outside in the hollow" {
  hollow = arch(3_000_000, :right)
  expect hollow.outside == :right and polyline.turn(hollow.line, 100) > 0.0
}

table Spacing | steps: Int {
  ends_only   | 1
  sparse      | 5
  close       | 100
  traced      | 2000
}

type Degrees = Int where 5 <= it <= 20

// Each stretch of the circle has its own spacing. The middles of the line's pieces are checked,
// since that's where a long piece cuts the corner.
test "points on a circle give that circle, however they're spaced" (
  stretches: [(Spacing, Degrees); 3],
) {
  var points: List<Point> = [vec2(0.0, 0.0)], start = 0
  for (spacing, degrees) in stretches {
    for step in 1..=spacing.steps {
      angle = (F64(start) + F64(degrees * step) / F64(spacing.steps)).to_radians()
      points.push(vec2(20.0 * angle.sin(), 20.0 * angle.cos() - 20.0))
    }

    start += degrees
  }

  line = through(measured(points), :left).line
  for at in 1..line.size {
    expect (line[at - 1].mix(line[at], 0.5) - vec2(0.0, -20.0)).length().is_near(20.0, 0.005)
  }
}

test "the curve is the one through the kept points alone" (seed: u16, outside: Side?) {
  (sparse, crowded) = sparse_and_crowded_jobs(seed)
  (expected, curve) = (through(sparse.points, outside), through(crowded.points, outside))
  expect curve.line == expected.line and curve.outside == expected.outside
}
