// Puts the blocks on the builder's baseline, and decides how finely their positions are printed.
//
// The builder sets the blocks where the text says, and not where the search left them. A thousandth
// of an inch is usually fine enough. It isn't if the blocks are close together, or if the plan only
// just keeps its tolerance or its bending limit.
import vectors { vec2 }
import ./clamping { Aim }
import ./form { Form, Trial }
import ./inches
import ./polyline { Point }
import ./strip { Contact }

// Lengths are only read to a millionth, so no more is printed.
pub const most_places: u8 = 6
pub type Places = u8 where 3 <= it <= most_places

// Rounding may change a force by this share of the largest one, and a gap by this many inches.
const force_slack = 0.05
const gap_slack = 0.01

// It may change the miss by this many inches, and the tightest radius by this share.
const miss_slack = 0.004
const radius_slack = 0.015

fn baseline_angle(points: [Point]) -> F64 {
  baseline = points[points.size - 1] - points[0]
  baseline.y.atan2(baseline.x)
}

// Slides and turns the points, so that the first is at the origin and the last is on the x axis.
pub fn on_baseline(points: [Point]) -> List<Point> {
  rotation = polyline.direction(-baseline_angle(points))
  points.map(point => (point - points[0]).rotate(rotation))
}

// Undoes `on_baseline`, for any points that are measured from the baseline of `positions`.
pub fn off_baseline(points: [Point], positions: [Point]) -> List<Point> {
  back = polyline.direction(baseline_angle(positions))
  points.map(point => positions[0] + point.rotate(back))
}

// On the rounded blocks, the miss and the tightest bend are close to what they are on the exact
// ones.
pub spec fn keeps_the_figures(
  form: Form,
  trial: Trial,
  positions: [Point],
  places: Places,
) -> Bool {
  exact = inches.to_float(form.tightest_bend(trial.shape.line).radius)
  form.shifted(trial, errors(positions, places)) is some(rounded)
    and rounded.worst_miss().is_near(trial.worst_miss(), 0.004)
    and form.overall_miss(rounded).is_near(form.overall_miss(trial), 0.004)
    and inches.to_float(form.tightest_bend(rounded.shape.line).radius).is_near(exact, 0.015 * exact)
}

// The fewest decimal places at which the form still does what the plan says.
pub fn places_needed(form: Form, trial: Trial, positions: [Point], aim: Aim) -> Places {
  claim result == most_places or keeps_the_figures(form, trial, positions, result)

  exact_radius = inches.to_float(form.tightest_bend(trial.shape.line).radius)
  exact_miss = form.overall_miss(trial)
  for places in u8(3)..most_places {
    rounded = form.shifted(trial, errors(positions, places)) else continue

    // The strip doesn't see the part of an error that's along it, so this is kept in hand for that.
    margin = 0.1.powi(places)
    radius = form.tightest_bend(rounded.shape.line).radius

    // A point may set the miss, while the curve has the less room once its error is allowed for.
    miss = form.overall_miss(rounded)
    growth = max(miss - exact_miss, rounded.worst_miss() - trial.worst_miss())
    if exact_miss + growth + margin <= aim.tolerance
        and radius - inches.at_most(margin) >= aim.least_radius
        and rounded.worst_miss().is_near(trial.worst_miss(), miss_slack)
        and miss.is_near(exact_miss, miss_slack)
        and inches.to_float(radius).is_near(exact_radius, radius_slack * exact_radius)
        and contacts_agree(trial.shape.contacts, rounded.shape.contacts) {
      return places
    }
  }

  most_places
}

// How far each block moves if its position on the baseline is rounded.
pub fn errors(positions: [Point], places: u8) -> List<Point> {
  back = polyline.direction(baseline_angle(positions))
  on_baseline(positions).map(exact => {
    (vec2(exact.x.round_to(places), exact.y.round_to(places)) - exact).rotate(back)
  })
}

fn contacts_agree(exact: [Contact], rounded: [Contact]) -> Bool {
  largest = exact.map(contact => contact.force().abs()).max() else panic("a form has blocks")
  for at, contact in exact {
    if not rounded[at].force().is_near(contact.force(), force_slack * largest) { return false }
    if not rounded[at].gap().is_near(contact.gap(), gap_slack) { return false }
  }

  true
}
