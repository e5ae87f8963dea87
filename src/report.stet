// Words a plan or a refusal for the builder.
import unicode
import ./form { Bend }
import ./inches { Distance }
import ./job { Job }
import ./plan { Plan, Refusal, Role, Station }
import ./springback
import ./wood

pub fn plan_text(job: Job, plan: Plan) -> Text {
  [strip_section(job, plan), blocks_section(job, plan), summary_section(job, plan)].join("\n")
}

fn strip_section(job: Job, plan: Plan) -> Text {
  """
    Layers:     {layers_text(job, plan.layers)}
    Length:     {rounded_up(plan.strip_length, 1)} in from the first block to {end_text(plan)}, plus some to grip.
    Tightest:   {bend_text(plan.tightest)}. The limit is {limit_text(job, plan.layers)} in.
    Springback: the rib keeps {kept_text(job, plan)}, and ends within {rounded_up(plan.worst_miss, 3)} in of the curve.
    {untested_line(job, plan)}{spread_line(plan)}
    """
}

fn kept_text(job: Job, plan: Plan) -> Text {
  half = inches.to_float(job.stock.thickness) / 2.0
  bend = 1.0 / (inches.to_float(as_printed(plan.tightest)) + half)
  percent = 100.0 * springback.of(job.stock, plan.layers).share_of(bend)
  which = if job.stock.pieces.batches.size > 1 { "tightest bend" } else { "bend" }
  "{fixed(percent, 1)}% of its {which}"
}

fn untested_line(job: Job, plan: Plan) -> Text {
  [tightest, .., gentlest] = job.stock.pieces.batches else return ""
  if is_unbent(plan.tightest) { return "" }
  radius = wood.like_solid_radius(job.stock, plan.layers, as_printed(plan.tightest))
  if tightest.bent <= radius <= gentlest.bent { return "" }
  shown = (F64(radius) / F64(inches.per_inch)).without_exponent()
  "Untested:   no piece was bent like the tightest bend. Try one at {shown} in.\n"
}

// It goes by way of thousandths, since 100 times a float of 0.07 is a little more than 7.
fn spread_line(plan: Plan) -> Text {
  spread = plan.spread else return ""
  hundredths = ((spread * 1000.0).ceil() / 10.0).ceil()
  "Spread:     your pieces differ enough to put the rib {fixed(hundredths / 100.0, 2)} in off the curve.\n"
}

fn end_text(plan: Plan) -> Text {
  if plan.run_on == 0.0 { return "the last" }
  "the rib's end, {rounded_up(plan.run_on, 1)} in past the last"
}

fn layers_text(job: Job, layers: wood.Layers) -> Text {
  section = "{inches.show(job.stock.width)} in wide and {inches.show(job.stock.thickness / layers)} in thick"
  if layers == 1 { return "none needed. Bend one solid strip, {section}." }
  "a solid strip would break. Glue {layers} layers on the form, each {section}."
}

fn blocks_section(job: Job, plan: Plan) -> Text {
  var rows: List<List<Text>> = [["Block", "x in", "y in", "Push lb", "Clamp lb"]]
  for at, station in plan.stations {
    (x, y) =
      (position_text(job, plan, station.position.x), position_text(job, plan, station.position.y))
    place: List<Text> = ["{at + 1}", x, y]
    rows.push(place + role_cells(station.role))
  }

  unicode.format_table(rows, [:right, :right, :right, :right, :right])
}

fn position_text(job: Job, plan: Plan, position: F64) -> Text {
  tape = job.tape else return fixed(position, plan.places)
  tape.show(tape.nearest(position))
}

fn role_cells(role: Role) -> List<Text> {
  match role {
    :pushes(force) => [rounded_up(force, 1)]
    :clamped(force) => ["", rounded_up(force, 1)]
    :idle(gap) => ["", "", "idle, {rounded_up(gap, 3)} in clear"]
  }
}

fn summary_section(job: Job, plan: Plan) -> Text {
  clamped = numbers_where(plan.stations, role => role is :clamped(_))
  idle = numbers_where(plan.stations, role => role is :idle(_))
  modulus = (job.stock.modulus else wood.assumed_modulus).with_commas()
  glue_note = if plan.layers > 1 { " They don't include pressure for the glue." } else { "" }
  source = if job.stock.modulus is none { "an assumed" } else { "a" }
  """
    Clamped:    {clamped}. That takes {plan.clamp_count()} of the shop's {job.clamps.with_noun("clamp", "clamps")}.
    Idle:       {idle}.
    Rib:        mark the strip at block 2. The rib is the next {fixed(plan.rib_length, 2)} in of its outside face.

    Each position is where a block's rounded face meets the strip's inside face.
    The outside face is on the {plan.outside.name}, going from your first point to your last.
    {left_out_line(job, plan)}Forces are for {source} modulus of {modulus} psi.{glue_note}

    """
}

fn left_out_line(job: Job, plan: Plan) -> Text {
  if plan.points_left_out == 0 { return "" }
  given = job.points.size
  "The curve is drawn through {given - plan.points_left_out} of your {given} points. The miss covers them all.\n"
}

fn numbers_where(stations: [Station], is_wanted: fn(Role) -> Bool) -> Text {
  var numbers = List<Text>()
  for at, station in stations {
    if is_wanted(station.role) { numbers.push("{at + 1}") }
  }

  match numbers.size {
    0 => "no blocks"
    1 => "block {numbers[0]}"
    else => "blocks {numbers.join(", ")}"
  }
}

pub fn refusal_text(job: Job, refusal: Refusal) -> Text {
  shop = "{job.blocks} blocks and {job.clamps.with_noun("clamp", "clamps")}"
  match refusal {
    :no_curve(:too_few_points) => "the curve needs three points that aren't close together."
    :no_curve(:not_smooth) => "no smooth curve passes through the points. Check their order."
    :stray_point(point) => "point {point.number} is {fixed(inches.to_float(point.off.round_up(1000)), 3)} in off the curve through the others, and the tolerance is {inches.show(job.tolerance)} in."
    :too_tight(layers, bend) => {
      even = if layers > 1 { ", even as {layers} layers" } else { "" }
      "the strip would break{even}. It has to bend to {bend_text(bend)}, and the limit is {limit_text(job, layers)} in."
    }
    :not_held => "no way was found to hold the strip on a form with {shop}."
    :collides => "the strip would run into itself or the back of its form. Try a shorter overhang, or a rib in two pieces."
    :misses(by) => "the best form found with {shop} misses the curve by {rounded_up(by, 3)} in, and the tolerance is {inches.show(job.tolerance)} in."
  }
}

// A sentence to add to a refusal, or nothing. Even a bend that's too tight can come of too few
// clamps.
pub fn advice_text(refusal: Refusal, clamps_that_would_do: Int?) -> Text {
  if clamps_that_would_do is some(clamps) {
    return " It can be done with {clamps.with_noun("clamp", "clamps")}."
  }

  match refusal {
    :not_held | :misses(_) =>
      " More clamps wouldn't help. Check the points, or try more blocks or a wider tolerance."
    :no_curve(_) | :stray_point(_) | :too_tight(_, _) | :collides => ""
  }
}

// A radius is rounded down, so that one past the limit never looks as if it's within it.
fn as_printed(bend: Bend) -> Distance { bend.radius - bend.radius % 1000 }

fn is_unbent(bend: Bend) -> Bool { bend.radius == inches.at_most(F64.infinity()) }

fn bend_text(bend: Bend) -> Text {
  if bend.radius <= 0 { return "a sharp corner near block {bend.nearest_block + 1}" }
  if is_unbent(bend) { return "no bend at all" }
  "a radius of {inches.show(as_printed(bend))} in near block {bend.nearest_block + 1}"
}

fn limit_text(job: Job, layers: wood.Layers) -> Text {
  inches.show(wood.least_radius(job.stock, layers))
}

// Adding zero keeps a tiny negative number from showing as -0.
fn fixed(number: F64, places: u8) -> Text { (number.round_to(places) + 0.0).to_fixed(places) }

// For a number that mustn't look smaller than it is, such as a force, a gap or a miss.
fn rounded_up(number: F64, places: u8) -> Text {
  scale = 10.0.powi(places)
  ((number * scale).ceil() / scale).to_fixed(places)
}
