// What a builder is promised of every plan, as `plan.make` claims it. The rules are those of
// NOTES.md, and are stated of the strip that the solver found, at every one of its points.
import ./caution
import ./clearance
import ./form { Form, Trial }
import ./inches
import ./job { Job }
import ./plan { Plan, Role }
import ./polyline { Point }
import ./rounding
import ./strip { Contact }
import ./wanted { Wanted }
import ./wood

// What a plan was worked out from. The positions are the blocks', beside the solver's strip.
pub data Basis { jig: Form, trial: Trial, positions: List<Point> }

pub spec fn keeps_the_rules(job: Job, plan: Plan) -> Bool {
  plan.stations.count(station => station.role is :clamped(_)) <= job.clamps
    and wanted.through(job.points, job.outside) returns curve
    and uses_the_points(job, curve)
    and makes_the_rib(job, curve, plan)
}

// Each point is accounted for, and none is further than the tolerance from the curve.
pub spec fn uses_the_points(job: Job, curve: Wanted) -> Bool {
  curve.points.size == job.points.size
    and every point in curve.points { point.off <= job.tolerance }
}

// The rules that don't depend on the shop's clamps.
pub spec fn makes_the_rib(job: Job, curve: Wanted, plan: Plan) -> Bool {
  opaque

  plan.basis is some(basis)
    and basis.jig.is_for(job, curve, plan.layers)
    and basis.jig.gave(basis.trial)
    and lists_each_block(job, plan, basis)
    and places_each_block(plan, basis)
    and stands_on_marks(job, plan)
    and nothing_collides(plan, basis)
    and wood_survives(job, plan, basis)
    and springs_back(job, curve, plan, basis)
    and covers_each_point(curve, plan, basis)
    and allows_for_error(plan, basis)
    and gives_the_spread(job, plan)
}

pub spec fn lists_each_block(job: Job, plan: Plan, basis: Basis) -> Bool {
  contacts = basis.trial.shape.contacts
  plan.stations.size == job.blocks and contacts.size == job.blocks and every at in 0..job.blocks {
    is_true_of(plan.stations[at].role, contacts[at], wood.stiffness(job.stock, plan.layers))
  }
}

// A block only ever pushes, and wherever the strip is pulled, there's a clamp. A block that the
// strip doesn't touch is idle, and the strip is on its near side.
pub spec fn is_true_of(role: Role, contact: Contact, stiffness: F64) -> Bool {
  match role {
    :pushes(pounds) => contact is :touching(force) and force >= 0.0 and pounds == force * stiffness
    :clamped(pounds) => contact is :touching(force) and force < 0.0 and pounds == -force * stiffness
    :idle(gap) => contact is :clear(distance) and gap == distance and gap >= 0.0
  }
}

// Each block is at the strip's inside face, or its gap away from there.
pub spec fn places_each_block(plan: Plan, basis: Basis) -> Bool {
  line = basis.trial.shape.line
  identical(plan.stations.map(station => station.position), rounding.on_baseline(basis.positions))
    and basis.positions.size == basis.trial.blocks.size
    and every at, block in basis.trial.blocks {
      distance = basis.jig.thickness / 2.0 + basis.trial.shape.contacts[at].gap()
      block.ray < line.size
        and identical(
          basis.positions[at],
          line[block.ray] - polyline.normal(line, block.ray).scale(distance),
        )
    }
}

// With a tape, those very positions are its marks, to the nearest millionth of an inch. So the
// other rules are kept by the form that's laid out, and not only by one that's close to it.
pub spec fn stands_on_marks(job: Job, plan: Plan) -> Bool {
  if job.tape is some(tape) {
    every station in plan.stations { tape.has(station.position) }
  }
}

// That covers any of the rib that runs on past the last block.
pub spec fn nothing_collides(plan: Plan, basis: Basis) -> Bool {
  Basis { jig, trial, positions } = basis
  line = polyline.extended(trial.shape.line, plan.run_on)
  identical(plan.run_on, jig.run_on(trial.shape.line))
    and not polyline.meets_itself(line, jig.thickness)
    and clearance.misses_blocks(line, jig.thickness, positions, jig.block_rays)
}

// No layer is too thin to cut, and none is bent past its limit, or harder than the plan says.
pub spec fn wood_survives(job: Job, plan: Plan, basis: Basis) -> Bool {
  line = basis.trial.shape.line
  (plan.layers == 1 or plan.layers * job.stock.thinnest_layer <= job.stock.thickness)
    and plan.tightest.radius * plan.layers >= job.stock.tightest_radius
    and every joint in 1..line.size - 1 { basis.jig.radius_at(line, joint) >= plan.tightest.radius }
}

// No point of the rib is further off than the plan says, which is within the tolerance.
pub spec fn springs_back(job: Job, curve: Wanted, plan: Plan, basis: Basis) -> Bool {
  plan.worst_miss <= inches.to_float(job.tolerance)
    and identical(plan.rib_length, curve.length)
    and plan.outside == curve.outside
    and every miss in basis.trial.misses { miss.length() <= plan.worst_miss }
}

// Nor is any of the builder's points further from the rib, whether it was kept or not.
pub spec fn covers_each_point(curve: Wanted, plan: Plan, basis: Basis) -> Bool {
  misses = basis.jig.point_misses(basis.trial)
  plan.points_left_out == curve.points.size - curve.points_kept
    and misses.size >= curve.points.size
    and every miss in misses { miss <= plan.worst_miss }
}

// The miss and the bend that are held to the job's limits include the solver's own error.
pub spec fn allows_for_error(plan: Plan, basis: Basis) -> Bool {
  caution.figures(basis.jig, basis.trial, basis.positions) is some(safe)
    and plan.worst_miss >= safe.worst_miss
    and plan.tightest.radius <= safe.tightest.radius
}

// There's a spread just when some pieces were bent alike, and it's never less than the miss.
pub spec fn gives_the_spread(job: Job, plan: Plan) -> Bool {
  (plan.spread is none) == job.stock.pieces.batches.all(batch => batch.relaxed.size == 1)
    and if plan.spread is some(spread) { not (spread < plan.worst_miss) }
}
