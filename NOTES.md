# Notes

## Open questions

- Should a left-out point ever cost a layer? Today it can, rarely. If the strip is all but at its
  limit, the search may bend it harder to bring the rib nearer that point, and then need two layers,
  though a solid strip was within the tolerance. Mending that would change some answers without `tape`,
  which have to stay as they are for now.

## Rules that must always hold

1. A block only ever pushes. Wherever the strip has to be pulled, there's a clamp.
2. A block that the strip doesn't touch is listed as idle, and the strip never passes through one.
3. My plan never needs more clamps than I own.
4. No wood is bent past its limit. I get a whole number of layers, none thinner than I can cut, or
   I'm refused.
5. When the clamps come off, a rib of the wood that the plan assumes is within the printed miss, and
   so within my tolerance, of the curve and of every point that I gave, kept or not. Or else I'm told
   that it can't be done. The miss covers every point and wave, even where that raises an old figure.
6. The forces are those of a real strip at rest on those blocks, however far it's bent.
7. Owning more clamps never costs me a plan, or another layer.
8. What a refusal says about clamps is true, and the number that it names is the fewest that gets a
   plan, in any number of layers. It names none only when no number gets a plan.
9. The curve is the one through the kept points alone, however many others I gave.
10. The wood that the plan assumes, bent like any of my test pieces, opens as that piece did, or as
    their mean where they share a radius. Bent harder, it never ends straighter.
11. The order of my test pieces never changes the answer.
12. With `tape`, every position that's printed is a mark on my tape, and all of these rules hold with
    the blocks on those very marks.

## Other rules

- The bending limits are two: the tightest radius that the full-thickness strip survives, and the
  thinnest layer that the shop can cut.
- Each place on the strip springs back by its own bend on the form. Between two test pieces, the bend
  kept goes in a straight line against the bend given. Beyond them, the nearest one's share holds.
- The mean of the pieces at one radius isn't rounded, and a piece bent tighter must end tighter by it.
- `test-bent` without `test-relaxed`, or the other way around, is a mistake even beside `test` lines.
- The share on the Springback line and the radius on the Untested line come from the tightest radius
  as it's printed, so they can be checked by hand. An unbent strip has the gentlest piece's share.
- The spread's two woods are used even if, in one of them, a piece bent tighter ends straighter.
- The wood's stiffness is an optional setting, with a rough figure for steamed oak. Nothing but the
  forces depends on it.
- The wanted curve is the rib's outside face, where the planking lies.
- Blocks are spread evenly along the rib, with one at each of its ends, and one more at the tip of
  each overhang. They all stand on the rib's inside face, and a clamp holds the strip to a block.
- A block is taken as a point of contact. The room that blocks and clamps take up isn't checked.
- The wanted curve is a cubic spline through the points that are kept, and isn't otherwise faired.
  Each end follows the circle through the three points there.
- A point's distance from the curve or the rib is taken to the nearest millionth of an inch, before
  it's compared with the tolerance or with another's.
- If the outside is on the right of the points, the form is their mirror image. It's the same rib,
  turned over.
- The miss is measured with the released rib slid and turned to fit the curve best. It isn't moved
  toward a left-out point. If only such a point is past the tolerance, a refusal's "misses the curve
  by" is that point's distance.
- The search aims for half the tolerance, but accepts all of it. It leaves a clamp unused if the rib
  stays within that half, and the strip within half its thickness of every block. With
  left-out points, it also aims to use only half of the room between the furthest and the tolerance.
- Layers are equal, and add up to the full thickness, with no allowance for the saw or the glue. With
  n layers, the limit on the radius is n times smaller. The share of a bend that's lost is what a
  solid strip loses at 1/n of that bend, divided by n².
- Layers are only used because of the bending limit, which covers the overhangs too. The plan has the
  fewest that the search can make work. It goes on to more only while the strip would break. They
  aren't tried to cure a collision or a miss, or to save a clamp.
- A block that the strip touches with no force, as on a straight rib, isn't idle. A force that's too
  small to tell from rounding, well under a hundredth of a pound on a usual rib, counts as none.
- The miss and the tightest radius include an allowance for the solver's error, so a job that would
  only just meet its tolerance or its limit can get another form, another layer or a refusal.
- A shop may have any plan that the search finds for any shop, if it owns the clamps that the plan
  takes. It gets the one with the fewest layers, and then the closest rib. But if the shop has enough
  clamps for a rib within half the tolerance that stays near its blocks, a strip that stands far off
  them is only chosen if it takes more clamps than that, and is closer.
- The rib may run on, straight, past the last block, most often with a short overhang. The strip's
  length then goes to the rib's end, and the plan says so.
- Forces, gaps, the miss and the strip's length are rounded up, and the tightest radius down.
- Without `tape`, positions are printed to a thousandth of an inch, or as much finer as it takes, down
  to a millionth, for the form as printed to keep the tolerance and the bending limit, with each force
  within 5% of the largest, each gap within 0.01 in, the miss within 0.004 in and the tightest radius
  within 1.5%.
- The printed miss isn't padded for the up to 0.004 in that the printed positions can add to it.
- A form that needs finer than a thousandth is still offered, with those extra decimal places.
- With `tape`, every figure is that of the strip on the marks, so it can differ from the plan without.
  A coarse tape can cost a clamp or a layer. If no form is found on the marks that keeps the rules, the
  job is refused in the usual words, and never given finer positions.
- Each block gets its nearest mark if that form meets the search's aim. If not, a few other layouts are
  tried, with each block less than four marks from where it was, so the spacing and the overhangs can
  be a little uneven. No two blocks share a mark.
- Lengths are read to a millionth of an inch, and may be up to a million inches. A form has at most
  100 blocks, since the search's time grows steeply with them.
- A usual job takes about a second at most, and one with 100 blocks about a minute at most.
