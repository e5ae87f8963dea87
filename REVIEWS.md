# Reviews

## 2027-01-09, at 196d13f

### Bug: a solid strip "would break" at one limit, though weaker wood gets a solid plan

    width 1-1/4
    thickness 5/8
    tightest-radius 15
    thinnest-layer 1/8
    test 14 17
    clamps 6
    outside right
    point 0 0
    point -3-31/64 9-15/64
    point -3-27/32 17-35/64
    point -2-1/16 24-7/64
    point 1-11/64 31-53/64
    point 3-5/16 42-3/32

**The right answer** is one solid strip. With `tightest-radius 15-1/8`, which is weaker wood, the program
itself plans a solid strip with a tightest radius of 17.495 in and a miss of 0.012 in. That plan keeps
every rule at 15 too, and a separate model agrees with it. The limits 14-7/8, 16 and 19 also get a solid
strip. SPEC.md gives layers or a refusal only to a strip that would bend past its limit.

**The program** says `a solid strip would break. Glue 2 layers on the form`. With `thinnest-layer 5/8`,
and 6 clamps or 15, it exits with 1: `the strip would break. It has to bend to a radius of 14.996 in near
block 7, and the limit is 15 in.`

NOTES.md allows this for a job that "would only just meet" its limit, but this one can meet it with over
4 in to spare. No unsafe plan is printed. It's rare, since the limit has to be a few thousandths above
the radius of the plan for a tougher wood. But with the limit put there, 54 of 352 drawn jobs got two
layers where a larger limit got a solid strip, with and without `tape`.

### For the owner to decide

README.md or NOTES.md names each of these gaps. "The dory" is examples/dory.rib.

- **Should "it has to bend to" be said when the search only found nothing better?** The dory with
  `blocks 15`, `tightest-radius 15`, `thinnest-layer 5/8` and `tolerance 1/16` is refused, as it "has to
  bend to a radius of 14.654 in". Add `tape 1/8`, and it gets a solid strip at 15.07 in. More rarely, a
  wider tolerance loses a plan: 2 of 1,086 drawn plans were refused once it was doubled, both on tapes.
- **Should a refusal say when the tape is the cause?** The dory with `tolerance 1/128` gets a plan. With
  `tape 1/8` too, it's told to "check the points, or try more blocks or a wider tolerance".
- **Should a left-out point cost a layer?** This is the open question in NOTES.md. The dory with
  `tightest-radius 15` is solid, and takes two layers with `point 21-1/8 6-5/8` after its fourth point.
- **Should a plan warn that the strip is bent in the open?** The dory with `clamps 2` has seven idle
  blocks, 3.1 to 6.6 in clear, and its miss of 0.089 in rests on the wood being evenly stiff. 33 of 1,086
  drawn plans had a gap over 3 in.
- **Should a form be refused if its blocks can't fit?** They count as points. The dory's stock with
  `blocks 100` and the points 0 0, 5 1 and 10 0 gets a plan with blocks about 0.1 in apart.

### What else was tried, with no bug found

- The 32 given cases, each way of writing a tape, CRLF, a BOM, UTF-16, an empty or doubled file, a plan
  piped back in, and straight, closed, huge and doubled-back curves.
- 1,500 drawn jobs, of which 1,086 got plans. Each plan was rebuilt from its text by a model written for
  this review, which solves the exact curve between the blocks. Forces agreed within 4.1% of the largest,
  gaps within 0.006 in and the radius within 1.2%. No rib was past its limit or its tolerance, or over
  0.002 in past its printed miss. 200 spreads agreed too.
- All 915 of those plans that had a tape printed only its marks, in lowest terms.
- About 3,300 wild jobs, with sizes from a millionth to a million inches, gave no panic. A rib that was
  0.00007 in long got a meaningless force, which no builder would meet.
- Ten jobs with 100 blocks, most with a tape or layers, took at most 28 s.

## 2027-01-09, a second look, at 7533c76

The code is the same as in the review above, so its bug still stands.

### Bug: a shop that can cut thinner layers is refused, or given more of them

    width 1-1/4
    thickness 3/4
    tightest-radius 35
    thinnest-layer 1/8
    test 40 49
    clamps 6
    blocks 9
    tolerance 1/16
    point 0 0
    point 17-5/8 3-7/8
    point 32-3/4 23-7/8
    point 48-3/8 26-1/4

**The right answer** is three layers of 1/4 in. With `thinnest-layer 1/4`, the program itself prints that
plan, with 3 clamps, a miss of 0.058 in, and a radius of 14.208 in where the limit is 11.67. A separate
model agrees with it. A shop that can cut 1/8 can cut 1/4, and NOTES.md says that the plan has the fewest
layers "that the search can make work". README.md allows for a form that the search misses, but the
search finds this one.

**The program** exits with 1: `the best form found with 9 blocks and 6 clamps misses the curve by 0.076
in, and the tolerance is 0.0625 in. More clamps wouldn't help. Check the points, or try more blocks or a
wider tolerance.` It does the same with `thinnest-layer 3/16` or `1/16`, and at limits of 30, 33, 38 and 42.

It can also cost layers. This job gets five with `thinnest-layer 1/5`, which the model agrees with. It's
refused with `1/6` or `1/7`, and as it stands it's told to glue eight:

    width 1-1/4
    thickness 1
    tightest-radius 22
    thinnest-layer 1/8
    test 34 43
    clamps 12
    blocks 9
    tolerance 1/32
    tape 1/8
    point 0 0
    point 1-15/16 -1-7/16
    point 3-3/8 -2-9/16
    point 5-3/16 -3-15/16
    point 6-9/16 -4-15/16
    point 8-1/4 -6-3/16
    point 10-11/16 -7-5/8
    point 12-5/8 -8
    point 14-1/2 -8-1/16
    point 17-1/16 -8
    point 18-9/16 -8
    point 21-5/16 -8
    point 23-7/16 -7-15/16
    point 25-5/8 -7-15/16
    point 27-1/2 -7-7/8

No unsafe plan is printed. Of about 3,000 jobs that were drawn to need three layers or so, on 7 to 12
blocks, 47 got a plan at `1/4` and were refused at `1/8`. All 47 had a tolerance of 1/16 or 1/32, and all
but two had a tape.

### For the owner to decide

README.md or NOTES.md gives the rule behind each of these. The first two can waste a rib with no warning.

- **Should a plan warn when the only test piece was bent quite unlike the rib?** `Untested` needs two
  bent radii, so the builder who has tested least is never warned. The dory's stock with `blocks 15` and
  the points 0 0, 60 14, 120 20, 180 15 and 240 0 is bent to a radius of 236 in, on the word of a piece
  that was bent to 12. It "ends within 0.006 in of the curve". In the wood of README.md's three test
  pieces, that rib is 2.7 in off, and the dory itself is 0.4 in off.
- **Should a plan show how far the curve swings between the points?** Take the dory's stock, and a flat
  bottom and a straight side that are given by their ends: 0 0, 20 0, 23 5/8, 25-5/8 2-3/8, 27-3/8 5, 28 8
  and 28 28. The curve sags 3/4 in below the flat, and the plan says only that the rib "ends within
  0.063 in of the curve". Nothing tells the builder to give more points along a straight run.
- **Should a force that no clamp could give be refused?** The dory with `blocks 15` and `overhang 1/8`
  asks a clamp for 1,994 lb, where the usual overhang takes 71 at most.
- **Should layers be offered when the solid strip collides?** A 240° arc of radius 12 in the dory's stock,
  with 15 blocks and 15 clamps, is told to try "a shorter overhang, or a rib in two pieces". With
  `tightest-radius 12`, which is weaker wood, it gets a plan in two layers.

### What else was tried, with no bug found

- 2,500 drawn jobs: arcs, hooks, waves, S and wineglass shapes, and all but straight ribs, from 12 to
  300 in long and up to 2 in thick. They had up to 35 blocks, overhangs from 0.1 to 30 in, up to eight test
  pieces, and either face outside. None panicked.
- 1,547 of them got a bent plan, which a new model of the exact curve rebuilt from its text. So were three
  plans with 60 or 100 blocks. Forces agreed within 5.3% of the largest, gaps within 0.012 in and the radius
  within 1.5%. No rib was past its limit, or over 0.003 in past its printed miss or spread. One was 0.03%
  past its tolerance, which README.md allows. The 161 straight plans weren't rebuilt.
- The dory's points in reverse order, in 80 jobs with layers. Five differed by a layer, and one was refused
  in one direction only. README.md allows for that, as a form that the search misses.
- Points that are swapped, given twice, or run there and back, and noisy scans of up to 100,000 points.
- The dory's file cut short at every byte, reached through a link or a pipe, or with only CRs. Also a
  folder, a binary file, a closed input and a full disk. A plan is the same on one to four cores.
- Rough points on 100 blocks with up to 17 layers took 22 to 69 s.
