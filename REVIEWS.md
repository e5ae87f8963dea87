# Reviews

## 2027-01-09, at 196d13f

### Bug: a solid strip "would break" at one limit, though weaker wood gets a solid plan

    width 1-1/4
    thickness 5/8
    tightest-radius 15
    thinnest-layer 1/8
    test 14 17
    clamps 6
    outside right
    point 0 0
    point -3-31/64 9-15/64
    point -3-27/32 17-35/64
    point -2-1/16 24-7/64
    point 1-11/64 31-53/64
    point 3-5/16 42-3/32

**The right answer** is one solid strip. With `tightest-radius 15-1/8`, which is weaker wood, the program
itself plans a solid strip with a tightest radius of 17.495 in and a miss of 0.012 in. That plan keeps
every rule at 15 too, and a separate model agrees with it. The limits 14-7/8, 16 and 19 also get a solid
strip. SPEC.md gives layers or a refusal only to a strip that would bend past its limit.

**The program** says `a solid strip would break. Glue 2 layers on the form`. With `thinnest-layer 5/8`,
and 6 clamps or 15, it exits with 1: `the strip would break. It has to bend to a radius of 14.996 in near
block 7, and the limit is 15 in.`

NOTES.md allows this for a job that "would only just meet" its limit, but this one can meet it with over
4 in to spare. No unsafe plan is printed. It's rare, since the limit has to be a few thousandths above
the radius of the plan for a tougher wood. But with the limit put there, 54 of 352 drawn jobs got two
layers where a larger limit got a solid strip, with and without `tape`.

### For the owner to decide

README.md or NOTES.md names each of these gaps. "The dory" is examples/dory.rib.

- **Should "it has to bend to" be said when the search only found nothing better?** The dory with
  `blocks 15`, `tightest-radius 15`, `thinnest-layer 5/8` and `tolerance 1/16` is refused, as it "has to
  bend to a radius of 14.654 in". Add `tape 1/8`, and it gets a solid strip at 15.07 in. More rarely, a
  wider tolerance loses a plan: 2 of 1,086 drawn plans were refused once it was doubled, both on tapes.
- **Should a refusal say when the tape is the cause?** The dory with `tolerance 1/128` gets a plan. With
  `tape 1/8` too, it's told to "check the points, or try more blocks or a wider tolerance".
- **Should a left-out point cost a layer?** This is the open question in NOTES.md. The dory with
  `tightest-radius 15` is solid, and takes two layers with `point 21-1/8 6-5/8` after its fourth point.
- **Should a plan warn that the strip is bent in the open?** The dory with `clamps 2` has seven idle
  blocks, 3.1 to 6.6 in clear, and its miss of 0.089 in rests on the wood being evenly stiff. 33 of 1,086
  drawn plans had a gap over 3 in.
- **Should a form be refused if its blocks can't fit?** They count as points. The dory's stock with
  `blocks 100` and the points 0 0, 5 1 and 10 0 gets a plan with blocks about 0.1 in apart.

### What else was tried, with no bug found

- The 32 given cases, each way of writing a tape, CRLF, a BOM, UTF-16, an empty or doubled file, a plan
  piped back in, and straight, closed, huge and doubled-back curves.
- 1,500 drawn jobs, of which 1,086 got plans. Each plan was rebuilt from its text by a model written for
  this review, which solves the exact curve between the blocks. Forces agreed within 4.1% of the largest,
  gaps within 0.006 in and the radius within 1.2%. No rib was past its limit or its tolerance, or over
  0.002 in past its printed miss. 200 spreads agreed too.
- All 915 of those plans that had a tape printed only its marks, in lowest terms.
- About 3,300 wild jobs, with sizes from a millionth to a million inches, gave no panic. A rib that was
  0.00007 in long got a meaningless force, which no builder would meet.
- Ten jobs with 100 blocks, most with a tape or layers, took at most 28 s.
