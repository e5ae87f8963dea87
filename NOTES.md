# Notes

## Open questions

SPEC.md is a brief, so these were decided here. The owner may want them otherwise.

- **What are the "bending limits"?** Taken as two: the tightest radius that the full-thickness strip
  survives, and the thinnest layer that the shop can cut.
- **How does one test piece predict a whole rib?** The wood is taken to keep the same share of every
  bend that the test piece kept of its own. Real oak keeps less of a gentle bend than of a hard one,
  so the test piece should be bent about as hard as the rib.
- **How stiff is the wood?** Forces need a stiffness, and the brief doesn't ask the builder for one.
  It's an optional setting, with a rough figure for steamed oak. Nothing but the forces depends on it.
- **Which face is the wanted curve?** The outside one, where the planking lies.

## Rules that must always hold

1. A block only ever pushes. Wherever the strip has to be pulled, there's a clamp.
2. A block that the strip doesn't touch is listed as idle, and the strip never passes through one.
3. My plan never needs more clamps than I own.
4. No wood is bent past its limit. I get a whole number of layers, none thinner than I can cut, or
   I'm refused.
5. When the clamps come off, the rib springs back to the curve I asked for, within my tolerance, or
   I'm told that it can't be done.
6. The forces are those of a real strip at rest on those blocks, however far it's bent.
