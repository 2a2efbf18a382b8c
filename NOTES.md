# Notes

## Open questions about the spec
SPEC.md is a brief, so each of these was decided here.

1. **Which way is a shortfall?** The registry having fewer births than the health service. The
   reverse is a surplus.
2. **Which places are neighbors?** The agencies' tables don't say. Two blocks count as neighbors if
   a village of one has at another time been in an area of the other, or if the optional
   borders.csv says that two of their villages touch.
3. **How late is late?** Only a surplus in the very next block of a village is pointed out.
4. **What does a return cover if a boundary moves during its period?** Each village for just the
   days that it was in the area. If an agency really counts by the boundaries at the period's start
   or end, its table has to date the change that way.
5. **Can a village be in two areas of one source at once?** No, the input is refused, since that
   most often means two villages with one name. A town that's really split needs a name for each part.

## Rules that must always hold
1. No reported total is ever divided. Each count is in exactly one block, whole.
2. The blocks add up to each source's total.
3. A block is compared only if both sources cover exactly the same villages on the same days.
4. No block could be cut in two without dividing a count.
5. A block with a missing return is marked incomplete, and is never ranked as a shortfall.
6. Every complete block in which the registry has fewer births is ranked, the largest shortfall first.
7. A surplus is pointed out only if its block is complete and next to the shortfall. That never
   changes a total.
