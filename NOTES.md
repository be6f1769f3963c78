# Notes

## Open questions
- **May a train stand across a switch or a crossing?** We say yes: the usable lengths of the tracks
  that it stands on add up. Otherwise a siding off a loop would make the loop useless. The room at
  the switch itself, and on any track with no label, counts as nothing.
- **Do two trains pass if only one of them fits in the loop?** We say yes, since the other needn't
  stop. The report then says who has to arrive first.
- **Are balloon loops and triangles needed?** Dashes and slashes only run from side to side, so a
  sketch can't turn a train around. Any other mark, such as `|`, is refused.

## Rules that must always hold
1. No route makes the sharp turn between a switch's two branches.
2. No route changes track at a plain crossing.
3. A train reverses, waits, starts or stops only where its whole length fits.
4. Routes that share any track or crossing are always listed as conflicting.
5. Two trains are never told to pass on roads that share a track or a crossing.
6. If there's a way for the train, it's found, with no more reversals than it needs.
7. A drawing that's unclear is refused, with its line and column.
