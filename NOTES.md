# Notes

## Open questions about the spec
- **How much more does a rare echo weigh?** The spec gives no formula. A tag on k lines is worth
  120 / (k - 1) points, rounded up, so that a reader can add up the scores by hand. Rounding makes
  some neighbors equal from 13 lines on.
- **What is a parallel arrangement?** It's taken to be two halves in the same order, A B C A′ B′ C′.
  Couplets (A A′ B B′) and three or more panels aren't searched for.
- **Can a passage have several mirrors side by side?** Here it has one, with one center. The echoes
  of a second mirror are listed as left out.
- **Which pattern is "chosen"?** The one with more points. On a tie the mirror is drawn, and the
  sheet says that it's a tie.

## Rules that must always hold
1. My passage's wording and line order never change.
2. Every bracket names a tag that both of its lines carry.
3. Mirrored brackets never cross.
4. Every echo that isn't a bracket is listed as left out.
5. A rarer tag never counts for less than a commoner one.
6. The comparison is fair: no mirrored or parallel arrangement scores more than the one reported.
