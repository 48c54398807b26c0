# Notes

## Open questions about the spec
None.

## Rules that must always hold
1. All my samples are in one tree, with the names, dates and populations that I gave them, and they
   descend from one ancestor. Every name in Newick text is that of the sample at that leaf, after any cuts.
2. Lineages merge only while they share a population. No lineage is in a population before its founding,
   and every move follows a founding, a pulse or a migration that I gave, on a date when it applies.
3. No ancestor is younger than its descendants.
4. A node's listed changes are exactly those on its path from the root, in order, and applying them to the
   original gives exactly its sequence.
5. I'm told that lineages could be left apart for good, and am not left waiting, exactly when my world
   could leave them so. That follows its dates and my samples' dates, and is the same for every seed.
6. Merges, moves and changes are as frequent as my sizes, shares and rates say. Each lineage in a
   population is as likely to move or merge as any other.
7. The same input and the same random numbers give the same history.
8. A cut changes nothing about the samples that it keeps. Each has the name, date, population and sequence
   that it had, and any two merge on the same date and in the same population. The moves and changes above
   the new root go, and that root's sequence is the original. Keeping every sample, in order, gives back
   just what I gave.

## Other rules
- A single sample is its own root, in any valid world. With no samples, `grow` fails.
- `never_meet` names two populations in which two different samples' lineages could be left for good,
  in the world's order. It doesn't name one that they'd only pass through.
- A migration or a pulse does nothing if its rate or share is 0, or if it's from a population to itself.
  Nor does a migration that starts as it ends, or that ends by the time its populations are both founded.
- What does nothing is still checked. So a pulse with a share of 0 can't come before a founding, and a
  source with a share of 0 can't be founded too late.
- A founding's shares are scaled by their total, and a source that's listed twice has the sum of its shares.
  A founding with no sources is refused, since its shares add up to 0.
- A migration's move or a merge can be rounded to exactly the date on which the migration starts or
  ends, or the population is founded.
- Populations need different names. Samples don't, since their names are only labels. But the names are
  part of a tree, so two trees are equal only if their names are.
- Resizes can share a date, and then the last one holds. They can't overlap.
- Sizes and the length of a generation are finite and above 0, and rates are finite and at least 0. Dates
  are finite, so to give a migration no start or no end, leave that date out.
- If sizes, rates or dates are so extreme that working out a rate, a date or the tree's length overflows,
  `grow` fails with `out_of_range`. A size or a rate that no lineage meets can't cause that.
- A run that needs exactly `max_moves` moves succeeds, with the tree that it would give with no limit.
- A change replaces one symbol with another. Nothing is inserted or deleted, so sequences stay aligned.
- Every change is recorded, even one that a later change undoes.
- Symbols are compared by `==`. So if `evolve_with`'s rule keeps a NaN, that's recorded as a change.
- In Newick text, ancestors have no labels, and a name is quoted unless it has only ASCII letters,
  digits, dots and hyphens. Names that are empty, repeated or hold a line break are written as they are.
