# Notes

## Open questions about the spec
None.

## Rules that must always hold
1. All my samples are in one tree, with the names, dates and populations that I gave them, and they
   descend from one ancestor.
2. Lineages merge only while they share a population. No lineage is in a population before its founding,
   and every move follows a founding, a pulse or a migration that I gave, on a date when it applies.
3. No ancestor is younger than its descendants.
4. A node's listed changes are exactly those on its path from the root, in order, and applying them to the
   original gives exactly its sequence.
5. I'm told that lineages could be left apart for good, and am not left waiting, exactly when my world
   could leave them so. That follows its dates and my samples' dates, and is the same for every seed.
6. Merges, moves and changes are as frequent as my sizes, shares and rates say. Each lineage in a
   population is as likely to move or merge as any other.
7. The same input and the same random numbers give the same history.
8. Each sample that a cut keeps has the name, date, population and sequence that it had.
9. Any two samples that a cut keeps merge on the same date, and in the same population, as they did.
10. A cut that keeps every sample, in order, gives back just what I gave.
11. A cut history's original is its new root's sequence, and the moves and changes above that root go.
12. Every name in Newick text is that of the sample at that leaf, after any cuts.

## Other rules
- A single sample is its own root, in any valid world. With no samples, `grow` fails.
- A population that no lineage can get to needn't be connected to the others.
- A world is refused even if its lineages would nearly always meet. Keeping only the lucky runs would
  give trees that are too short.
- `never_meet` names two populations in which two different samples' lineages could be left for good,
  in the world's order. It doesn't name one that they'd only pass through, even in an undated world.
- A migration at a rate of 0, or from a population to itself, does nothing. So does one that starts as
  it ends, or that ends by the time its populations are both founded. Rates that overlap add up.
- A pulse with a share of 0, or from a population to itself, does nothing. A source that's listed twice
  has the sum of its shares.
- What does nothing is still checked. So a pulse with a share of 0 can't come before a founding, and a
  source with a share of 0 can't be founded too late.
- A founding's shares are scaled by their total, which is within 1e-9 of 1. One with no sources is
  refused, since its shares add up to 0.
- To give a migration no start or no end, leave that date out. An infinite one is refused.
- A migration's move or a merge can be rounded to exactly the date on which the migration starts or
  ends, or the population is founded.
- Populations need different names. Samples don't, since their names are only labels. But the names are
  part of a tree, so two trees are equal only if their names are.
- Resizes can share a date, and then the last one holds. They can't overlap.
- Sizes and the length of a generation are finite and above 0, rates are finite and at least 0, and
  dates are finite. If they're so extreme that working out a rate, a date or the tree's length
  overflows, `grow` fails with `out_of_range`. A size or a rate that no lineage meets can't cause that.
- Dates that are too coarse to tell one merge from the next are accepted, and README.md warns of them.
- There's no default limit on moves. A run that needs exactly `max_moves` moves, of any cause, succeeds
  with the tree that it would give with no limit.
- The random numbers are supplied as a `random.Rng`, which the package draws from.
- A change replaces one symbol with another. Nothing is inserted or deleted, so sequences stay aligned.
- `evolve` refuses an original that has a symbol outside the alphabet, even at a rate of 0. It refuses an
  alphabet of one symbol unless the rate is 0 or the original is empty. It and `evolve_with` refuse a
  rate that would give over 2^48 changes, or that overflows when it's multiplied by the sequence's size.
  A lone sample is no exception, though nothing could change.
- Every change is recorded, even one that a later change undoes.
- Symbols are compared by `==`. So if `evolve_with`'s rule keeps a NaN, that's recorded as a change.
- In Newick text, ancestors have no labels, and a name is quoted unless it has only ASCII letters,
  digits, dots and hyphens. Names that are empty, repeated or hold a line break are written as they are.
- A cut leaves what it's given unchanged, and uses no random numbers. Its samples are numbered from 0 in
  the order listed. An ancestor stays only if two kept lineages merge in it, and those that stay follow
  the samples in their old order, with their sequences, and their children on the same sides.
- A branch of a cut has all the moves and changes of the branches that were joined to make it, even those
  that undo each other. Its changes name the new branch. Populations keep their numbers.
- A cut refuses an empty list, a number that isn't a sample's (a negative one too) and a repeated number.
  It reports the first fault in the list, and a repeat is met where the number comes for the second time.
