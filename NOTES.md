# Notes

## Open questions about the spec
- **What if lineages could meet, but might not?** Say a colony draws migrants from two homelands that
  have no contact. Its samples may merge in the colony, or be stranded one in each homeland. Such a
  world is refused for every seed, and the two homelands are named. Keeping only the lucky runs would
  give trees that are too short, and nobody would be told.
- **Should `grow` give up by default?** With no `max_moves`, lineages that can meet are followed however
  long it takes. Two islands of a billion with a migration rate of 1 need billions of moves, and fill
  memory. A default limit would report that, but would refuse some runs that fit. `evolve` likewise
  takes rates whose changes won't fit in memory.
- **Should dates that are too coarse be refused?** Near 1e18 they're 128 apart. A population of 5 then
  gives a tree of length 0 and identical sequences, and a gradual resize that's over in a few such gaps
  has the wrong sizes. That's accepted. Failing with `out_of_range` would need a rule for how much
  rounding is too much.
- **What is a change?** One symbol replaces another. Nothing is inserted or deleted, so all the
  sequences stay aligned. The spec lists no rate of change or alphabet, so the caller gives those too.
- **Do migration rates change over time?** The spec says that only of sizes, so they don't.
- **How are the random numbers supplied?** As a `random.Rng`, which the package draws from.

## Rules that must always hold
1. All my samples are in one tree, with the dates and populations that I gave them, and they descend
   from one ancestor.
2. Lineages merge only while they share a population, and get there only by the migrations that I gave.
3. No ancestor is younger than its descendants.
4. Applying the changes along a sample's branch path to the original gives exactly its sequence.
5. I'm told about populations that can never meet, and am not left waiting. A world whose lineages are
   sure to meet isn't refused for that.
6. Merges, moves and changes are as frequent as my sizes and rates say. Each lineage in a population is
   as likely to move or merge as any other.
7. The same input and the same random numbers give the same history.

## Other rules
- A single sample is its own root, in any valid world. With no samples, `grow` fails.
- A population that no lineage can get to needn't be connected to the others.
- A migration at a rate of 0, or from a population to itself, does nothing. One that's listed twice has
  the sum of its rates.
- Populations need different names. Samples don't, since their names are only labels.
- Resizes can share a date, and then the last one holds. They can't overlap.
- Sizes and the length of a generation are finite and above 0, rates are finite and at least 0, and
  dates are finite. If they're so extreme that working out a rate, a date or the tree's length
  overflows, `grow` fails with `out_of_range`. A size or a rate that no lineage meets can't cause that.
- A run that needs exactly `max_moves` moves succeeds, with the tree that it would give with no limit.
- `evolve` refuses an original that has a symbol outside the alphabet, even at a rate of 0. It refuses an
  alphabet of one symbol unless the rate is 0 or the original is empty. It and `evolve_with` refuse a
  rate that would give over 2^48 changes, or that overflows when it's multiplied by the sequence's size.
  A lone sample is no exception, though nothing could change.
- Every change is recorded, even one that a later change undoes.
- Symbols are compared by `==`. So if `evolve_with`'s rule keeps a NaN, that's recorded as a change.
- In Newick text, ancestors have no labels, and a name is quoted unless it has only ASCII letters,
  digits, dots and hyphens. Names that are empty, repeated or hold a line break are written as they are.
