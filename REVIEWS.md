# Reviews
Each review describes the package as it was then. Gaps 1, 4 and 8 have since been mended, and so has the hub
in gap 7. The owner made gap 2 a rule, and the rest stay as built.

## 2027-01-07: the whole package, after cuts were added (9c22d33)
**No bug was found.** Everything was tried from projects that import the package.

### What was tried
- 60,000 random dated worlds, with many events on one date. Half had extreme sizes, rates and dates. None
  panicked, every tree and history kept the rules, and `never_meet` agreed with a separate search.
- 72,000 cuts of those, up to three in a row. Their nodes, moves, changes, sequences and Newick text matched
  a separate model. So did the errors for 12,700 bad lists.
- 200 worlds with resizes, foundings, pulses and dated migrations, each grown from 200,000 seeds and cut to
  two samples. When and where the two merged matched the chances that were worked out numerically.
- README.md's examples, the ticket's averages, odd names in Newick text, and symbols that are records,
  variants, optionals or NaN. The first example, with its cut, also proves and releases.
- A million samples, a tree 300,000 deep with 4.7 million moves, sequences of 2 million symbols, and 200,000
  resizes. Each was cut to one, two, half or all of its samples, and no cut took a second.

### Known gaps, for the owner to decide
Each of these is as README.md or NOTES.md says, and could still hurt a user.
1. **Newick text can have the wrong names after a cut, with no warning.** In README.md's first example,
   `to_newick(history.tree.cut([2, 0, 1]), samples)` has the shape `(A,(C,B))`, and the true one is
   `(C,(B,A))`. The caller should have reordered `samples` too. That slip panics when a cut drops a sample,
   but isn't noticed when it only reorders them.
2. **A cut history can have another original.** Cut that example to `[2]`. C reads AATTACCGATTTCA and has no
   changes, so applying its changes to the GATTACAGATTACA that was given to `evolve` no longer gives C. This
   is the open question in NOTES.md.
3. **Nothing limits memory by default.** Take two samples, and two populations of a billion that trade at
   a rate of 1. They used 50 million moves and 1.2 GB in three seconds, and only `max_moves` stopped them.
   `evolve` has no such option: a rate of 2000 in the first example took 1.2 GB in a second, and it accepts
   rates a million times that.
4. **`changes_to` for every sample is slow in a very deep tree,** even when nothing changed. For 40,000
   samples, 50 generations apart in a population of 1, it took 3.5 s. That grows with the square, so the
   ticket's 300,000 would take minutes. README.md's first example has this loop.
5. **Dates that are too coarse give a flat tree, with no warning.** Two samples at 1e18, in a population
   of 5, give `(A:0,B:0);`.
6. **Newick text keeps names that other tools may refuse.** A line break is written as it is, and a lone
   survivor with an empty name gives just `;`.

## 2027-01-07: a second look, where the first didn't (4b125a3)
**No bug was found.** Again, everything was tried from programs that import the package.

### What was tried
- The shapes of trees, and not just pairs. 120 dated worlds of nine samples were each grown from 200,000
  seeds and cut to four. The mean length of the branch above each group of samples matched one worked out
  numerically. So did its number of changes, whether the tree was evolved before the cut or after it.
- 10,000 seeded runs, of which 370 were stopped by `max_moves`. The Newick text, moves, changes and next
  random number were the same as before the ticket, and the same in native, development, JavaScript and
  WebAssembly builds.
- Ten awkward shapes of input, timed at sizes of 10,000 and 100,000. They included sources of one founding,
  overlapping migrations, a full matrix with extinctions, steep resizes, pulses on one date and a large
  alphabet. Each took under a second, but for the two in gap 7.
- Growing at build time, and growing and cutting in 200 tasks. Symbols that are Bools, floats, lists or
  trees evolve and cut correctly, and a program that uses them proves and releases.
- Changing or forging a tree or a history from outside. The compiler refused each try.
- A founding, a pulse and samples at every mix of 0 and -0, a resize between neighboring floats, and one
  from the smallest size to the largest. The demo ran with 3,000 seeds, and refused malformed ones.

### More known gaps, for the owner to decide
None of these breaks SPEC.md, README.md or NOTES.md. The first two are described there, and the rest aren't.

7. **Many pulses can take minutes, and `max_moves` doesn't bound that.** Take two samples, and a hub that
   trades both ways with 100,000 islands and gets 100,000 pulses with a share of 1, each on its own date.
   `grow` took 121 s, for 2,732 moves. With 10,000 of each it took 1.2 s. And 100,000 pulses with a share of
   1e-7, into a population of 1e12 with 100,000 samples, took 15 s.
8. **"Can never meet" is also said of lineages that almost surely would.** Take two samples at 2000 in `a`,
   which trades both ways with `b` at a rate of 0.1 from the date -1,000,000. Both have a size of 100. The
   refusal is deliberate, but its message is "lineages in 'a' and 'b' can never meet". That suggests a
   missing migration, when the trouble is that both have a `start`.
9. **An unrelated population can change the tree that a seed gives.** Two samples at 2000, in a population
   of 100, have branches of 120.59 with seed 7. Add an unconnected population with no samples and a resize
   at 1999, and they're 33.68. Both trees are valid, but someone who keeps the seed to compare two worlds
   could take the difference for an effect.
10. **A tree or a history can't be saved and read back.** A caller's record can be written as JSON if it
    holds a `World`, but not if it holds a `Tree`, and nothing builds a tree from nodes or Newick text. To
    cut one in a later run, a user has to grow it again from the same input and seed.
