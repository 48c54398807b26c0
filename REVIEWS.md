# Reviews

## 2027-01-07: the whole package, after cuts were added (9c22d33)
**No bug was found.** Everything was tried from projects that import the package.

### What was tried
- 60,000 random dated worlds, with many events on one date. Half had extreme sizes, rates and dates. None
  panicked, every tree and history kept the rules, and `never_meet` agreed with a separate search.
- 72,000 cuts of those, up to three in a row. Their nodes, moves, changes, sequences and Newick text matched
  a separate model. So did the errors for 12,700 bad lists.
- 200 worlds with resizes, foundings, pulses and dated migrations, each grown from 200,000 seeds and cut to
  two samples. When and where the two merged matched the chances that were worked out numerically.
- README.md's examples, the ticket's averages, odd names in Newick text, and symbols that are records,
  variants, optionals or NaN. The first example, with its cut, also proves and releases.
- A million samples, a tree 300,000 deep with 4.7 million moves, sequences of 2 million symbols, and 200,000
  resizes. Each was cut to one, two, half or all of its samples, and no cut took a second.

### Known gaps, for the owner to decide
Each of these is as README.md or NOTES.md says, and could still hurt a user.
1. **Newick text can have the wrong names after a cut, with no warning.** In README.md's first example,
   `to_newick(history.tree.cut([2, 0, 1]), samples)` has the shape `(A,(C,B))`, and the true one is
   `(C,(B,A))`. The caller should have reordered `samples` too. That slip panics when a cut drops a sample,
   but isn't noticed when it only reorders them.
2. **A cut history can have another original.** Cut that example to `[2]`. C reads AATTACCGATTTCA and has no
   changes, so applying its changes to the GATTACAGATTACA that was given to `evolve` no longer gives C. This
   is the open question in NOTES.md.
3. **Nothing limits memory by default.** Take two samples, and two populations of a billion that trade at
   a rate of 1. They used 50 million moves and 1.2 GB in three seconds, and only `max_moves` stopped them.
   `evolve` has no such option: a rate of 2000 in the first example took 1.2 GB in a second, and it accepts
   rates a million times that.
4. **`changes_to` for every sample is slow in a very deep tree,** even when nothing changed. For 40,000
   samples, 50 generations apart in a population of 1, it took 3.5 s. That grows with the square, so the
   ticket's 300,000 would take minutes. README.md's first example has this loop.
5. **Dates that are too coarse give a flat tree, with no warning.** Two samples at 1e18, in a population
   of 5, give `(A:0,B:0);`.
6. **Newick text keeps names that other tools may refuse.** A line break is written as it is, and a lone
   survivor with an empty name gives just `;`.
