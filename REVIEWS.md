# Reviews

## 2027-01-06, at 565af21

**No bug found.**

### What was tried

All of it called the built crate from Rust.

- 220,000 made-up runs with watches, doses, stops and tight cutoffs, against a separate model that
  works to 1,200 digits. They had many ties, counts up to 2^56, the largest doses and washes, and
  rates and times from the smallest float to the largest. Every call, outcome and tally agreed: counts
  exactly, and times to 9 digits, or for tallies to 12 digits of the time watched.
- Known means and variances after a wash and a dose, decay from doses as late as time 1e15, and
  whether neighboring seeds are correlated.
- Bad dose times, a moment of -0, and a callback that fails, panics or starts another run. Four
  threads on one model, and a million calls with no growth in memory.
- A million reactions, watches, terms or tied doses, and ten million doses in a row. Each took a few
  seconds at most.
- README.md's examples, its table and its release build. The plots weren't looked at.

### Known gaps, for the owner to decide

README.md or NOTES.md names each of these, so none is counted as a bug.

1. **A wash that kills a system leaves no time of death.** With A -> nothing at rate 0.001, 3 A,
   seed 1, a wash of 10 A at 50 and a moment at 100, the run is `DiedOut` with a `last_event_time`
   of 0. It died at 50. The outcome doesn't say that a wash did it, so an average of those times
   comes out too early, with no warning.
2. **`DiedOut` ignores later doses.** The same table with no A, a dose of 5 A at 2 and a moment at 1 is
   `DiedOut`, though with a later moment it would have lived.
3. **A species that many reactions use up makes a run slow,** as ATP might. A ring of 10,000 reactions
   fires 100,000 events in 0.04 s, but takes 32 s if each also uses up one shared species.
4. **Many watches on a large model are slow,** since each change copies all the counts. A ring of
   100,000 species with a watch on each took 21 s for a million events, and 1.2 s unwatched.
5. **A very short stay that starts at a dose is overstated,** since its end is rounded up and its start
   isn't. A molecule that's given at time 86,400 and decays at rate 1e12 has a mean `time_high` of
   1.5e-11, where it lives for 1e-12. The error is at most the gap between two floats at that time.
6. **A number above 2^56 gets the crate's own error.** A cutoff of `usize::MAX`, meant as no limit, is
   refused with "-1 isn't a Size". So is a dose of that species, in place of `UnknownSpecies`, and
   even if an earlier dose has a fault.

## 2027-01-06, at 6128aa9

**No bug found.** The code is the same as above, so this review looked where that one didn't.

### What was tried

- **The odds with doses and watches together.** 600 made-up tables with up to three reactants, each
  with a watch and five doses or washes, many of them tied, were run 20,000 times each. Mean counts,
  events, flips, time high and final sides agreed with a separately solved master equation. Over 2,932
  comparisons, the differences had a mean of -0.01 standard errors and a spread of 1.00.
- **The parts of the gene switch that only README.md's table holds.** For 10,000 cells each of 10, 20
  and 40 copies, all flips and the time high were within two standard errors of the master equation's.
  Of 20,000 cells of 160 copies, 113 flipped, where it gives 124, give or take 11. The last two columns
  weren't checked for 80 or 160 copies.
- **The plots.** Their lines were drawn by a script and looked at. They stay inside their axes, and the
  shares that have flipped end at the table's figures. The labels were read, but not drawn.
- **"Today's callers work unchanged, and as fast."** 100,000 made-up tables, watched and unwatched, gave
  the same calls and outcomes, to the bit, as the library before doses (09cb63f). Long, short, watched
  and densely sampled runs, and a ring of 1,000 reactions, had best times within 5% of that library's.
- **Other ways to host it.** A million models kept at once, two million made and dropped, models handed
  between threads, a thread for each run, and 2,000 threads inside their callbacks at once. Half a million
  failing callbacks and 100,000 panicking ones didn't grow memory. Histories were the same from a debug
  caller, under valgrind, and with the host's float rounding changed. A thread with a 64 KB stack gets
  an error, and one with 128 KB works.
- **Odd shapes of table.** 100,000 of one molecule as reactants, five million as products, and 200,000
  watches whose terms cancel within each event. Each took under a second.

### Known gaps, for the owner to decide

Both are slow kinds of table that README.md names. The ticket for watches said that those may stay
slow, which would settle gap 3 as well.

7. **A reaction that's switched off still costs time,** as in gap 3. A birth and death model's 10,000
   events took under a millisecond, but 1.8 s beside 10,000 reactions of rate 0 that need its species.
8. **A reaction with very many different reactants is slow.** A complex of 1,000 different parts that
   forms and falls apart runs at 1,000 events a second. With 100 parts it's 100,000.
