# Reviews

## 2027-01-06, at 565af21

**No bug found.**

### What was tried

All of it called the built crate from Rust.

- 220,000 made-up runs with watches, doses, stops and tight cutoffs, against a separate model that
  works to 1,200 digits. They had many ties, counts up to 2^56, the largest doses and washes, and
  rates and times from the smallest float to the largest. Every call, outcome and tally agreed: counts
  exactly, and times to 9 digits, or for tallies to 12 digits of the time watched.
- Known means and variances after a wash and a dose, decay from doses as late as time 1e15, and
  whether neighboring seeds are correlated.
- Bad dose times, a moment of -0, and a callback that fails, panics or starts another run. Four
  threads on one model, and a million calls with no growth in memory.
- A million reactions, watches, terms or tied doses, and ten million doses in a row. Each took a few
  seconds at most.
- README.md's examples, its table and its release build. The plots weren't looked at.

### Known gaps, for the owner to decide

README.md or NOTES.md names each of these, so none is counted as a bug.

1. **A wash that kills a system leaves no time of death.** With A -> nothing at rate 0.001, 3 A,
   seed 1, a wash of 10 A at 50 and a moment at 100, the run is `DiedOut` with a `last_event_time`
   of 0. It died at 50. The outcome doesn't say that a wash did it, so an average of those times
   comes out too early, with no warning.
2. **`DiedOut` ignores later doses.** The same table with no A, a dose of 5 A at 2 and a moment at 1 is
   `DiedOut`, though with a later moment it would have lived.
3. **A species that many reactions use up makes a run slow,** as ATP might. A ring of 10,000 reactions
   fires 100,000 events in 0.04 s, but takes 32 s if each also uses up one shared species.
4. **Many watches on a large model are slow,** since each change copies all the counts. A ring of
   100,000 species with a watch on each took 21 s for a million events, and 1.2 s unwatched.
5. **A very short stay that starts at a dose is overstated,** since its end is rounded up and its start
   isn't. A molecule that's given at time 86,400 and decays at rate 1e12 has a mean `time_high` of
   1.5e-11, where it lives for 1e-12. The error is at most the gap between two floats at that time.
6. **A number above 2^56 gets the crate's own error.** A cutoff of `usize::MAX`, meant as no limit, is
   refused with "-1 isn't a Size". So is a dose of that species, in place of `UnknownSpecies`, and
   even if an earlier dose has a fault.
