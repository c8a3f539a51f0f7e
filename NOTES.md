# Notes

## Open questions
- **What does the rate of a pairing mean?** SPEC.md doesn't say. Here a rate is for each distinct
  set of molecules, as in Gillespie's papers, so `A + A` at rate c fires at c n (n - 1) / 2. Some
  tools leave out the half, and a rate that's taken from one of those has to be doubled.
- **Should the experiment's table show how sure each mean wait is?** It prints the bare estimate. For
  160 copies that's 24966, from 4 flips, where the master equation gives about 32,600. It could print
  an interval, or watch more cells.
- **Will any table have thousands of reactions that use up one species, or a reaction with hundreds of
  different reactants?** The results would be right but slow, as README.md says. The first would call
  for another simulation method, and the second for working out each propensity once for each event.

## Rules that must always hold
1. A reaction never fires without the molecules it needs. A lone molecule can't pair with itself.
2. Molecules come and go only as my table of reactions says.
3. Which reaction comes next, and when, follows the rates and the current counts, so simple models
   average out to their known answers.
4. The same seed gives the same history, however often I sample it.
5. I'm called back at each moment that I asked about, in order, and never after I've said to stop.
6. If my system dies out or grows without limit, I'm told so. The run doesn't hang, crash or make
   up counts.

## Other rules
- An event at exactly a sampled moment is included in that sample, and one that's any later isn't.
- `last_event_time` is rounded up, so a sample at that time includes the event.
- A moment that's listed twice is reported twice. With no moments, no event fires.
- A rate of 0 is allowed, and switches its reaction off.
- A reaction that changes nothing still counts as an event, and keeps a system from dying out.
- If the callback says to stop, the ending is `Stopped`, even at the last moment or in a dead system.
- A count may equal `max_count`, and a run may use exactly `max_events`.
- A seed's history belongs to the table as written. Reordering the reactions gives another history,
  with the same odds.
- In the example, a cell has flipped once a sample shows protein B ahead of A by three quarters of
  the usual level. Cells are sampled ten times in a protein's lifetime.
