# Notes

## Open questions
None.

## Rules that must always hold
1. A reaction never fires without the molecules it needs. A lone molecule can't pair with itself.
2. Molecules come and go only as my reactions and my doses say.
3. Which reaction comes next, and when, follows the rates and the current counts, so simple models
   average out to their known answers.
4. The same seed and doses give the same history, and a watch sees the same changes in it, however
   often I sample and whatever else I watch.
5. I'm called back at each moment that I asked about, in order, and never after I've said to stop.
6. If my system dies out or grows without limit, I'm told so, and the run doesn't hang, crash or make
   up counts. If it's dead when the run ends, I'm told when it died, whether by an event or a wash.
7. Every change of a watch is reported once, at the event or dose that caused it, until the run ends,
   and none is made up. Its flips and times are that same history's, however late a stay comes.
8. A dose isn't an event and uses up no random number, so until its first dose, a run is exactly its
   undosed twin.

## Other rules
- A moment that's listed twice is reported twice. With no moments, no event fires and no dose is given.
- A rate of 0 is allowed, and switches its reaction off.
- A reaction that changes nothing still counts as an event, and keeps a system from dying out.
- If the callback says to stop, the ending is `Stopped`, even at the last moment or in a dead system.
- A seed's history belongs to the table as written. Reordering the reactions gives another history,
  with the same odds.
- Two changes may be reported with the same time. Both count, and so does the stay between them.
- The limit on a watch's weights takes each term as it's written, even if two of them cancel. With a
  `max_count` of 0, any weights are allowed.
- Two doses at one time that undo each other may move the next event by a rounding error.
- A wash that leaves nothing able to fire pauses the wait for the next event, and a later dose
  resumes it.
- Doses after the last moment are still checked for faults.
- A dose that changes no count is still given, so the time watched reaches it.
- If a dose makes the rates overflow, the doses and samples at its time still come before `TooFast`.
- In the gene switch, a watch's levels are rounded away from 0, and a cell that has flipped still runs
  to the end of its 200 lifetimes.
- The plots of single cells are sampled ten times in a protein's lifetime.
