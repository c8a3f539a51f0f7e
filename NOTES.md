# Notes

## Open questions
None.

## Rules that must always hold
1. A reaction never fires without the molecules it needs. A lone molecule can't pair with itself.
2. Molecules come and go only as my reactions and my doses say.
3. Which reaction comes next, and when, follows the rates and the current counts, so simple models
   average out to their known answers.
4. The same seed and doses give the same history, however often I sample it.
5. I'm called back at each moment that I asked about, in order, and never after I've said to stop.
6. If my system dies out or grows without limit, I'm told so. The run doesn't hang, crash or make
   up counts.
7. Every change of a watch is reported once, at the event or dose that caused it, until the run ends,
   and none is made up.
8. Watching never alters a seed's history, and a watch's changes don't depend on how often I sample,
   or on the other watches.
9. The outcome's flips and times are those of that same history, however late in the run a stay comes.
10. Until its first dose, a run is exactly its undosed twin.
11. A dose isn't an event, and uses up no random number.
12. If my system is dead when a run ends, I'm told when it died, whether an event or a wash killed it.

## Other rules
- An event at exactly a sampled moment is included in that sample, and one that's any later isn't.
- `last_event_time` is rounded up, so a sample at that time includes the event.
- A moment that's listed twice is reported twice. With no moments, no event fires.
- A rate of 0 is allowed, and switches its reaction off.
- A reaction that changes nothing still counts as an event, and keeps a system from dying out.
- If the callback says to stop, the ending is `Stopped`, even at the last moment or in a dead system.
- A count may equal `max_count`, and a run may use exactly `max_events`.
- A seed's history belongs to the table as written. Reordering the reactions gives another history,
  with the same odds.
- Two changes may be reported with the same time. Both count, and so does the stay between them.
- If a run is stopped or given up with an event as the last thing that happened, every watch's last
  stay ends at that event's true time, though the time watched is rounded up.
- The limit on a watch's weights takes each term as it's written, even if two of them cancel. With a
  `max_count` of 0, any weights are allowed.
- A dose that leaves the total of the rates as it was doesn't move the next event at all. Two at one
  time that undo each other may move it by a rounding error.
- A wash that leaves nothing able to fire pauses the wait for the next event, and a later dose
  resumes it.
- `DiedOut` goes by the final counts, even if a dose after the last moment would revive the system.
- Doses after the last moment are still checked for faults. With no moments, no dose is given.
- A dose that changes no count is still given, so the time watched reaches it.
- If a dose makes the rates overflow, the doses and samples at its time still come before `TooFast`.
- Events and given doses together can't pass 2^56, the most flips that a tally holds. A run would
  take decades to get there, and then ends with `TooManyEvents`.
- In the example, a cell's watch reads protein B minus protein A, and its levels are minus and plus
  three quarters of the usual level, rounded away from 0. A cell starts low, has flipped from the event
  that first takes it high, and runs for all 200 lifetimes.
- The plots of single cells are sampled ten times in a protein's lifetime.
