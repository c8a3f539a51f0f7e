# kinetics

A library that plays out chemical reactions one random event at a time, for a Rust program to call.
Give it a table of reactions, starting counts and a seed, and it calls back with the counts at the
moments you ask about. It can also watch for a switch to flip, and call back at the very event that
flips it, and give doses and washes at set times. It uses Gillespie's direct method, which is exact
and has no time step.

## Try it

    stet build --lib rust kinetics.stet -o dist/rust
    cd hosts/rust
    cargo run --release ../../dist/switch.svg

That takes some ten seconds. It watches a made-up gene switch in cells of five sizes, plots single
cells and the share that have flipped, and prints:

    500 cells of each size, watched for 200 protein lifetimes

    copies  cells that flipped  mean wait for a flip  all flips  percent of time high
        10                 488                    55       1902                  41.2
        20                 452                    91       1097                  38.5
        40                 279                   257        400                  23.8
        80                  81                  1142         91                   7.1
       160                   4                 24966          4                   0.1

A cell starts low, with protein A on. It's high once B leads by three quarters of the usual level,
and low again once A does. The mean wait is for a cell's first flip, and "all flips" counts both ways.

A mean wait is only as good as the number of flips behind it. From n flips, expect it to be off by
about 1 part in the square root of n, so the last one gives little more than the order of magnitude.

## Call it

Add `stet_kinetics = { path = "dist/rust" }` to your dependencies. To build the crate for shipping,
write `stet release` in place of `stet build`. This is `cargo run --example pairing`:

```rust
use stet_kinetics::{Control, Cutoffs, Model, Reaction};

const SINGLE: usize = 0;
const PAIR: usize = 1;

fn main() -> Result<(), Box<dyn std::error::Error>> {
    let pairing = Reaction { reactants: vec![SINGLE, SINGLE], products: vec![PAIR], rate: 0.1 };
    let model = Model::new(&[pairing], &[7, 0])?;
    let cutoffs = Cutoffs { max_count: 1_000, max_events: 1_000_000 };
    let seed = 1;

    let outcome = model.simulate(seed, &[0.0, 1.0, 100.0], &cutoffs, |time, counts| {
        println!("at {time}: {} single, {} paired", counts[SINGLE], counts[PAIR]);
        Ok(Control::Proceed)
    })?;
    println!("{:?}, last event at {:.2}", outcome.ending, outcome.last_event_time);
    Ok(())
}
```

```text
at 0: 7 single, 0 paired
at 1: 5 single, 1 paired
at 100: 1 single, 3 paired
DiedOut, last event at 5.41
```

- **A species** is a position in the list of counts. A reaction lists it once for each molecule, and
  either side may be empty.
- **A rate** is for each distinct set of reactant molecules. So at rate c, `A + B` fires at c a b,
  and `A + A` at c a (a - 1) / 2. If your rates come from a tool that leaves out that half, double them.
- **The times** start at 0 or later, and are in order. A run goes as far as the last one.
- **The callback** returns `Control::Stop` to end the run.
- **A model** isn't changed by a run, so threads can share one. Give each run its own seed.

| `outcome.ending` | What happened |
|-|-|
| `Finished` | Every moment was reported, and reactions could still fire. |
| `DiedOut` | No reaction can fire at the final counts. The remaining moments were still reported, so averages stay fair. |
| `Stopped` | The callback stopped the run. |
| `RanAway(why)` | The next event or dose would have passed your `max_count` or `max_events`, or the rates overflowed a float. Moments that weren't reached weren't reported. |

`outcome.time_of_death` is `Some(time)` exactly if no reaction can fire at the outcome's counts, whatever
the ending. It's the time of the last event or dose that took the system from able to fire to unable,
or 0 if it never was able. An event's time is rounded up, as `last_event_time` is.

This callback only runs at your moments, so it's the cutoffs that end a system that explodes between
two of them. Counts and cutoffs can be up to 2^56. For "no limit" on counts, events or both, ask for
that by its name, `stet_kinetics::HIGHEST_CUTOFF`:

    let cutoffs = Cutoffs { max_count: HIGHEST_CUTOFF, max_events: HIGHEST_CUTOFF };

A system that explodes may then run for years. With that `max_count`, the sizes of a watch's weights can
add up to 64 at most.

The crate refuses a larger number ahead of every other check, and says that it "isn't a Size". From 2^63
on, its message shows your number minus 2^64. So "-1 isn't a Size" means that you gave `usize::MAX`.

A small model runs at ten million events a second or more. For each species that an event changes,
it works out again every reaction that needs that species. So a table of a million reactions runs at
about half a million events a second if each species is needed by a few, but at only about 20 if they
all use up the same one. A reaction with k different reactants takes some k^2 steps, which is about
10 microseconds for 100 of them.

## Watch for flips

Samples can miss a flip that comes between them. `simulate_watching` runs as `simulate` does, and also
takes a list of watches, which miss none. This is `cargo run --example flicker`:

```rust
use stet_kinetics::{Control, Cutoffs, Model, Occasion, Reaction, Term, Watch};

const OFF: usize = 0;
const ON: usize = 1;

fn main() -> Result<(), Box<dyn std::error::Error>> {
    let turn = |from, to, rate| Reaction { reactants: vec![from], products: vec![to], rate };
    let model = Model::new(&[turn(OFF, ON, 1.0), turn(ON, OFF, 3.0)], &[1, 0])?;
    let cutoffs = Cutoffs { max_count: 1_000, max_events: 1_000_000 };
    let is_on = Watch { terms: vec![Term { species: ON, weight: 1 }], low: 0, high: 1 };

    let ended =
        model.simulate_watching(1, &[1.0, 2.0], &cutoffs, &[is_on], |occasion, counts| {
            match occasion {
                Occasion::Sample(time) => println!("at {time}: {} on", counts[ON]),
                Occasion::Change(change) => println!("at {:.2}: {:?}", change.time, change.entered),
            }
            Ok(Control::Proceed)
        })?;
    println!("{} flips, high for {:.2}", ended.tallies[0].flips, ended.tallies[0].time_high);
    Ok(())
}
```

```text
at 1: 0 on
at 1.21: High
at 1.50: Low
at 2: 0 on
2 flips, high for 0.28
```

- **A watch reads** the exact sum of each term's weight times its count. Weights and levels may be
  negative, a species may be listed twice, and no terms read 0.
- **Its side** is `Low` once the reading is at or below `low`, and `High` once it's at or above
  `high`. In between it keeps its side, or is `Undecided` if it has never reached a level. Its first
  side isn't reported. Leaving `Undecided` is a change, but isn't a flip.
- **A change** has its event's `time`, rounded up, the position of the `watch`, and the sides that it
  `left` and `entered`. The counts are those just after that event. It comes before any sample that
  includes the event, and one event's changes come in the list's order.
- **A stop at a change** ends the run just after that event. All of the event's changes are counted,
  even those that weren't reported yet. An event that a cutoff forbids changes no watch.
- **The result** has the usual `outcome`, the `time_watched`, and `tallies`. The time watched is the
  later of the last event and the last moment reported, or 0 with neither. Each watch's tally has its
  final `side`, its `flips`, and its `time_low`, `time_high` and `time_undecided`.
- **A stay on a side** runs between the true times of the events or doses that begin and end it, and
  not the rounded ones that are reported. So a stop at a change adds no time to the side just entered.
  The three times are never negative, and add up to the time watched but for rounding.
- **The measure is as fine as the clock,** which keeps about 32 digits. A side's time is good to 15
  digits, give or take some 1e-32 of the time on the clock for each event in its stays. So at time
  86,400, a stay of 1e-12 still has about 15 digits, and one of 1e-27 may be lost.
- **A watch is refused** if it names an unknown species, if `low` isn't below `high`, or if the sizes
  of its weights, added up and multiplied by `max_count`, exceed 2^62.

An event only visits the watches that list a species whose count it changed, and memory doesn't grow
with the number of flips. A run of 150 million flips took 22 seconds and under 3 MB. Each call of the
callback copies all the counts.

## Give a dose or a wash

`simulate_dosing` runs as `simulate_watching` does, and also takes a list of doses. For a run that
isn't watched, give it no watches. This is `cargo run --example pulse`:

```rust
use stet_kinetics::{Control, Cutoffs, Dose, Model, Occasion, Reaction, Term, Watch};

const SINGLE: usize = 0;
const PAIR: usize = 1;

fn main() -> Result<(), Box<dyn std::error::Error>> {
    let pairing = Reaction { reactants: vec![SINGLE, SINGLE], products: vec![PAIR], rate: 0.1 };
    let model = Model::new(&[pairing], &[7, 0])?;
    let cutoffs = Cutoffs { max_count: 1_000, max_events: 1_000_000 };
    let plenty = Watch { terms: vec![Term { species: PAIR, weight: 1 }], low: 0, high: 5 };
    let pulse = [
        Dose { time: 1.0, species: PAIR, amount: 10 },
        Dose { time: 3.0, species: PAIR, amount: -100 },
    ];

    model.simulate_dosing(1, &[1.0, 100.0], &cutoffs, &[plenty], &pulse, |occasion, counts| {
        match occasion {
            Occasion::Sample(time) => println!("at {time}: {} paired", counts[PAIR]),
            Occasion::Change(change) => println!("at {}: {:?}", change.time, change.entered),
        }
        Ok(Control::Proceed)
    })?;
    Ok(())
}
```

```text
at 1: High
at 1: 11 paired
at 3: Low
at 100: 1 paired
```

- **A dose** adds its `amount` to a count at its `time`. A negative amount washes out that many, or
  all there are if that's fewer.
- **It comes** after any event at or before its time, and before a sample at that time. Doses at one
  time are given one by one, in the list's order. Those after the last moment aren't given.
- **It isn't an event, and uses up no random number.** Until its first dose, a run is exactly the
  undosed one with that seed, and afterward its events still take the same random numbers. If a dose
  doubles the total of the rates, the rest of the wait for the next event is halved, which keeps the
  odds exact.
- **It can kill a system or revive one,** which sets or cancels the time of death. A dose that leaves
  a dead system dead doesn't move that time.
- **Watches** follow a dose as they do an event, and its changes have its time. A stop at one ends the
  run just after that dose. The time watched reaches at least to the last dose given.
- **A dose that would pass `max_count`** isn't given, and the run has run away with that species.
- **A dose is refused** if it names an unknown species, if its time isn't finite and above 0, or if
  it's earlier than the dose before it. The run and the watches are checked first.

## What's proved

The proofs cover the library, and not the Rust crate around it. The crate refuses any count, cutoff or
species above 2^56 with an error of its own, before any of the refusals below.

Without doses:

- A seed has one history, a sequence of events that doesn't depend on your moments or your cutoffs.
- Each event is one reaction from your table that had the molecules it needs, and it changes the
  counts exactly as the table says.
- A moment shows the history up to the first event that's later than it, and no further. So its
  counts don't depend on which other moments you asked about.
- The outcome's counts, number of events and last event time are those of that same history. They're
  from the last moment that was reported, or from the point where the run was given up.
- Whatever the ending, there's a time of death exactly if no reaction can fire at the outcome's counts.
  It's the time of the event that left the system dead, or 0 if it started so.
- A reaction's propensity, which is how often it fires, is its rate times the ways to choose its
  reactants from the current counts. That's proved to 14 digits for up to two reactant molecules and
  a rate from 1e-20 to 1e20, at any counts. For other reactions its accuracy is only tested.
- Each event takes two fresh random numbers u and v. The wait before it is -ln(1 - u) divided by the
  total of the propensities, or the smallest float if that comes to 0. Its reaction is the one that's
  looked up at v times that total.
- Time 0 has the starting counts, and no run is given up before reporting it.
- Your callback gets each moment once, in order, with that moment's counts, and none after a stop.
  `Finished` and `DiedOut` mean that it got them all. Of those two, it's `DiedOut` exactly if no
  reaction can fire at the final counts.
- A run never passes its cutoffs, and it ends if your callback returns. With very large cutoffs, that
  could take years.
- `RanAway` is never a false alarm. Another event was due by the next moment, and it would have taken
  the species that's named above `max_count`, or `max_events` had already fired, or the total of the
  propensities was infinite.
- A table is refused exactly if it has a negative or non-finite rate or an unknown species. A run is
  refused exactly if a time is negative, non-finite or out of order, or a count starts above
  `max_count`. The refusal points to a real fault, and comes before any callback.
- No table or run causes a panic, so no index or count goes out of range. Running out of memory isn't
  covered.

With watches:

- The history and the samples are the same as without them.
- The changes that are reported are exactly the history's, each once and in order, with its event's
  time and counts. Only a stop cuts them short. A watch's changes follow from its exact reading after
  each event, so they don't depend on your moments or on the other watches.
- A sample comes after the changes of every event that it includes, and before any other.
- After a stop at a change there's no further call, and the outcome stands just after that event.
- Each final side and number of flips is that of the same history, up to the outcome's last event.
  The time on a side is the sum of the stays on it. Each runs between its events' unrounded times on
  the clock, and the last one ends at the later of the last event and the last moment reported. How
  accurately those times are subtracted, added up and rounded to a float is only tested.
- A run that's otherwise sound is refused exactly if a watch has a fault. The refusal gives the first
  fault of the first such watch, and comes before any callback.

With doses:

- A seed and its doses have one history, whose steps are events and doses. What's said above of
  samples, changes, stops, tallies, outcomes and cutoffs still holds, and nothing panics. Doses don't
  count toward `max_events`, and `DiedOut` takes no account of those after the last moment.
- Each step is either a reaction that had its molecules, or the next dose in the list, which changes
  just its own count, exactly as it says. It's the dose unless an event is due by the dose's time.
- A dose leaves the number of events, the last event's time and the random generator as they were.
- Until its first dose, the history is its undosed twin's, event for event. A run whose last moment
  is before that dose ends just as its twin does.
- The time of death is that of the last event or dose that took the system from able to fire to unable,
  or 0 if it never was able.
- A moment has had exactly the doses that are at or before it.
- A dose that leaves the total of the propensities as it was doesn't move the next event. After any
  other, the rest of the wait is worked out again at the new total. That this keeps the odds right is
  only tested.
- The time watched is the latest of the last event, the last moment reported and the last dose given.
- A run is given up at a dose only if that would pass `max_count`. There's one more way to run away,
  which would take decades: events and doses together stop at 2^56, with `TooManyEvents`.
- A run that's otherwise sound is refused exactly if a dose has a fault. The refusal gives the first
  fault of the first such dose, and comes before any callback.

## What's only tested

The proofs take these as they are:

- **Totaling the propensities, and looking one up.** They never lead to a reaction that can't fire,
  which is proved. That each gets its fair share is tested, with up to a million of them.
- **The clock.** That it adds up the waits accurately, never runs backward and is never NaN, and that
  it rounds up, so that a moment has no event that's later by less than a float can show. So it's
  only tested that the event after a dose is later than the dose.
- **A propensity's accuracy** with more reactants or a more extreme rate. It's compared with exact
  arithmetic for up to nine reactants and 2^56 molecules.
- **That all this gives the right odds,** which also depends on the random generator and on `ln`.
  Generated tables are compared with the textbook method event by event, with few molecules and with
  many, and simple models with their known distributions. Both are done with doses too.
- **A watch's times.** That none is negative, that the three add up to the time watched to 15 digits,
  and that a very short stay is as long late in a run as it is at the start.
- **That a run with watches or doses calls your callback for its samples and changes, and nothing
  else.** It's proved that those are right, and that a stop ends the calls. To test the rest, generated
  runs are compared with a plain model call by call, and stopped at each call.
- **What watches cost,** in time and in memory.
- **Everything on the Rust side,** including the generated crate that calls your closure.
- **The gene switch.** Cells of 10 and 20 copies first flip as soon as its master equation says, which
  is solved with no random numbers. So do cells of 40 and 80, in slow/larger_cells.sh. Cells of 160,
  and the last two columns, are only held to the table above.

## Where things are

| Path | What it has |
|-|-|
| kinetics.stet | What Rust calls, the checks on its input, and the event loop |
| callback.stet | What a callback has to see, for the proofs |
| engine/ | A reaction's arithmetic, the weighted choice, the clock, the wait, one event or dose, and the watches |
| engine/mass_action.stet, engine/history.stet, engine/dosed_history.stet | What a propensity and a history have to be, and where doses fall in one, for the proofs |
| engine/reading.stet, engine/watcher_spec.stet, engine/watched_history.stet | What a watch has to read, do at one event and see of a history, for the proofs |
| tests/ | Simple models against their known answers, and watches and doses against given cases and a plain model |
| hosts/rust/ | The gene switch, its plots, and tests of the built library |
| test/hosts.sh | Builds the crate, runs the Rust tests, the experiment and the examples, and checks them against this page |
| slow/larger_cells.sh | Checks of the gene switch that take minutes, and are run by hand |
