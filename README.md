# kinetics

When a cell holds only a few copies of a molecule, chance matters. Two cells that start alike can end
up quite different, and a model of average amounts won't show it. This library plays out chemical
reactions one random event at a time, so that you can see what chance does.

You call it from Rust with a table of reactions, the starting counts and a seed, and it calls you back
with the counts at the moments you ask about. Each seed gives one possible history, so many seeds give
you the odds. It can also tell you the very event at which a switch flips, and give doses and washes at
set times. It uses Gillespie's direct method, which is exact and has no time step.

## Run a model

You need `stet` and `cargo`. From the top of this folder, build the library as a Rust crate, and run the
first example:

    stet build --lib rust kinetics.stet -o dist/rust
    cd hosts/rust
    cargo run --example pairing

In that example, seven single molecules pair up until one is left over. This is its code, and what it
prints:

```rust
use stet_kinetics::{Control, Cutoffs, Model, Reaction};

const SINGLE: usize = 0;
const PAIR: usize = 1;

fn main() -> Result<(), Box<dyn std::error::Error>> {
    let pairing = Reaction { reactants: vec![SINGLE, SINGLE], products: vec![PAIR], rate: 0.1 };
    let model = Model::new(&[pairing], &[7, 0])?;
    let cutoffs = Cutoffs { max_count: 1_000, max_events: 1_000_000 };
    let seed = 1;

    let outcome = model.simulate(seed, &[0.0, 1.0, 100.0], &cutoffs, |time, counts| {
        println!("at {time}: {} single, {} paired", counts[SINGLE], counts[PAIR]);
        Ok(Control::Proceed)
    })?;
    println!("{:?}, last event at {:.2}", outcome.ending, outcome.last_event_time);
    Ok(())
}
```

```text
at 0: 7 single, 0 paired
at 1: 5 single, 1 paired
at 100: 1 single, 3 paired
DiedOut, last event at 5.41
```

To call the library from your own program, add `stet_kinetics = { path = "dist/rust" }` to its
dependencies, with the path to that folder. To build the crate for shipping, write `stet release` in
place of `stet build`.

- **A species** is a position in the list of counts. A reaction lists it once for each molecule, and
  either side may be empty.
- **A rate** is for each distinct set of reactant molecules. So at rate c, `A + B` fires at c a b,
  and `A + A` at c a (a - 1) / 2. If your rates come from a tool that leaves out that half, double them.
- **The times** are the moments at which you want the counts. They start at 0 or later, and are in
  order. A run goes as far as the last one, and a moment includes an event at exactly its time.
- **The cutoffs** say when to give up on a system that runs away. A count may reach `max_count`, and a
  run may use exactly `max_events`. The callback only runs at your moments, so it's the cutoffs that end
  a system that explodes between two of them.
- **The callback** returns `Control::Stop` to end the run.
- **A model** isn't changed by a run, so threads can share one. Give each run its own seed.

The outcome says how the run ended.

| `outcome.ending` | What happened |
|-|-|
| `Finished` | Every moment was reported, and reactions could still fire. |
| `DiedOut` | No reaction can fire at the final counts. The remaining moments were still reported, so averages stay fair. |
| `Stopped` | The callback stopped the run. |
| `RanAway(why)` | The next event or dose would have passed your `max_count` or `max_events`, or the rates overflowed a float. Moments that weren't reached weren't reported. |

It also has the final `counts`, the number of `events` and the `last_event_time`. An event's time is
rounded up, so a sample at that time includes the event.

`outcome.time_of_death` is `Some(time)` exactly if no reaction can fire at the outcome's counts, whatever
the ending. It's the time of the last event or dose that took the system from able to fire to unable,
or 0 if it never was able.

## Watch for flips

Samples can miss a flip that comes between them. `simulate_watching` runs as `simulate` does, and also
takes a list of watches, which miss none. This is `cargo run --example flicker`:

```rust
use stet_kinetics::{Control, Cutoffs, Model, Occasion, Reaction, Term, Watch};

const OFF: usize = 0;
const ON: usize = 1;

fn main() -> Result<(), Box<dyn std::error::Error>> {
    let turn = |from, to, rate| Reaction { reactants: vec![from], products: vec![to], rate };
    let model = Model::new(&[turn(OFF, ON, 1.0), turn(ON, OFF, 3.0)], &[1, 0])?;
    let cutoffs = Cutoffs { max_count: 1_000, max_events: 1_000_000 };
    let is_on = Watch { terms: vec![Term { species: ON, weight: 1 }], low: 0, high: 1 };

    let ended =
        model.simulate_watching(1, &[1.0, 2.0], &cutoffs, &[is_on], |occasion, counts| {
            match occasion {
                Occasion::Sample(time) => println!("at {time}: {} on", counts[ON]),
                Occasion::Change(change) => println!("at {:.2}: {:?}", change.time, change.entered),
            }
            Ok(Control::Proceed)
        })?;
    println!("{} flips, high for {:.2}", ended.tallies[0].flips, ended.tallies[0].time_high);
    Ok(())
}
```

```text
at 1: 0 on
at 1.21: High
at 1.50: Low
at 2: 0 on
2 flips, high for 0.28
```

- **A watch reads** the exact sum of each term's weight times its count. Weights and levels may be
  negative, a species may be listed twice, and no terms read 0.
- **Its side** is `Low` once the reading is at or below `low`, and `High` once it's at or above
  `high`. In between it keeps its side, or is `Undecided` if it has never reached a level. Its first
  side isn't reported. Leaving `Undecided` is a change, but isn't a flip.
- **A change** has its event's `time`, rounded up, the position of the `watch`, and the sides that it
  `left` and `entered`. The counts are those just after that event. It comes before any sample that
  includes the event, and one event's changes come in the list's order.
- **A stop at a change** ends the run just after that event. All of the event's changes are counted,
  even those that weren't reported yet. An event that a cutoff forbids changes no watch.
- **The result** has the usual `outcome`, the `time_watched`, and `tallies`. The time watched is the
  later of the last event and the last moment reported, or 0 with neither. Each watch's tally has its
  final `side`, its `flips`, and its `time_low`, `time_high` and `time_undecided`.
- **A stay on a side** runs between the true times of the events or doses that begin and end it, and
  not the rounded ones that are reported. So a stop at a change adds no time to the side just entered.
  If an event is the last thing that was watched, every watch's last stay ends at its true time, though
  the time watched is rounded up. The three times are never negative, and add up to the time watched
  but for rounding.
- **A watch is refused** if it names an unknown species, if `low` isn't below `high`, or if the sizes
  of its weights, added up and multiplied by `max_count`, exceed 2^62.

## Give a dose or a wash

`simulate_dosing` runs as `simulate_watching` does, and also takes a list of doses. For a run that
isn't watched, give it no watches. This is `cargo run --example pulse`:

```rust
use stet_kinetics::{Control, Cutoffs, Dose, Model, Occasion, Reaction, Term, Watch};

const SINGLE: usize = 0;
const PAIR: usize = 1;

fn main() -> Result<(), Box<dyn std::error::Error>> {
    let pairing = Reaction { reactants: vec![SINGLE, SINGLE], products: vec![PAIR], rate: 0.1 };
    let model = Model::new(&[pairing], &[7, 0])?;
    let cutoffs = Cutoffs { max_count: 1_000, max_events: 1_000_000 };
    let plenty = Watch { terms: vec![Term { species: PAIR, weight: 1 }], low: 0, high: 5 };
    let pulse = [
        Dose { time: 1.0, species: PAIR, amount: 10 },
        Dose { time: 3.0, species: PAIR, amount: -100 },
    ];

    model.simulate_dosing(1, &[1.0, 100.0], &cutoffs, &[plenty], &pulse, |occasion, counts| {
        match occasion {
            Occasion::Sample(time) => println!("at {time}: {} paired", counts[PAIR]),
            Occasion::Change(change) => println!("at {}: {:?}", change.time, change.entered),
        }
        Ok(Control::Proceed)
    })?;
    Ok(())
}
```

```text
at 1: High
at 1: 11 paired
at 3: Low
at 100: 1 paired
```

- **A dose** adds its `amount` to a count at its `time`. A negative amount washes out that many, or
  all there are if that's fewer.
- **It comes** after any event at or before its time, and before a sample at that time. Doses at one
  time are given one by one, in the list's order. Those after the last moment aren't given.
- **It isn't an event, and uses up no random number.** Until its first dose, a run is exactly the
  undosed one with that seed, and afterward its events still take the same random numbers. If a dose
  doubles the total of the rates, the rest of the wait for the next event is halved, which keeps the
  odds exact.
- **It can kill a system or revive one,** which sets or cancels the time of death. A dose that leaves
  a dead system dead doesn't move that time. `DiedOut` goes by the final counts, even if a dose after
  the last moment would revive the system.
- **Watches** follow a dose as they do an event, and its changes have its time. A stop at one ends the
  run just after that dose. The time watched reaches at least to the last dose given.
- **A dose that would pass `max_count`** isn't given, and the run has run away with that species.
- **A dose is refused** if it names an unknown species, if its time isn't finite and above 0, or if
  it's earlier than the dose before it. The run and the watches are checked first.

## A whole experiment: the gene switch

The program in hosts/rust asks how often a made-up gene switch flips by chance. Once you've built the
crate, run this in that folder:

    cargo run --release ../../dist/switch.svg

That takes some ten seconds. It watches the switch in cells of five sizes, plots single cells and the
share that have flipped in dist/switch.svg, and prints:

    500 cells of each size, watched for 200 protein lifetimes

    copies  cells that flipped  mean wait for a flip  all flips  percent of time high
        10                 488                    55       1902                  41.2
        20                 452                    91       1097                  38.5
        40                 279                   257        400                  23.8
        80                  81                  1142         91                   7.1
       160                   4                 24966          4                   0.1

A cell starts low, with protein A on. It's high once B leads by three quarters of the usual level,
and low again once A does. The mean wait is for a cell's first flip, and "all flips" counts both ways.

A mean wait is only as good as the number of flips behind it. From n flips, expect it to be off by
about 1 part in the square root of n, so the last one gives little more than the order of magnitude.

## Limits and speed

**Counts and cutoffs can be up to 2^56.** For "no limit" on counts, events or both, ask for that by its
name, `stet_kinetics::HIGHEST_CUTOFF`:

    let cutoffs = Cutoffs { max_count: HIGHEST_CUTOFF, max_events: HIGHEST_CUTOFF };

A system that explodes may then run for years. With that `max_count`, the sizes of a watch's weights can
add up to 64 at most.

**The crate refuses a larger count, cutoff or species** ahead of every other check, and says that it
"isn't a Size". From 2^63 on, its message shows your number minus 2^64. So "-1 isn't a Size" means that
you gave `usize::MAX`.

**Events and doses together stop at 2^56,** with `TooManyEvents`. A run would take decades to get there.

**A watch's times are as fine as the clock,** which keeps about 32 digits. A side's time is good to 15
digits, give or take some 1e-32 of the time on the clock for each event in its stays. So at time 86,400,
a stay of 1e-12 still has about 15 digits, and one of 1e-27 may be lost.

**A small model runs at ten million events a second or more.** For each species that an event changes,
it works out again every reaction that needs that species, even one whose rate is 0. So a table of a
million reactions runs at about half a million events a second if each species is needed by a few, but
at only about 20 if they all use up the same one. A reaction with k different reactants takes some k^2
steps, which is about 10 microseconds for 100 of them.

**An event only visits the watches that list a species whose count it changed,** and memory doesn't grow
with the number of flips. A run of 150 million flips took 22 seconds and under 3 MB. Each call of the
callback copies all the counts, so many watches on a large model are slow.

## What's proved, and what's only tested

Each proof below covers all three ways to run. The proofs are about the library, and not the Rust
crate around it. Everything on the Rust side is only tested, including the generated code that calls
your closure. Below, a *step* is an event or a dose.

### Molecules come and go only as you say

It's proved that each event is one reaction from your table that had the molecules it needs, and that it
changes the counts exactly as the table says. Every other step is the next dose in your list, which
changes just its own count, exactly as it says.

### The odds follow the rates

These are proved:

- A reaction's propensity, which is how often it fires, is its rate times the ways to choose its
  reactants from the current counts. That's proved to 14 digits for up to two reactant molecules and
  a rate from 1e-20 to 1e20, at any counts.
- Each event takes two fresh random numbers u and v. The wait before it is -ln(1 - u) divided by the
  total of the propensities, or the smallest float if that comes to 0. Its reaction is the one that's
  looked up at v times that total, and is never one that can't fire.
- A dose that leaves that total as it was doesn't move the next event. After any other, the rest of the
  wait is worked out again at the new total.

These are only tested:

- A propensity is accurate with more reactants or a more extreme rate. It's compared with exact
  arithmetic for up to nine reactants and 2^56 molecules.
- Totaling the propensities and looking one up gives each its fair share, with up to a million of them.
- All this gives the right odds, with doses too, which also depends on the random generator and on `ln`.
  Generated tables are compared with the textbook method event by event, with few molecules and with
  many, and simple models with their known distributions.
- The gene switch's cells of 10 and 20 copies first flip as soon as its master equation says, which is
  solved with no random numbers. So do cells of 40 and 80, in slow/larger_cells.sh. Cells of 160, and the
  last two columns, are only held to the table above.

### A seed has one history

These are proved:

- A seed and its doses have one history, a sequence of steps that doesn't depend on your moments, your
  cutoffs or your watches. The next step is the next dose, unless an event is due by that dose's time.
- A moment shows the history up to the first step that's later than it, and no further. So it has had
  exactly the doses that are at or before it, and its counts don't depend on your other moments.
- Time 0 has the starting counts, and no run is given up before reporting it.
- A dose leaves the number of events, the last event's time and the random generator as they were.
- Until its first dose, the history is its undosed twin's, event for event. A run whose last moment
  is before that dose ends just as its twin does.

The clock is only tested. That covers that it adds up the waits accurately, never runs backward and is
never NaN, and that it rounds up, so that a moment has no event that's later by less than a float can
show. So it's only tested that the event after a dose is later than the dose.

### You're called back in order, until you say to stop

These are proved:

- Your callback gets each moment once, in order, with that moment's counts.
- A sample comes after the changes of every step that it includes, and before any other.
- There's no call after a stop. After a stop at a change, the outcome stands just after that step.

It's only tested that a run with watches or doses calls your callback for those samples and changes, and
nothing else. Generated runs are compared with a plain model call by call, and stopped at each call.

### The outcome says truly how the run ended

These are proved:

- The outcome's counts, number of events and last event time are those of the history. They're from the
  last moment that was reported, or from the point where the run was stopped at a change or given up.
- `Finished` and `DiedOut` mean that you got every moment. Of those two, it's `DiedOut` exactly if no
  reaction can fire at the final counts. It takes no account of doses after the last moment.
- Whatever the ending, there's a time of death exactly if no reaction can fire at the outcome's counts.
  It's the time of the last step that took the system from able to fire to unable, or 0 if it never was
  able.
- A run never passes its cutoffs, and doses don't count toward `max_events`. A run ends if your callback
  returns, though with very large cutoffs that could take years.
- `RanAway` is never a false alarm. Another step was due by the next moment, and it would have taken the
  species that's named above `max_count`. Or it was an event, and `max_events` had already fired or the
  total of the propensities was infinite. Or the run had taken 2^56 steps.

### A watch misses no change

These are proved:

- The changes that are reported are exactly the history's, each once and in order, with its step's time
  and counts. Only a stop cuts them short. A watch's changes follow from its exact reading after each
  step, so they don't depend on your moments or on the other watches.
- The time watched is the latest of the last event, the last moment reported and the last dose given.
- Each final side and number of flips is the history's, up to the outcome's last step. The time on a
  side is the sum of the stays on it. Each runs between its steps' unrounded times on the clock, and the
  last one ends at the latest of those three.

These are only tested:

- Those times are subtracted, added up and rounded to a float accurately. None is negative, the three
  sides' add up to the time watched to 15 digits, and a very short stay is as long late in a run as it
  is at the start.
- Watches cost no more time and memory than is said above.

### Bad input is refused, and nothing crashes

These are proved, for input that the crate hasn't already refused as above 2^56:

- A table is refused exactly if it has a negative or non-finite rate or an unknown species. A run is
  refused exactly if a time is negative, non-finite or out of order, a count starts above `max_count`,
  or a watch or a dose has a fault.
- A refusal points to a real fault, and comes before any callback. The times and counts are checked
  first, then the watches and then the doses. For a watch or a dose, it gives the first fault of the
  first one that has any.
- No table or run causes a panic, so no index or count goes out of range. Running out of memory isn't
  covered.

## Where things are

To check a change, run `stet prove --thorough` and then `stet test --thorough --scripts`.

| Path | What it has |
|-|-|
| kinetics.stet | This is the interface, which has what Rust calls. |
| refusals.stet, event_loop.stet | These check a run's input, and play it out. |
| promises.stet, refusals_spec.stet, callback.stet | These say what a run promises, when it's refused and what a callback sees, for the proofs. |
| engine/ | It has a reaction's arithmetic, the weighted choice, the clock, the wait, one step, the watches and the limits. |
| engine/mass_action.stet, engine/history.stet, engine/dosed_history.stet | These say what a propensity and a history have to be, and where doses fall in one, for the proofs. |
| engine/reading.stet, engine/watcher_spec.stet, engine/watched_history.stet | These say what a watch has to read, do at one step and see of a history, for the proofs. |
| tests/ | It checks whole runs against known answers, given cases and a plain model. The tests' shared helpers are in helpers.tests. |
| hosts/rust/ | It has the examples, the gene switch and tests of the built library. |
| test/hosts.sh | It builds the crate and runs the Rust tests. It also checks that this page shows the examples' code, and what they and the experiment print. |
| slow/larger_cells.sh | It has checks of the gene switch that take minutes, and are run by hand. |
