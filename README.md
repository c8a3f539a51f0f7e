# kinetics

A library that plays out chemical reactions one random event at a time, for a Rust program to call.
Give it a table of reactions, starting counts and a seed, and it calls back with the counts at the
moments you ask about. It uses Gillespie's direct method, which is exact and has no time step.

## Try it

    stet build --lib rust kinetics.stet -o dist/rust
    cd hosts/rust
    cargo run --release ../../dist/switch.svg

That takes some ten seconds. It watches a made-up gene switch in cells of five sizes, plots single
cells and the share that have flipped, and prints:

    500 cells of each size, watched for 200 protein lifetimes

    copies  cells that flipped  mean wait for a flip  all flips  percent of time high
        10                 488                    55       1902                  41.2
        20                 452                    91       1097                  38.5
        40                 279                   257        400                  23.8
        80                  81                  1142         91                   7.1
       160                   4                 24966          4                   0.1

A mean wait is only as good as the number of flips behind it. From n flips, expect it to be off by
about 1 part in the square root of n, so the last one gives little more than the order of magnitude.

## Call it

Add `stet_kinetics = { path = "dist/rust" }` to your dependencies. To build the crate for shipping,
write `stet release` in place of `stet build`. This is `cargo run --example pairing`:

```rust
use stet_kinetics::{Control, Cutoffs, Model, Reaction};

const SINGLE: usize = 0;
const PAIR: usize = 1;

fn main() -> Result<(), Box<dyn std::error::Error>> {
    let pairing = Reaction { reactants: vec![SINGLE, SINGLE], products: vec![PAIR], rate: 0.1 };
    let model = Model::new(&[pairing], &[7, 0])?;
    let cutoffs = Cutoffs { max_count: 1_000, max_events: 1_000_000 };
    let seed = 1;

    let outcome = model.simulate(seed, &[0.0, 1.0, 100.0], &cutoffs, |time, counts| {
        println!("at {time}: {} single, {} paired", counts[SINGLE], counts[PAIR]);
        Ok(Control::Proceed)
    })?;
    println!("{:?}, last event at {:.2}", outcome.ending, outcome.last_event_time);
    Ok(())
}
```

```text
at 0: 7 single, 0 paired
at 1: 5 single, 1 paired
at 100: 1 single, 3 paired
DiedOut, last event at 5.41
```

- **A species** is a position in the list of counts. A reaction lists it once for each molecule, and
  either side may be empty.
- **A rate** is for each distinct set of reactant molecules. So at rate c, `A + B` fires at c a b,
  and `A + A` at c a (a - 1) / 2. If your rates come from a tool that leaves out that half, double them.
- **The times** start at 0 or later, and are in order. A run goes as far as the last one.
- **The callback** returns `Control::Stop` to end the run.
- **A model** isn't changed by a run, so threads can share one. Give each run its own seed.

| `outcome.ending` | What happened |
|-|-|
| `Finished` | Every moment was reported, and reactions could still fire. |
| `DiedOut` | No reaction can ever fire again. The remaining moments were still reported, so averages stay fair. `last_event_time` says when it died. |
| `Stopped` | The callback stopped the run. |
| `RanAway(why)` | The next event would have passed your `max_count` or `max_events`, or the rates overflowed a float. Moments that weren't reached weren't reported. |

The callback only runs at your moments, so it's the cutoffs that end a system that explodes between
two of them. Counts and cutoffs can be up to 2^56.

A small model runs at ten million events a second or more. For each species that an event changes,
it works out again every reaction that needs that species. So a table of a million reactions runs at
about half a million events a second if each species is needed by a few, but at only about 20 if they
all use up the same one. A reaction with k different reactants takes some k^2 steps, which is about
10 microseconds for 100 of them.

## What's proved

- A seed has one history, a sequence of events that doesn't depend on your moments or your cutoffs.
- Each event is one reaction from your table that had the molecules it needs, and it changes the
  counts exactly as the table says.
- A moment shows the history up to the first event that's later than it, and no further. So its
  counts don't depend on which other moments you asked about.
- The outcome's counts, number of events and last event time are those of that same history. They're
  from the last moment that was reported, or from the point where the run was given up.
- Each reaction's weight is its rate times the ways to choose its reactants from the current counts,
  however large. For up to two reactants and a rate from 1e-20 to 1e20, that's the textbook's formula
  to 14 digits. For others the proof only says which float operations are done.
- Each event takes two fresh random numbers u and v. The wait before it is -ln(1 - u) / total, or
  the smallest float if that comes to 0. Its reaction is the one that's looked up at v times the total
  of the weights.
- Time 0 has the starting counts, and no run is given up before reporting it.
- Your callback gets each moment once, in order, with that moment's counts, and none after a stop.
  `Finished` and `DiedOut` mean that it got them all, and it's `DiedOut` exactly if no reaction can
  fire at the final counts.
- A run never passes its cutoffs, and never loops forever unless your callback does.
- `RanAway` is never a false alarm. Another event was due by the next moment, and it would have taken
  the species that's named above `max_count`, or `max_events` had already fired, or the total of the
  weights was infinite.
- A table is refused exactly if it has a negative or non-finite rate or an unknown species. A run is
  refused exactly if a time is negative, non-finite or out of order, or a count starts above
  `max_count`. The refusal points to a real fault, and comes before any callback.
- No table or run causes a panic, so no index or count goes out of range. Running out of memory isn't
  covered.

## What's only tested

The proofs take these as they are:

- **Totaling the weights, and looking one up.** They never lead to a reaction that can't fire, which
  is proved. That each gets its fair share is tested, in trees of up to a million weights.
- **The clock.** That it adds up the waits accurately, never runs backward and is never NaN, and that
  it rounds up, so that a moment has no event that's later by less than a float can show.
- **A propensity's accuracy** with more reactants or a more extreme rate. It's compared with exact
  arithmetic for up to nine reactants and 2^56 molecules.
- **That all this gives the right odds,** which also depends on the random generator and on `ln`.
  Generated tables are compared with the textbook method event by event, with few molecules and with
  many, and simple models with their known distributions.
- **Everything on the Rust side,** including the generated crate that calls your closure.
- **The gene switch.** Cells of 10 and 20 copies flip as often as its master equation says, which is
  solved with no random numbers. So do cells of 40 and 80, in slow/larger_cells.sh. Cells of 160 are
  only held to the table above, which is a record of what the program printed.

## Where things are

| Path | What it has |
|-|-|
| kinetics.stet | What Rust calls, and the checks on its input |
| callback.stet | What a callback has to see, for the proofs |
| engine/ | A reaction's arithmetic, the weighted choice, the clock and the event loop |
| engine/mass_action.stet, engine/history.stet | What a propensity and a history have to be, for the proofs |
| tests/ | Simple models against their known answers |
| hosts/rust/ | The gene switch, its plots, and tests of the built library |
| test/hosts.sh | Builds the crate, runs the Rust tests and both examples, and checks them against this page |
| slow/larger_cells.sh | Checks of the gene switch that take minutes, and are run by hand |
