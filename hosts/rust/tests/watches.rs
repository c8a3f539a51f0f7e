//! Watches in the built library, and what they cost.
use std::thread;
use std::time::{Duration, Instant};
use stet_kinetics::{
    stet, BadRun, BadWatch, Change, Control, Cutoffs, Ending, Model,
    ModelSimulateWatchingFailure as Refusal, Occasion, Reaction, Side, Tally, Term, Watch,
    WatchedOutcome,
};

const CUTOFFS: Cutoffs = Cutoffs { max_count: 1000, max_events: 1 << 56 };
const OFF: usize = 0;
const ON: usize = 1;
const CATALYST: usize = 2;

fn flicker() -> Model {
    let on = Reaction { reactants: vec![OFF, CATALYST], products: vec![ON, CATALYST], rate: 1.0 };
    let off = Reaction { reactants: vec![ON], products: vec![OFF], rate: 3.0 };
    Model::new(&[on, off], &[1, 0, 1]).unwrap()
}

fn presence(species: usize) -> Watch {
    Watch { terms: vec![Term { species, weight: 1 }], low: 0, high: 1 }
}

fn run(model: &Model, seed: u64, until: f64, watches: &[Watch]) -> WatchedOutcome {
    model.simulate_watching(seed, &[until], &CUTOFFS, watches, |_, _| Ok(Control::Proceed)).unwrap()
}

#[test]
fn the_callback_gets_samples_and_changes_until_it_stops_the_run() {
    let mut seen = Vec::new();
    let watches = [presence(ON), presence(OFF)];
    let ended = flicker()
        .simulate_watching(1, &[1.0, 10.0], &CUTOFFS, &watches, |occasion, counts| {
            seen.push((occasion, counts));
            Ok(if seen.len() < 2 { Control::Proceed } else { Control::Stop })
        })
        .unwrap();

    let time = ended.time_watched;
    assert_eq!((ended.outcome.ending, &*format!("{time:.4}")), (Ending::Stopped, "1.2138"));
    let change = Occasion::Change(Change { time, watch: 0, left: Side::Low, entered: Side::High });
    assert_eq!(seen, [(Occasion::Sample(1.0), vec![1, 0, 1]), (change, vec![0, 1, 1])]);
    let tally = |side, time_low, time_high| Tally {
        side,
        flips: 1,
        time_low,
        time_high,
        time_undecided: 0.0,
    };
    assert_eq!(ended.tallies, [tally(Side::High, time, 0.0), tally(Side::Low, 0.0, time)]);
}

#[test]
fn a_refusal_says_whether_the_run_or_a_watch_is_at_fault() {
    let refusal = |time| {
        let watches = [presence(ON), presence(3)];
        match flicker().simulate_watching(1, &[time], &CUTOFFS, &watches, |_, _| panic!("called")) {
            Err(stet::Error::Failed(problem)) => problem,
            other => panic!("got {other:?}"),
        }
    };
    assert_eq!(refusal(-1.0), Refusal::BadRun(BadRun::BadTime(0)));
    assert_eq!(refusal(1.0), Refusal::BadWatch(BadWatch::UnknownSpecies(1)));
    assert_eq!(refusal(1.0).to_string(), "watches[1] names a species that has no starting count");
}

#[test]
fn threads_that_share_a_model_and_watches_get_the_same_tallies() {
    let (model, watches) = (flicker(), [presence(ON)]);
    let runs = || (0..200).map(|seed| run(&model, seed, 50.0, &watches)).collect::<Vec<_>>();
    let alone = runs();
    thread::scope(|scope| {
        for _ in 0..4 {
            scope.spawn(|| assert_eq!(runs(), alone));
        }
    });
}

#[test]
fn millions_of_flips_fit_in_64_kilobytes_and_their_times_still_add_up() {
    let model = flicker();
    let ended = stet::Limits::new().memory(64 << 10).run(|| run(&model, 1, 2e6, &[presence(ON)]));
    let tally = &ended.tallies[0];
    assert!(tally.flips > 2_900_000 && tally.flips == ended.outcome.events);
    assert!((tally.time_low + tally.time_high - 2e6).abs() <= 2e6 * 1e-15);
}

#[test]
fn an_event_spends_no_time_on_watches_whose_species_it_leaves_alone() {
    let model = flicker();
    let time_with = |idle: usize| -> Duration {
        let watches =
            [vec![Watch { high: 2, ..presence(ON) }], vec![presence(CATALYST); idle]].concat();
        let once = |_| {
            let start = Instant::now();
            run(&model, 1, 1e6, &watches);
            start.elapsed()
        };
        (0..3).map(once).min().unwrap()
    };

    // Even a glance at each of them would make the run some hundred times slower.
    let (without, with) = (time_with(0), time_with(10_000));
    assert!(with < 10 * without, "{with:?} with idle watches, and {without:?} without");
}
