//! Doses in the built library.
use std::thread;
use stet_kinetics::{
    stet, BadDose, BadRun, Control, Cutoffs, Dose, Ending, Model,
    ModelSimulateDosingFailure as Refusal, Reaction, Term, Watch, WatchedOutcome,
};

const CUTOFFS: Cutoffs = Cutoffs { max_count: 1 << 40, max_events: 1 << 56 };
const ENZYME: usize = 0;
const PRODUCT: usize = 1;

fn production() -> Model {
    let make = Reaction { reactants: vec![ENZYME], products: vec![ENZYME, PRODUCT], rate: 1.0 };
    Model::new(&[make], &[0, 0]).unwrap()
}

/// One molecule of the enzyme is there from 1 to 2, from 3 to 4, and so on.
fn pulses(count: usize) -> Vec<Dose> {
    let dose = |time, amount| Dose { time: time as f64, species: ENZYME, amount };
    (1..=count).flat_map(|pulse| [dose(2 * pulse - 1, 1), dose(2 * pulse, i64::MIN)]).collect()
}

fn run(model: &Model, seed: u64, doses: &[Dose]) -> WatchedOutcome {
    let watches = [Watch { terms: vec![Term { species: ENZYME, weight: 1 }], low: 0, high: 1 }];
    let times = [doses.len() as f64];
    model
        .simulate_dosing(seed, &times, &CUTOFFS, &watches, doses, |_, _| Ok(Control::Proceed))
        .unwrap()
}

#[test]
fn a_million_pulses_are_all_given_and_make_as_much_as_they_should() {
    let ended = run(&production(), 1, &pulses(1_000_000));
    let tally = &ended.tallies[0];
    assert_eq!((tally.flips, tally.time_low, tally.time_high), (2_000_000, 1e6, 1e6));
    assert_eq!((ended.outcome.ending, ended.outcome.time_of_death), (Ending::DiedOut, Some(2e6)));

    // No random number went to a dose, so it's exactly what a steady enzyme makes in that time.
    let steady = [Dose { time: 1.0, species: ENZYME, amount: 1 }];
    let twin = production()
        .simulate_dosing(1, &[1e6 + 1.0], &CUTOFFS, &[], &steady, |_, _| Ok(Control::Proceed))
        .unwrap();
    assert_eq!(ended.outcome.counts, [0, twin.outcome.counts[PRODUCT]]);
    assert!(ended.outcome.events.abs_diff(1_000_000) < 4_000);
}

#[test]
fn a_refusal_says_whether_the_run_or_a_dose_is_at_fault() {
    let refusal = |time| {
        let doses = [pulses(1), pulses(1)].concat();
        match production().simulate_dosing(1, &[time], &CUTOFFS, &[], &doses, |_, _| panic!()) {
            Err(stet::Error::Failed(problem)) => problem,
            other => panic!("got {other:?}"),
        }
    };
    assert_eq!(refusal(-1.0), Refusal::BadRun(BadRun::BadTime(0)));
    assert_eq!(refusal(1.0), Refusal::BadDose(BadDose::TimeOutOfOrder(2)));
    assert_eq!(refusal(1.0).to_string(), "doses[2] is earlier than the dose before it");
}

#[test]
fn threads_that_share_a_model_and_doses_get_the_same_outcomes() {
    let (model, doses) = (production(), pulses(25));
    let runs = || (0..200).map(|seed| run(&model, seed, &doses)).collect::<Vec<_>>();
    let alone = runs();
    thread::scope(|scope| {
        for _ in 0..4 {
            scope.spawn(|| assert_eq!(runs(), alone));
        }
    });
}
