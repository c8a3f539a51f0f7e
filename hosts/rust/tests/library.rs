//! The built library, as a Rust program sees it.
use std::thread;
use stet_kinetics::{
    stet, BadModel, BadRun, Control, Cutoffs, Ending, Model, Outcome, Reaction, Runaway,
    HIGHEST_CUTOFF,
};

const GENEROUS: Cutoffs = Cutoffs { max_count: HIGHEST_CUTOFF, max_events: HIGHEST_CUTOFF };

fn reaction(reactants: &[usize], products: &[usize], rate: f64) -> Reaction {
    Reaction { reactants: reactants.to_vec(), products: products.to_vec(), rate }
}

fn birth_and_death() -> Model {
    Model::new(&[reaction(&[], &[0], 10.0), reaction(&[0], &[], 1.0)], &[3]).unwrap()
}

fn run(model: &Model, seed: u64, times: &[f64]) -> Outcome {
    model.simulate(seed, times, &GENEROUS, |_, _| Ok(Control::Proceed)).unwrap()
}

#[test]
fn the_callback_sees_each_moment_until_it_stops_the_run() {
    let mut seen = Vec::new();
    let outcome = birth_and_death()
        .simulate(u64::MAX, &[0.0, 1.0, 2.0, 3.0], &GENEROUS, |time, counts| {
            seen.push((time, counts));
            Ok(if time < 1.0 { Control::Proceed } else { Control::Stop })
        })
        .unwrap();
    assert_eq!(outcome.ending, Ending::Stopped);
    assert_eq!(seen, [(0.0, vec![3]), (1.0, outcome.counts)]);
}

#[test]
fn a_million_samples_leave_the_history_as_it_was() {
    let model = birth_and_death();
    let times: Vec<f64> = (1..=1_000_000).map(|i| f64::from(i) / 1000.0).collect();
    assert_eq!(run(&model, 9, &times), run(&model, 9, &[1000.0]));
}

#[test]
fn the_callback_gets_every_count_and_time_exactly() {
    let counts: Vec<usize> = (0..1000).map(|i| (1 << 56) - i).collect();
    let times = [5e-324, 0.1, 0.1, f64::MAX];
    let mut seen = Vec::new();
    let outcome =
        Model::new(&[], &counts).unwrap().simulate(1, &times, &GENEROUS, |time, counts| {
            seen.push((time, counts));
            Ok(Control::Proceed)
        });
    assert_eq!(seen, times.map(|time| (time, counts.clone())));
    assert_eq!(outcome.unwrap().counts, counts);
}

#[test]
fn threads_that_share_a_model_get_the_same_histories() {
    let model = birth_and_death();
    let histories = || (0..200).map(|seed| run(&model, seed, &[5.0, 50.0])).collect::<Vec<_>>();
    let alone = histories();
    thread::scope(|scope| {
        for _ in 0..4 {
            scope.spawn(|| assert_eq!(histories(), alone));
        }
    });
}

#[test]
fn an_error_in_the_callback_ends_the_run_and_spares_the_model() {
    let model = birth_and_death();
    let before = run(&model, 1, &[5.0]);
    let result = model.simulate(1, &[5.0], &GENEROUS, |_, _| Err("the disk is full".into()));
    let Err(stet::Error::Call(error)) = result else { panic!("got {result:?}") };
    assert_eq!(error.cause.unwrap().to_string(), "the disk is full");
    assert_eq!(run(&model, 1, &[5.0]), before);
}

#[test]
fn an_explosion_is_reported() {
    let model = Model::new(&[reaction(&[0, 0], &[0, 0, 0], 1.0)], &[2]).unwrap();
    let cutoffs = Cutoffs { max_count: 1_000_000, ..GENEROUS };
    let outcome = model.simulate(1, &[1000.0], &cutoffs, |_, _| panic!("it never gets there"));
    assert_eq!(outcome.unwrap().ending, Ending::RanAway(Runaway::TooManyMolecules(0)));
}

#[test]
fn bad_input_is_refused_with_its_position() {
    let table = Model::new(&[reaction(&[], &[], 1.0), reaction(&[], &[], f64::NAN)], &[]);
    assert!(matches!(table, Err(stet::Error::Failed(BadModel::BadRate(1)))));

    let run = birth_and_death().simulate(1, &[2.0, 1.0], &GENEROUS, |_, _| Ok(Control::Proceed));
    let Err(stet::Error::Failed(problem)) = run else { panic!("got {run:?}") };
    assert_eq!(problem, BadRun::TimeOutOfOrder(1));
    assert_eq!(problem.to_string(), "times[1] is earlier than the time before it");

    assert!(matches!(Model::new(&[], &[(1 << 56) + 1]), Err(stet::Error::Call(_))));
}

#[test]
fn a_ring_of_a_hundred_thousand_reactions_keeps_its_molecules_and_its_pace() {
    let size = 100_000;
    let ring: Vec<_> = (0..size).map(|i| reaction(&[i], &[(i + 1) % size], 1.0)).collect();
    let outcome = run(&Model::new(&ring, &vec![1; size]).unwrap(), 1, &[10.0]);
    assert_eq!(outcome.counts.iter().sum::<usize>(), size);
    // The number of events is Poisson, with a mean of a million and a deviation of a thousand.
    assert!(outcome.events.abs_diff(1_000_000) < 4_000, "{} events", outcome.events);
}
