//! Callbacks that fail, that start runs of their own, or that must never be called.
use stet_kinetics::{stet, Control, Cutoffs, Dose, Model, Occasion, Reaction, Term, Watch};

const CUTOFFS: Cutoffs = Cutoffs { max_count: 1000, max_events: 1_000_000 };
const SINGLE: usize = 0;
const PAIR: usize = 1;

fn pairing() -> Model {
    let pair = Reaction { reactants: vec![SINGLE, SINGLE], products: vec![PAIR], rate: 0.1 };
    Model::new(&[pair], &[7, 0]).unwrap()
}

#[test]
fn an_error_at_a_change_ends_the_run_and_spares_the_model() {
    let (model, times) = (pairing(), [1.0, 100.0]);
    let watches = [Watch { terms: vec![Term { species: PAIR, weight: 1 }], low: 0, high: 5 }];
    let doses = [Dose { time: 1.0, species: PAIR, amount: 10 }];
    let whole_run = || {
        model.simulate_dosing(1, &times, &CUTOFFS, &watches, &doses, |_, _| Ok(Control::Proceed))
    };
    let before = whole_run().unwrap();

    let mut seen = Vec::new();
    let result = model.simulate_dosing(1, &times, &CUTOFFS, &watches, &doses, |occasion, _| {
        seen.push(occasion);
        Err("the disk is full".into())
    });
    assert!(matches!(&seen[..], [Occasion::Change(change)] if change.time == 1.0), "{seen:?}");
    let Err(stet::Error::Call(error)) = result else { panic!("got {result:?}") };
    assert_eq!(error.cause.unwrap().to_string(), "the disk is full");
    assert_eq!(whole_run().unwrap(), before);
}

#[test]
fn a_callback_can_run_the_model_that_called_it() {
    let model = pairing();
    let plain_run = || model.simulate(1, &[100.0], &CUTOFFS, |_, _| Ok(Control::Proceed)).unwrap();
    let plain = plain_run();

    let mut seen = Vec::new();
    let outer = model.simulate(1, &[1.0, 100.0], &CUTOFFS, |_, counts| {
        seen.push((counts, plain_run()));
        Ok(Control::Proceed)
    });
    assert_eq!(seen, [(vec![5, 1], plain.clone()), (vec![1, 3], plain.clone())]);
    assert_eq!(outer.unwrap(), plain);
}

#[test]
fn a_species_too_large_for_the_crate_is_refused_ahead_of_an_earlier_fault() {
    let refusal = |species| {
        let doses = [
            Dose { time: 0.0, species: SINGLE, amount: 1 },
            Dose { time: 1.0, species, amount: 1 },
        ];
        let mut calls = 0;
        let result = pairing().simulate_dosing(1, &[100.0], &CUTOFFS, &[], &doses, |_, _| {
            calls += 1;
            Ok(Control::Proceed)
        });
        assert_eq!(calls, 0);
        result.unwrap_err().to_string()
    };
    let message = refusal(usize::MAX);
    assert!(message.contains("doses[1].species") && message.contains("-1 isn't a Size"));
    assert_eq!(refusal(2), "the time of doses[0] isn't finite and above 0");
}
