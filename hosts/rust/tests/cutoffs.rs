//! Asking for no limit.
use stet_kinetics::{Control, Cutoffs, Ending, Model, Outcome, Reaction, Runaway, HIGHEST_CUTOFF};

const NO_LIMIT: Cutoffs = Cutoffs { max_count: HIGHEST_CUTOFF, max_events: HIGHEST_CUTOFF };

fn run(reaction: Reaction, counts: &[usize]) -> Outcome {
    let model = Model::new(&[reaction], counts).unwrap();
    model.simulate(1, &[100.0], &NO_LIMIT, |_, _| Ok(Control::Proceed)).unwrap()
}

#[test]
fn the_highest_cutoffs_let_a_run_go_to_its_end() {
    let ended = run(Reaction { reactants: vec![0, 0], products: vec![1], rate: 0.1 }, &[7, 0]);
    assert_eq!((ended.ending, ended.time_of_death), (Ending::DiedOut, Some(ended.last_event_time)));
    assert_eq!(format!("{:.4}", ended.last_event_time), "5.4136");
}

#[test]
fn a_count_can_reach_the_highest_cutoff_but_not_pass_it() {
    let ended = run(Reaction { reactants: vec![], products: vec![0], rate: 1.0 }, &[(1 << 56) - 1]);
    assert_eq!(ended.ending, Ending::RanAway(Runaway::TooManyMolecules(0)));
    assert_eq!((ended.counts, ended.events), (vec![1 << 56], 1));
    assert_eq!(format!("{:.4}", ended.last_event_time), "1.2138");
}

#[test]
fn each_cutoff_is_allowed_exactly_up_to_the_highest() {
    let model = Model::new(&[], &[0]).unwrap();
    let powers = (0..64).flat_map(|bits| [(1 << bits) - 1, 1 << bits, (1 << bits) + 1]);
    for number in powers.chain([HIGHEST_CUTOFF, HIGHEST_CUTOFF + 1, usize::MAX]) {
        let for_counts = Cutoffs { max_count: number, ..NO_LIMIT };
        let for_events = Cutoffs { max_events: number, ..NO_LIMIT };
        for cutoffs in [for_counts, for_events] {
            match model.simulate(1, &[1.0], &cutoffs, |_, _| Ok(Control::Proceed)) {
                Ok(_) => assert!(number <= HIGHEST_CUTOFF, "{number} was allowed"),
                Err(refusal) => {
                    // README.md says how to read this message.
                    let message = format!("{} isn't a Size", number as i64);
                    assert!(number > HIGHEST_CUTOFF, "{number} was refused");
                    assert!(refusal.to_string().contains(&message), "{refusal}");
                }
            }
        }
    }
}
