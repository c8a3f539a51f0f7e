use stet_kinetics::{Control, Cutoffs, Model, Reaction};

const SINGLE: usize = 0;
const PAIR: usize = 1;

fn main() -> Result<(), Box<dyn std::error::Error>> {
    let pairing = Reaction { reactants: vec![SINGLE, SINGLE], products: vec![PAIR], rate: 0.1 };
    let model = Model::new(&[pairing], &[7, 0])?;
    let cutoffs = Cutoffs { max_count: 1_000, max_events: 1_000_000 };
    let seed = 1;

    let outcome = model.simulate(seed, &[0.0, 1.0, 100.0], &cutoffs, |time, counts| {
        println!("at {time}: {} single, {} paired", counts[SINGLE], counts[PAIR]);
        Ok(Control::Proceed)
    })?;
    println!("{:?}, last event at {:.2}", outcome.ending, outcome.last_event_time);
    Ok(())
}
