use stet_kinetics::{Control, Cutoffs, Dose, Model, Occasion, Reaction, Term, Watch};

const SINGLE: usize = 0;
const PAIR: usize = 1;

fn main() -> Result<(), Box<dyn std::error::Error>> {
    let pairing = Reaction { reactants: vec![SINGLE, SINGLE], products: vec![PAIR], rate: 0.1 };
    let model = Model::new(&[pairing], &[7, 0])?;
    let cutoffs = Cutoffs { max_count: 1_000, max_events: 1_000_000 };
    let plenty = Watch { terms: vec![Term { species: PAIR, weight: 1 }], low: 0, high: 5 };
    let pulse = [
        Dose { time: 1.0, species: PAIR, amount: 10 },
        Dose { time: 3.0, species: PAIR, amount: -100 },
    ];

    model.simulate_dosing(1, &[1.0, 100.0], &cutoffs, &[plenty], &pulse, |occasion, counts| {
        match occasion {
            Occasion::Sample(time) => println!("at {time}: {} paired", counts[PAIR]),
            Occasion::Change(change) => println!("at {}: {:?}", change.time, change.entered),
        }
        Ok(Control::Proceed)
    })?;
    Ok(())
}
