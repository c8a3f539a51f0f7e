use stet_kinetics::{Control, Cutoffs, Model, Occasion, Reaction, Term, Watch};

const OFF: usize = 0;
const ON: usize = 1;

fn main() -> Result<(), Box<dyn std::error::Error>> {
    let turn = |from, to, rate| Reaction { reactants: vec![from], products: vec![to], rate };
    let model = Model::new(&[turn(OFF, ON, 1.0), turn(ON, OFF, 3.0)], &[1, 0])?;
    let cutoffs = Cutoffs { max_count: 1_000, max_events: 1_000_000 };
    let is_on = Watch { terms: vec![Term { species: ON, weight: 1 }], low: 0, high: 1 };

    let ended =
        model.simulate_watching(1, &[1.0, 2.0], &cutoffs, &[is_on], |occasion, counts| {
            match occasion {
                Occasion::Sample(time) => println!("at {time}: {} on", counts[ON]),
                Occasion::Change(change) => println!("at {:.2}: {:?}", change.time, change.entered),
            }
            Ok(Control::Proceed)
        })?;
    println!("{} flips, high for {:.2}", ended.tallies[0].flips, ended.tallies[0].time_high);
    Ok(())
}
