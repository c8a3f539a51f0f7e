//! Asks whether a gene switch flips by chance when a cell has only a few copies of its proteins.
mod experiment;
mod switch;

use experiment::Experiment;
use std::thread;
use switch::{Error, DURATION};

const SIZES: [usize; 5] = [10, 20, 40, 80, 160];
const CELLS: usize = 500;

fn main() -> Result<(), Error> {
    let experiments = thread::scope(|scope| {
        let threads = SIZES.map(|copies| scope.spawn(move || Experiment::run(copies, CELLS)));
        threads.into_iter().map(|thread| thread.join().unwrap()).collect::<Result<Vec<_>, _>>()
    })?;

    println!("{CELLS} cells of each size, watched for {DURATION} protein lifetimes\n");
    println!("copies  cells that flipped  mean wait for a flip");
    for experiment in &experiments {
        let wait = experiment.mean_wait().map_or("none seen".into(), |wait| format!("{wait:.0}"));
        println!("{:>6}  {:>18}  {wait:>20}", experiment.copies, experiment.flips.len());
    }
    Ok(())
}
