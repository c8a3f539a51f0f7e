//! Watches many cells of one size, and counts the ones that flip.
use crate::switch::{Error, Switch, DURATION};

#[derive(Default)]
pub struct Experiment {
    pub copies: usize,
    pub cells: usize,
    /// When each cell that flipped first did, earliest first.
    pub first_flip_times: Vec<f64>,
    /// How many flips there were in all the cells, both ways.
    pub all_flips: usize,
    /// The time that all the cells together spent with B on.
    pub time_high: f64,
}

impl Experiment {
    /// Each cell's seed is its number.
    pub fn run(copies: usize, cells: usize) -> Result<Experiment, Error> {
        let switch = Switch::new(copies)?;
        let mut experiment = Experiment { copies, cells, ..Experiment::default() };
        for seed in 0..cells as u64 {
            let life = switch.life(seed)?;
            experiment.first_flip_times.extend(life.first_flip_time);
            experiment.all_flips += life.tally.flips;
            experiment.time_high += life.tally.time_high;
        }
        experiment.first_flip_times.sort_by(f64::total_cmp);
        Ok(experiment)
    }

    pub fn percent_high(&self) -> f64 {
        100.0 * self.time_high / (self.cells as f64 * DURATION)
    }

    /// The time waited for each first flip. It counts the cells that never flipped, since leaving
    /// them out would make a steady switch look hasty.
    pub fn mean_wait(&self) -> Option<f64> {
        let steady_cells = self.cells - self.first_flip_times.len();
        let watched = self.first_flip_times.iter().sum::<f64>() + steady_cells as f64 * DURATION;
        (!self.first_flip_times.is_empty()).then(|| watched / self.first_flip_times.len() as f64)
    }
}

#[cfg(test)]
mod tests {
    use super::*;

    #[test]
    fn few_copies_flip_and_many_hold() {
        assert!(Experiment::run(10, 40).unwrap().first_flip_times.len() >= 36);
        assert!(Experiment::run(160, 40).unwrap().first_flip_times.len() <= 4);
    }

    #[test]
    fn the_mean_wait_counts_cells_that_never_flipped() {
        let experiment = |first_flip_times| Experiment {
            copies: 10,
            cells: 3,
            first_flip_times,
            ..Experiment::default()
        };
        assert_eq!(experiment(vec![10.0, 30.0]).mean_wait(), Some((40.0 + DURATION) / 2.0));
        assert_eq!(experiment(vec![]).mean_wait(), None);
    }
}
