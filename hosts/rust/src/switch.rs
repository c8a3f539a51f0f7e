//! A made-up gene switch. Two genes each make a protein, and two molecules of either protein can
//! sit on the other's gene and silence it. Time is in protein lifetimes.
use stet_kinetics::{Control, Cutoffs, Ending, Model, Occasion, Reaction, Tally, Term, Watch};

pub type Error = Box<dyn std::error::Error + Send + Sync>;

const PROTEIN_A: usize = 0;
const PROTEIN_B: usize = 1;
const FREE_GENE_A: usize = 2;
const FREE_GENE_B: usize = 3;
const SILENT_GENE_A: usize = 4;
const SILENT_GENE_B: usize = 5;

/// How long each cell is watched.
pub const DURATION: f64 = 200.0;

/// The share of a protein's usual level at which it silences the other gene half the time.
const SILENCING_LEVEL: f64 = 0.3;

/// A healthy cell comes nowhere near these.
const CUTOFFS: Cutoffs = Cutoffs { max_count: 1_000_000, max_events: 1_000_000_000 };

/// A cell's proteins at one moment.
#[derive(Clone, Copy, Debug, PartialEq)]
pub struct Sample {
    pub time: f64,
    pub a: usize,
    pub b: usize,
}

/// What one cell's switch did in its whole life.
pub struct Life {
    pub first_flip_time: Option<f64>,
    pub tally: Tally,
}

pub struct Switch {
    model: Model,
    watch: Watch,
}

impl Switch {
    /// A switch whose active gene keeps up about `copies` proteins, and which starts with A on.
    /// Binding is scaled to match, so that cells of any size would behave alike but for chance.
    pub fn new(copies: usize) -> Result<Switch, Error> {
        let level = copies as f64;
        // A gene has to flicker faster in a larger cell, or its own noise would flip the switch.
        let unbinding_rate = 2.0 * level;
        let binding_rate = 2.0 * unbinding_rate / (SILENCING_LEVEL * level).powi(2);
        let gene = |free, silent, protein, rival| {
            [
                reaction(&[free], &[free, protein], level),
                reaction(&[protein], &[], 1.0),
                reaction(&[free, rival, rival], &[silent], binding_rate),
                reaction(&[silent], &[free, rival, rival], unbinding_rate),
            ]
        };
        let reactions = [
            gene(FREE_GENE_A, SILENT_GENE_A, PROTEIN_A, PROTEIN_B),
            gene(FREE_GENE_B, SILENT_GENE_B, PROTEIN_B, PROTEIN_A),
        ];

        let mut counts = [0; 6];
        counts[PROTEIN_A] = copies;
        counts[FREE_GENE_A] = 1;
        counts[SILENT_GENE_B] = 1;

        Ok(Switch { model: Model::new(&reactions.concat(), &counts)?, watch: lead_of_b(copies) })
    }

    /// One cell's proteins, at each of `times`.
    pub fn history(&self, seed: u64, times: &[f64]) -> Result<Vec<Sample>, Error> {
        let mut samples = Vec::new();
        let outcome = self.model.simulate(seed, times, &CUTOFFS, |time, counts| {
            samples.push(Sample { time, a: counts[PROTEIN_A], b: counts[PROTEIN_B] });
            Ok(Control::Proceed)
        })?;
        check_ending(seed, outcome.ending)?;
        Ok(samples)
    }

    pub fn life(&self, seed: u64) -> Result<Life, Error> {
        let mut first_flip_time = None;
        let watches = std::slice::from_ref(&self.watch);
        let mut ended =
            self.model.simulate_watching(seed, &[DURATION], &CUTOFFS, watches, |occasion, _| {
                // A cell starts low, so every change is a flip.
                if let Occasion::Change(change) = occasion {
                    first_flip_time.get_or_insert(change.time);
                }
                Ok(Control::Proceed)
            })?;
        check_ending(seed, ended.outcome.ending)?;
        Ok(Life { first_flip_time, tally: ended.tallies.remove(0) })
    }
}

/// A protein has to lead by three quarters of its usual level, so that a wobble isn't taken for a flip.
fn lead_of_b(copies: usize) -> Watch {
    let level = (3 * copies).div_ceil(4) as i64;
    let terms =
        vec![Term { species: PROTEIN_B, weight: 1 }, Term { species: PROTEIN_A, weight: -1 }];
    Watch { terms, low: -level, high: level }
}

fn check_ending(seed: u64, ending: Ending) -> Result<(), Error> {
    match ending {
        Ending::RanAway(why) => Err(format!("cell {seed} ran away: {why:?}").into()),
        Ending::Finished | Ending::DiedOut | Ending::Stopped => Ok(()),
    }
}

fn reaction(reactants: &[usize], products: &[usize], rate: f64) -> Reaction {
    Reaction { reactants: reactants.to_vec(), products: products.to_vec(), rate }
}

#[cfg(test)]
mod tests {
    use super::*;

    #[test]
    fn the_first_flip_is_the_first_moment_at_which_b_has_its_lead() {
        let switch = Switch::new(10).unwrap();
        let mut flips = 0;
        for seed in 0..10 {
            let first_flip_time = switch.life(seed).unwrap().first_flip_time;
            let mut times = crate::plot_times();
            if let Some(time) = first_flip_time {
                flips += 1;
                times.extend([f64::from_bits(time.to_bits() - 1), time]);
                times.sort_by(f64::total_cmp);
            }
            let history = switch.history(seed, &times).unwrap();
            let seen = history.into_iter().find(|sample| sample.b >= sample.a + 8);
            assert_eq!(first_flip_time, seen.map(|sample| sample.time));
        }
        assert!(flips > 0);
    }

    #[test]
    fn a_cell_starts_with_a_on_and_is_sampled_ten_times_a_lifetime() {
        let history = Switch::new(160).unwrap().history(0, &crate::plot_times()).unwrap();
        assert_eq!(history[0], Sample { time: 0.0, a: 160, b: 0 });
        assert_eq!((history.len(), history[1].time, history[2000].time), (2001, 0.1, 200.0));
    }

    #[test]
    fn a_cell_that_runs_away_is_not_counted_as_steady() {
        let explosion = reaction(&[PROTEIN_A], &[PROTEIN_A, PROTEIN_A], 1.0);
        let model = Model::new(&[explosion], &[1, 0]).unwrap();
        let switch = Switch { model, ..Switch::new(10).unwrap() };
        for error in [switch.life(3).err(), switch.history(3, &[DURATION]).err()] {
            assert_eq!(error.unwrap().to_string(), "cell 3 ran away: TooManyMolecules(0)");
        }
    }

    #[test]
    fn a_small_lead_is_not_a_flip() {
        for (copies, level) in [(20, 15), (10, 8), (3, 3)] {
            let watch = Switch::new(copies).unwrap().watch;
            assert_eq!((watch.low, watch.high), (-level, level));
        }
    }
}
