//! Checks the experiment against an answer that's worked out with no random numbers, and without
//! the library. The master equation follows the chance of every state that a cell can be in.
//!
//! The switch is written out again here on purpose. If it shared a rate or a test with switch.rs,
//! one slip would change both answers.
use crate::experiment::Experiment;

/// The chances are kept at the points of an even grid of times. The experiment knows nothing of it.
const POINTS_PER_LIFETIME: usize = 10;
const LAST_POINT: usize = 200 * POINTS_PER_LIFETIME;

/// Each array has A's value and then B's.
#[derive(Clone, Copy)]
struct Cell {
    proteins: [usize; 2],
    is_silent: [bool; 2],
}

/// All the cells with fewer than `limit` of each protein, by number.
struct States {
    limit: usize,
}

impl States {
    fn all(&self) -> impl Iterator<Item = Cell> + '_ {
        (0..4 * self.limit * self.limit).map(|n| Cell {
            proteins: [n / 4 / self.limit, n / 4 % self.limit],
            is_silent: [n & 2 != 0, n & 1 != 0],
        })
    }

    fn number(&self, cell: Cell) -> Option<usize> {
        let [a, b] = cell.proteins;
        let genes = 2 * usize::from(cell.is_silent[0]) + usize::from(cell.is_silent[1]);
        (a.max(b) < self.limit).then_some(4 * (a * self.limit + b) + genes)
    }
}

/// What a cell can turn into, and how often it does.
fn moves(cell: Cell, copies: f64) -> Vec<(Cell, f64)> {
    let mut moves = Vec::new();
    for (own, rival) in [(0, 1), (1, 0)] {
        let mut add = |rate: f64, protein: usize, change: isize, is_silent: bool| {
            let mut next = cell;
            next.is_silent[own] = is_silent;
            if let Some(count) = cell.proteins[protein].checked_add_signed(change) {
                next.proteins[protein] = count;
                moves.push((next, rate));
            }
        };

        add(cell.proteins[own] as f64, own, -1, cell.is_silent[own]);
        let unbinding = 2.0 * copies;
        if cell.is_silent[own] {
            add(unbinding, rival, 2, false);
        } else {
            // Binding balances unbinding when the rival is at about 30% of its usual level.
            let rivals = cell.proteins[rival] as f64;
            add(unbinding * rivals * (rivals - 1.0) / (0.3 * copies).powi(2), rival, -2, true);
            add(copies, own, 1, false);
        }
    }
    moves
}

/// For each point of the grid, the chance that a cell hasn't flipped at any time up to it.
fn chances_of_no_flip(copies: usize) -> Vec<f64> {
    let level = copies as f64;
    // A count is about Poisson, so it's all but never five deviations above its mean.
    let states = States { limit: copies + (5.0 * level.sqrt()) as usize + 4 };
    let mut flows = Vec::new();
    let mut leaving = vec![0.0; states.all().count()];
    for (from, cell) in states.all().enumerate() {
        for (next, rate) in moves(cell, level) {
            let Some(to) = states.number(next) else { continue };
            leaving[from] += rate;
            // A cell drops out at the very move that flips it.
            if (next.proteins[1] as f64 - next.proteins[0] as f64) < 0.75 * level {
                flows.push((from, to, rate));
            }
        }
    }

    // No state may lose more in a step than it has. That makes a step about 1/5000 of a lifetime.
    let fastest = leaving.iter().copied().fold(0.0, f64::max);
    let steps = (fastest / POINTS_PER_LIFETIME as f64).ceil() as usize;
    let step = 1.0 / (steps * POINTS_PER_LIFETIME) as f64;

    let start = Cell { proteins: [copies, 0], is_silent: [false, true] };
    let mut chances = vec![0.0; leaving.len()];
    chances[states.number(start).unwrap()] = 1.0;
    let mut no_flip = vec![1.0];
    while steady_share(&no_flip).is_none() {
        for _ in 0..steps {
            let stays = |(chance, rate): (&f64, &f64)| chance * (1.0 - rate * step).max(0.0);
            let mut next: Vec<f64> = chances.iter().zip(&leaving).map(stays).collect();
            for &(from, to, rate) in &flows {
                next[to] += chances[from] * rate * step;
            }
            chances = next;
        }
        no_flip.push(chances.iter().sum());
    }

    let share = steady_share(&no_flip).unwrap();
    for point in no_flip.len()..=LAST_POINT {
        no_flip.push(no_flip[point - 1] * (1.0 - share));
    }
    no_flip
}

/// Once cells have forgotten how they started, the same share of those left flips by each point.
/// Returns that share, if it has stopped changing over the last lifetime.
fn steady_share(no_flip: &[f64]) -> Option<f64> {
    let share = |point: usize| 1.0 - no_flip[point] / no_flip[point - 1];
    let latest = no_flip.len() - 1;
    let earlier = latest.checked_sub(POINTS_PER_LIFETIME).filter(|&point| point > 0)?;
    // Until a large cell has had time to flip, the shares are rounding errors, which can be equal.
    let is_real = share(latest) > 1e-12;
    (is_real && (share(latest) / share(earlier) - 1.0).abs() < 0.002).then(|| share(latest))
}

#[test]
fn rounding_errors_are_not_a_steady_share() {
    let losing = |share: f64| (0..20).map(|point| (1.0 - share).powi(point)).collect::<Vec<_>>();
    assert_eq!(steady_share(&losing(f64::EPSILON)), None);
    assert_eq!(steady_share(&losing(0.5)), Some(0.5));
}

/// Each comparison allows four standard errors. The seeds are fixed, so its result never varies.
fn assert_agrees(copies: usize, cells: usize) {
    let no_flip = chances_of_no_flip(copies);
    let experiment = Experiment::run(copies, cells).unwrap();

    for time in [5, 20, 50, 100, 200] {
        let chance = 1.0 - no_flip[time * POINTS_PER_LIFETIME];
        let expected = cells as f64 * chance;
        let flipped =
            experiment.first_flip_times.iter().filter(|&&first| first <= time as f64).count();
        assert!(
            (flipped as f64 - expected).abs() <= 4.0 * (expected * (1.0 - chance)).sqrt(),
            "{flipped} cells had flipped by {time}, where {expected:.0} should have"
        );
    }

    let between_points = no_flip.windows(2).map(|pair| (pair[0] + pair[1]) / 2.0);
    let watched = between_points.sum::<f64>() / POINTS_PER_LIFETIME as f64;
    let chance = 1.0 - no_flip[LAST_POINT];
    let (wait, expected) = (experiment.mean_wait().unwrap(), watched / chance);
    assert!(
        (wait / expected - 1.0).abs() <= 4.0 / (cells as f64 * chance).sqrt(),
        "the mean wait was {wait:.1}, where it should be {expected:.1}"
    );
}

#[test]
fn cells_of_10_copies_flip_as_often_as_they_should() {
    assert_agrees(10, 4000);
}

#[test]
fn cells_of_20_copies_flip_as_often_as_they_should() {
    assert_agrees(20, 2000);
}

#[test]
#[ignore = "slow/larger_cells.sh runs it"]
fn cells_of_40_copies_flip_as_often_as_they_should() {
    assert_agrees(40, 4000);
}

#[test]
#[ignore = "slow/larger_cells.sh runs it"]
fn cells_of_80_copies_flip_as_often_as_they_should() {
    assert_agrees(80, 4000);
}
