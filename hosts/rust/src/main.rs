//! Asks whether a gene switch flips by chance when a cell has only a few copies of its proteins.
mod experiment;
#[cfg(test)]
mod master_equation;
mod plot;
mod switch;

use experiment::Experiment;
use plot::{Chart, Line};
use std::{env, fs, process, thread};
use switch::{Error, Sample, Switch, DURATION};

const SIZES: [usize; 5] = [10, 20, 40, 80, 160];
const SIZE_COLORS: [&str; 5] = ["#e6a100", "#d9541e", "#b0246c", "#6a2ca0", "#1b1f6b"];
const CELLS: usize = 500;
const PLOT_INTERVALS: u32 = 2000;
const TIME_LABEL: &str = "time, in protein lifetimes";

fn main() -> Result<(), Error> {
    let [plot_file] = &env::args_os().skip(1).collect::<Vec<_>>()[..] else {
        eprintln!("usage: gene_switch PLOT.svg");
        process::exit(2);
    };

    let experiments = thread::scope(|scope| {
        let threads = SIZES.map(|copies| scope.spawn(move || Experiment::run(copies, CELLS)));
        threads.into_iter().map(|thread| thread.join().unwrap()).collect::<Result<Vec<_>, _>>()
    })?;
    print_table(&experiments);

    let charts = [cell_chart(20)?, cell_chart(160)?, flips_chart(&experiments)];
    Ok(fs::write(plot_file, plot::svg(&charts))?)
}

fn print_table(experiments: &[Experiment]) {
    println!("{CELLS} cells of each size, watched for {DURATION} protein lifetimes\n");
    println!("copies  cells that flipped  mean wait for a flip  all flips  percent of time high");
    for experiment in experiments {
        let wait = experiment.mean_wait().map_or("none seen".into(), |wait| format!("{wait:.0}"));
        println!(
            "{:>6}  {:>18}  {wait:>20}  {:>9}  {:>20.1}",
            experiment.copies,
            experiment.first_flip_times.len(),
            experiment.all_flips,
            experiment.percent_high()
        );
    }
}

/// The even moments at which a cell is sampled for its plot.
fn plot_times() -> Vec<f64> {
    (0..=PLOT_INTERVALS).map(|i| DURATION * f64::from(i) / f64::from(PLOT_INTERVALS)).collect()
}

/// The proteins of the first cell in the experiment of this size.
fn cell_chart(copies: usize) -> Result<Chart, Error> {
    let history = Switch::new(copies)?.history(0, &plot_times())?;
    let line = |label: &str, color, count: fn(&Sample) -> usize| Line {
        label: label.into(),
        color,
        points: history.iter().map(|sample| (sample.time, count(sample) as f64)).collect(),
    };
    let highest = history.iter().map(|sample| sample.a.max(sample.b)).fold(copies, usize::max);
    Ok(Chart {
        title: format!("Molecules in one cell with about {copies} copies"),
        x_label: TIME_LABEL,
        x_max: DURATION,
        y_max: highest.next_multiple_of(20) as f64,
        lines: vec![line("protein A", "#0072b2", |s| s.a), line("protein B", "#d55e00", |s| s.b)],
    })
}

fn flips_chart(experiments: &[Experiment]) -> Chart {
    let line = |(experiment, color): (&Experiment, _)| {
        let percent = |flipped: usize| 100.0 * flipped as f64 / experiment.cells as f64;
        let mut points = vec![(0.0, 0.0)];
        points.extend(
            experiment.first_flip_times.iter().zip(1..).map(|(&time, n)| (time, percent(n))),
        );
        points.push((DURATION, percent(experiment.first_flip_times.len())));
        Line { label: format!("{} copies", experiment.copies), color, points }
    };
    Chart {
        title: format!("Percent of {CELLS} cells that have flipped"),
        x_label: TIME_LABEL,
        x_max: DURATION,
        y_max: 100.0,
        lines: experiments.iter().zip(SIZE_COLORS).map(line).collect(),
    }
}

#[cfg(test)]
mod tests {
    use super::*;

    #[test]
    fn each_protein_is_plotted_under_its_own_name() {
        let chart = cell_chart(20).unwrap();
        let starts: Vec<_> =
            chart.lines.iter().map(|line| (&*line.label, line.points[0])).collect();
        assert_eq!(starts, [("protein A", (0.0, 20.0)), ("protein B", (0.0, 0.0))]);
        assert!(chart.lines.iter().flat_map(|line| &line.points).all(|&(_, y)| y <= chart.y_max));
    }

    #[test]
    fn the_plot_of_flips_is_a_percentage_of_all_the_cells() {
        let chart = flips_chart(&[Experiment {
            copies: 10,
            cells: 4,
            first_flip_times: vec![3.0, 8.0],
            ..Experiment::default()
        }]);
        assert_eq!(chart.lines[0].label, "10 copies");
        assert_eq!(chart.lines[0].points, [(0.0, 0.0), (3.0, 25.0), (8.0, 50.0), (DURATION, 50.0)]);
    }
}
