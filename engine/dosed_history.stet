// Where doses fall in a history, and what they leave alone. Only claims use this file. Its public
// lemmas are promises in their own right, so nothing has to call them.

part of trajectory

spec fn Trajectory.without_doses(self) -> Trajectory { Trajectory { ..self, doses: [], given: 0 } }

pub proof fn twins_start_alike(network: Network, counts: [Size], seed: u64, doses: [Dose]) {
  require counts.size == network.readers.size, doses.size <= Size.max_items()
  require every dose in doses { dose.species < counts.size and dose.time > 0.0 }
  claim identical(
    Trajectory(network, counts, seed, doses).without_doses(),
    Trajectory(network, counts, seed),
  )
}

// A history starts with all of its undosed twin's events up to and including the first dose's time.
pub proof fn twins_agree_until_the_first_dose(first: Trajectory, steps: Int) {
  require first.given == 0, first.doses.size > 0
  require first.without_doses().has_steps_by(steps, first.doses[0].time)
  claim first.after(steps) is some(there)
    and there.given == 0
    and identical(first.without_doses().after(steps), some(there.without_doses()))
  decreases steps

  if steps > 0 {
    twins_agree_until_the_first_dose(first, steps - 1)
    if first.after(steps - 1) is some(from) {
      // The twin's next event is due by the dose's time, so it's this history's next step too.
      history_follows_the_table(first.without_doses(), steps)
      later_doses_change_no_event(from, no_cutoffs)
    }
  }
}

// A run to an earlier time gets as far as its twin, and is given up only for the same reason.
pub proof fn twins_run_alike(from: Trajectory, time: F64, cutoffs: Cutoffs) {
  require from.given == 0, from.doses.size > 0, time < from.doses[0].time
  claim if advanced(from, time, cutoffs) is some((run, runaway)) {
    identical(advanced(from.without_doses(), time, cutoffs), some((run.without_doses(), runaway)))
  }

  decreases from.steps_left(cutoffs)

  later_doses_change_no_event(from, cutoffs)
  if from.is_due(time) and stepped(from, cutoffs) is some((next, none)) {
    twins_run_alike(next, time, cutoffs)
  }
}

proof fn later_doses_change_no_event(from: Trajectory, cutoffs: Cutoffs) {
  require from.given == 0
  claim if from.next_dose() is none and stepped(from, cutoffs) is some((next, runaway)) {
    next.given == 0
      and identical(stepped(from.without_doses(), cutoffs), some((next.without_doses(), runaway)))
  }
}

// If the doses are in order, a moment has had just those that are at or before it.
pub proof fn a_moment_has_its_doses(first: Trajectory, time: F64, steps: Int, counts: [Size]) {
  require first.given == 0, first.shows(time, steps, counts)
  require every at in 1..first.doses.size { first.doses[at - 1].time <= first.doses[at].time }
  claim first.after(steps) is some(there)
    and every at, dose in first.doses { (at < there.given) == (dose.time <= time) }

  no_dose_is_early(first, time, steps)
}

proof fn no_dose_is_early(first: Trajectory, time: F64, steps: Int) {
  require first.given == 0, first.has_steps_by(steps, time)
  claim first.after(steps) is some(there)
    and every at in 0..there.given { first.doses[at].time <= time }
  decreases steps

  if steps > 0 { no_dose_is_early(first, time, steps - 1) }
}
