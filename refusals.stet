// The checks on a caller's input. Each comes after the refusal that it gives, and that one's words.

part of kinetics

// Why a table of reactions was refused. Each case has the reaction's position in the table.
pub type BadModel = bad_rate(Size) | unknown_species(Size)

BadModel is Shown {
  fn text(self) -> Text {
    match self {
      :bad_rate(index) => "the rate of reactions[{index}] is negative or isn't finite"
      :unknown_species(index) => "reactions[{index}] names a species that has no starting count"
    }
  }
}

fn check_reactions(reactions: [Reaction], species_count: Size) fails BadModel {
  claim succeeds == every reaction in reactions { reaction.is_valid(species_count) }
  claim if fails problem { problem.is_true_of(reactions, species_count) }

  for index, reaction in reactions {
    if not is_finite_and_nonnegative(reaction.rate) { fail :bad_rate(index) }
    if not names_known_species(reaction, species_count) { fail :unknown_species(index) }
  }
}

fn names_known_species(reaction: Reaction, species_count: Size) -> Bool {
  reaction.reactants.all(species => species < species_count)
    and reaction.products.all(species => species < species_count)
}

// Why a run was refused. Each case has the position of the time or the count that's at fault.
pub type BadRun = bad_time(Size) | time_out_of_order(Size) | starts_above_max_count(Species)

BadRun is Shown {
  fn text(self) -> Text {
    match self {
      :bad_time(index) => "times[{index}] is negative or isn't finite"
      :time_out_of_order(index) => "times[{index}] is earlier than the time before it"
      :starts_above_max_count(species) => "species {species} starts with more than max_count"
    }
  }
}

fn check_run(times: [F64], start: [Size], cutoffs: Cutoffs) fails BadRun {
  claim succeeds == is_sound_run(times, start, cutoffs)
  claim if fails problem { problem.is_true_of(times, start, cutoffs) }

  for index, time in times {
    if not is_finite_and_nonnegative(time) { fail :bad_time(index) }
    if index > 0 and time < times[index - 1] { fail :time_out_of_order(index) }
  }

  if start.find_where(count => count > cutoffs.max_count) is some(species) {
    fail :starts_above_max_count(species)
  }
}

// Why a watch was refused. Each case has the watch's position in the list.
pub type BadWatch = unknown_species(Size) | bad_levels(Size) | weights_too_large(Size)

BadWatch is Shown {
  fn text(self) -> Text {
    match self {
      :unknown_species(index) => "watches[{index}] names a species that has no starting count"
      :bad_levels(index) => "the low level of watches[{index}] isn't below its high level"
      :weights_too_large(index) => "the weights of watches[{index}] are too large for max_count"
    }
  }
}

fn check_watches(watches: [Watch], species_count: Size, max_count: Size) fails BadWatch {
  claim succeeds == are_watches(watches, species_count, max_count)
  claim if fails problem { problem.is_first_in(watches, species_count, max_count) }

  for index, watch in watches {
    if watch.terms.any(term => term.species >= species_count) { fail :unknown_species(index) }
    if watch.low >= watch.high { fail :bad_levels(index) }
    if not watch.fits(max_count) { fail :weights_too_large(index) }
  }
}

// Why a dose was refused. Each case has the dose's position in the list.
pub type BadDose = unknown_species(Size) | bad_time(Size) | time_out_of_order(Size)

BadDose is Shown {
  fn text(self) -> Text {
    match self {
      :unknown_species(index) => "doses[{index}] names a species that has no starting count"
      :bad_time(index) => "the time of doses[{index}] isn't finite and above 0"
      :time_out_of_order(index) => "doses[{index}] is earlier than the dose before it"
    }
  }
}

fn check_doses(doses: [Dose], species_count: Size) fails BadDose {
  claim succeeds == are_doses(doses, species_count)
  claim if fails problem { problem.is_first_in(doses, species_count) }

  for index, dose in doses {
    if dose.species >= species_count { fail :unknown_species(index) }
    if not (dose.time.is_finite() and dose.time > 0.0) { fail :bad_time(index) }
    if index > 0 and dose.time < doses[index - 1].time { fail :time_out_of_order(index) }
  }
}

fn is_finite_and_nonnegative(x: F64) -> Bool { x.is_finite() and x >= 0.0 }
