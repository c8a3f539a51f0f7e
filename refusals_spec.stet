// What sound input is, and what has to be so if it's refused. Only claims use this file.

part of kinetics

spec fn BadModel.is_true_of(self, reactions: [Reaction], species_count: Int) -> Bool {
  match self {
    :bad_rate(index) =>
      index < reactions.size and not (0.0 <= reactions[index].rate < F64.infinity())
    :unknown_species(index) => index < reactions.size
      and any species in reactions[index].reactants + reactions[index].products {
        species >= species_count
      }
  }
}

spec fn are_moments(times: [F64]) -> Bool {
  every at, time in times {
    time.is_finite() and time >= 0.0 and (at == 0 or times[at - 1] <= time)
  }
}

spec fn is_sound_run(times: [F64], start: [Size], cutoffs: Cutoffs) -> Bool {
  are_moments(times) and start.all(count => count <= cutoffs.max_count)
}

spec fn BadRun.is_true_of(self, times: [F64], start: [Size], cutoffs: Cutoffs) -> Bool {
  match self {
    :bad_time(index) => index < times.size and not (0.0 <= times[index] < F64.infinity())
    :time_out_of_order(index) => 0 < index < times.size and times[index] < times[index - 1]
    :starts_above_max_count(species) => species < start.size and start[species] > cutoffs.max_count
  }
}

spec fn are_watches(watches: [Watch], species_count: Int, max_count: Int) -> Bool {
  every watch in watches { watch.is_valid(species_count, max_count) }
}

// This is the first fault of the first watch that has one.
spec fn BadWatch.is_first_in(self, watches: [Watch], species_count: Int, max_count: Int) -> Bool {
  index = match self {
    :unknown_species(at) | :bad_levels(at) | :weights_too_large(at) => at
  }

  watch = watches.get(index) else return false
  is_known = watch.names_known_species(species_count)
  (every earlier in watches[..index] { earlier.is_valid(species_count, max_count) })
    and match self {
      :unknown_species(_) => not is_known
      :bad_levels(_) => is_known and watch.low >= watch.high
      :weights_too_large(_) =>
        is_known and watch.low < watch.high and not watch.is_valid(species_count, max_count)
    }
}

spec fn is_sound_dose(doses: [Dose], at: Int, species_count: Int) -> Bool {
  dose = doses.get(at) else return false
  dose.species < species_count
    and 0.0 < dose.time < F64.infinity()
    and (at == 0 or doses[at - 1].time <= dose.time)
}

spec fn are_doses(doses: [Dose], species_count: Int) -> Bool {
  every at in 0..doses.size { is_sound_dose(doses, at, species_count) }
}

// This is the first fault of the first dose that has one.
spec fn BadDose.is_first_in(self, doses: [Dose], species_count: Int) -> Bool {
  index = match self {
    :unknown_species(at) | :bad_time(at) | :time_out_of_order(at) => at
  }

  dose = doses.get(index) else return false
  is_known = dose.species < species_count
  is_timely = 0.0 < dose.time < F64.infinity()
  (every at in 0..index { is_sound_dose(doses, at, species_count) }) and match self {
    :unknown_species(_) => not is_known
    :bad_time(_) => is_known and not is_timely
    :time_out_of_order(_) =>
      is_known and is_timely and index > 0 and dose.time < doses[index - 1].time
  }
}
