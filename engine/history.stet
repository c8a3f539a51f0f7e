// What a seed's history has to be. Only claims use this file.

part of trajectory

// This is `Rng.float` in a form that claims can call. It also returns the generator as it's left.
fn drawn(rng: random.Rng) -> (F64, random.Rng) {
  var rest = rng
  (rest.float(), rest)
}

// The reaction that's at a random share of the way along the propensities, laid end to end.
spec fn Trajectory.next_reaction(self) -> Reaction? {
  total = @propensities.total()
  if total == 0.0 or not total.is_finite() { return none }
  @network.rules[@propensities.find(drawn(@rng).0 * total)].reaction
}

// The next event is an exponential wait after the last one, by the first number from `rng`.
spec fn Trajectory.is_scheduled_by(self, rng: random.Rng) -> Bool {
  if @network.is_dead(@counts) { return true }

  (share, rest) = drawn(rng)
  wait = -(1.0 - share).ln() / @propensities.total()
  identical(@next_event, @last_event.plus(wait)) and identical(@rng, rest)
}
