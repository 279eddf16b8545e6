type Few = Int where 0 <= it <= 12

fn cost_of(levels: [Int], sightings: [Sighting], model: Model) -> F64 {
  var cost = 0.0
  for at, level in levels {
    cost += sightings[at].tally.surprise(model.rates[level])
    if at > 0 and level != levels[at - 1] { cost += model.toll }
  }

  cost
}

test "no other choice of rates is cheaper" (counts: [(Few, Few); 4]) {
  sightings =
    counts.map(((passes, failures)) => Sighting { build: 0, tally: Tally { passes, failures } })
  model = model_for(sightings)
  found = cost_of(cheapest_levels(sightings, model), sightings, model)
  for n in 0..6.pow(4) {
    expect found <= cost_of([n % 6, n / 6 % 6, n / 36 % 6, n / 216], sightings, model) + 1e-9
  }
}
