type Few = Int where 0 <= it <= 12

fn cost_of(levels: [Int], builds: [Tally], model: Model) -> F64 {
  var cost = 0.0
  for at, level in levels {
    cost += model.levels[level].cost(builds[at])
    if at > 0 and level != levels[at - 1] { cost += model.toll }
  }

  cost
}

test "no other choice of rates is cheaper" (counts: [(Few, Few); 4]) {
  builds = counts.map(((passes, failures)) => Tally { passes, failures })
  model = model_for(sum_of(builds).total())
  var found = -model.toll
  for stretch in cheapest_stretches(builds, model) {
    least = model.levels.map(level => level.cost(stretch.tally)).min() else panic("it has levels")
    found += model.toll + least
  }

  size = model.levels.size
  for n in 0..size.pow(4) {
    levels = List.filled_by(4, at => n / size.pow(at) % size)
    expect found <= cost_of(levels, builds, model) + 1e-9
  }
}
