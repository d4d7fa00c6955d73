// Spends a stage's trials. Returns how many had been spent each time that it could start again, and
// how many it had in all.
fn spend_all(edit budget: Budget) -> (List<Int>, Int) {
  var chances = List<Int>(), spent = 0
  while not budget.is_spent() {
    if budget.start_round_if_due() { chances.push(spent) }
    budget.spend_trial()
    spent += 1
  }

  (chances, spent)
}

test "stages that can't finish each get some trials, and use just the limit in all" {
  (max_trials, expected) = each((1000, [700, 210, 90]), (1, [1, 0, 0]))
  var budget = Budget(max_trials)
  for i, stage in Stage.all {
    budget = budget.for_stage(stage)
    expect spend_all(edit budget).1 == expected[i]
  }
}

test "a stage can start again after each round, while it has the trials to repeat that round" {
  for (max_trials, expected) in [(275, 3), (274, 2)] {
    var budget = Budget(max_trials).for_stage(:cost)
    expect spend_all(edit budget).0 == [25, 75, 175][..expected]
  }
}
