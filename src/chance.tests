test "a random run has outages, posts, held links and actions that are cut short" {
  var rng = random.new(each(1..=3)), simulation = Simulation(["ann", "bo", "cy"], 1)
  var story = "", hold_count = 0, cut_short_count = 0
  for step in 1..=300 {
    action = choose_action(edit rng, simulation, step)
    story += simulation.play(action, choose_max_deliveries(edit rng, 3))
    if action is :hold(_) { hold_count += 1 }
    if simulation.held.is_empty() and not simulation.cluster.in_flight.is_empty() {
      cut_short_count += 1
    }
  }

  expect hold_count > 0 and cut_short_count > 0
  expect story.contains(" reopens the board ") and story.contains(" acknowledges ")

  // Every action changed something.
  expect not story.contains("Refused") and not story.contains("already")
}

test "retirements are drawn from the whole run, one from each part of it" {
  var rng = random.new(1), drawn = Set<Int>()
  for _ in 0..200 {
    [first, second, third] = choose_retirement_steps(edit rng, 10, 3) else panic("three are drawn")
    expect 1 <= first <= 3 < second <= 6 < third <= 10
    drawn.extend([first, second, third])
  }

  expect drawn.size == 10
  expect choose_retirement_steps(edit rng, 2, 3) == [1, 2]
  expect choose_retirement_steps(edit rng, 0, 3).is_empty()
}
