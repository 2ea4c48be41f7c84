const names: List<Text> = ["ann", "bo", "cy", "dee"]
const ann = 0
const bo = 1
const cy = 2
const dee = 3

fn after(actions: [Action]) -> Simulation {
  var simulation = Simulation(names, 1)
  for action in actions { _ = simulation.play(action) }
  simulation
}

test "the sole survivor reopens the board, and says why" {
  var simulation = after([:off([ann, bo, dee]), :post(cy, "alone"), :off([cy])])
  expect simulation.play(:on([cy])) == """
      cy is back with 1 post. Its record lists cy.
      cy reopens the board with 1 post.
        Only cy could have failed last.
        The records show that ann, bo and dee went down earlier.
      cy records who is running: cy.

    """
}

test "a wait is explained again when another host returns and doesn't end it" {
  var simulation = after([:off([ann, bo]), :off([cy, dee]), :on([cy])])
  expect simulation.play(:on([ann]))
    .ends_with("  ann and cy wait for dee (off), which might hold newer posts.\n")
  expect simulation.play(:read(cy)) == "  Refused: cy isn't available yet.\n"
  expect simulation.play(:post(bo, "hello")) == "  Refused: bo is off.\n"
}

test "a held link delays posts without piling up reports" {
  link = Link { from: bo, to: ann }
  var simulation = after([:off([cy, dee]), :hold(link)])
  expect simulation.play(:post(ann, "first"))
    == "  ann waits for bo (on, but delayed) to store a post, or to be reported down.\n"
  expect simulation.play(:post(ann, "second")) == ""
  expect simulation.cluster.in_flight.size == 1
  expect simulation.play(:release(link)) == """
      ann acknowledges "first", stored at ann and bo.
      ann acknowledges "second", stored at ann and bo.

    """
}
