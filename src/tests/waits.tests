// Whom a wait names, when it's told, and that it ends.
import server/scenarios
import ../host { Host }
import ../main { expect_transcript, story_of, with_tool }
import ../packet { Link }
import ../simulation { Simulation }
import ./helpers { after, ann, bo, cy, dee, host_names }
import ./rough_runs { Mishaps, Runs, for_each_run }

const latecomer: [u8] = embed "../../examples/latecomer.txt"

test "a wait moves on to a host that joined later" with scenarios {
  with_tool(() => {
    story = story_of(latecomer, each(1..=5))
    expect story.contains("  ann waits for bo (off), which")
    expect story.contains("  ann and bo wait for cy (off), which")

    // For all that ann knows, bo and cy went down together.
    expect story.contains("  bo goes off.\n  ann waits for bo (off) and cy (off), which")
    expect story.ends_with("  1. [cy] Posted by a host that ann had given up on\n")
  })
}

test "a wait is explained again when another host returns and doesn't end it" {
  var simulation = after([:off([ann, bo]), :off([cy, dee]), :on([cy])])
  expect simulation.play(:on([ann]))
    .ends_with("  ann and cy wait for dee (off), which might hold newer posts.\n")
  expect simulation.play(:read(cy)) == "  Refused: cy isn't available yet.\n"
  expect simulation.play(:post(bo, "hello")) == "  Refused: bo is off.\n"
}

test "a wait that names no available host says where the board is open" with scenarios {
  expect_transcript(
    "hosts ann bo cy",
    """
      > off cy
        cy goes off.
        ann and bo record who is running: ann and bo.
      > off ann
        ann goes off.
        bo records who is running: bo.
      > on cy
        cy is back with 0 posts. Its record lists ann, bo and cy.
        cy is available again, with 0 posts.
        bo and cy record who is running: bo and cy.
      > off bo
        bo goes off.
        cy records who is running: cy.
      > hold cy ann
      > on ann
        ann is back with 0 posts. Its record lists ann and bo.
        ann waits for bo (off), which might hold newer posts. The board is open at cy, so the wait ends when the delayed messages arrive.
      > status
        The board is open, and has acknowledged 0 posts.
        ann: returning, 0 posts, record lists ann and bo.
        bo: off, 0 posts, record lists bo and cy.
        cy: available, 0 posts, record lists cy.
        ann waits for bo (off), which might hold newer posts. The board is open at cy, so the wait ends when the delayed messages arrive.
      > on bo
        bo is back with 0 posts. Its record lists bo and cy.
        bo is available again, with 0 posts.
        bo and cy record who is running: ann, bo and cy.
        ann waits for cy (on, but delayed), which might hold newer posts.
      > release cy ann
        ann is available again, with 0 posts.
        ann records who is running: ann, bo and cy.
      """,
  )
}

test "a wait is told again as the hosts at which the board is open go off" with scenarios {
  expect_transcript(
    "hosts ann bo cy dee",
    """
      > off cy dee
        cy goes off.
        dee goes off.
        ann and bo record who is running: ann and bo.
      > off ann
        ann goes off.
        bo records who is running: bo.
      > on cy
        cy is back with 0 posts. Its record lists ann, bo, cy and dee.
        cy is available again, with 0 posts.
        bo and cy record who is running: bo and cy.
      > on dee
        dee is back with 0 posts. Its record lists ann, bo, cy and dee.
        dee is available again, with 0 posts.
        bo, cy and dee record who is running: bo, cy and dee.
      > off bo
        bo goes off.
        cy and dee record who is running: cy and dee.
      > hold cy ann
      > hold dee ann
      > on ann
        ann is back with 0 posts. Its record lists ann and bo.
        ann waits for bo (off), which might hold newer posts. The board is open at cy and dee, so the wait ends when the delayed messages arrive.
      > off dee
        dee goes off.
        cy records who is running: cy.
        ann waits for bo (off), which might hold newer posts. The board is open at cy, so the wait ends when the delayed messages arrive.
      > off cy
        cy goes off.
        No host is available, so the board is closed.
        ann waits for bo (off), which might hold newer posts.
      """,
  )
}

test "a wait counts the posts that are waiting, and names the hosts that hold up the oldest"
    with scenarios {
  expect_transcript(
    "hosts ann bo cy",
    """
      > hold bo ann
      > post ann One
        ann waits for bo (on, but delayed) to store a post, or to be reported down.
      > hold cy ann
      > post ann Two
        ann waits for bo (on, but delayed) to store the first of 2 posts, or to be reported down.
      > post ann Three
        ann waits for bo (on, but delayed) to store the first of 3 posts, or to be reported down.
      > status
        The board is open, and has acknowledged 0 posts.
        ann: available, 3 posts, record lists ann, bo and cy.
        bo: available, 3 posts, record lists ann, bo and cy.
        cy: available, 3 posts, record lists ann, bo and cy.
        ann waits for bo (on, but delayed) to store the first of 3 posts, or to be reported down.
      > release bo ann
        ann acknowledges "One", stored at ann, bo and cy.
        ann waits for cy (on, but delayed) to store the first of 2 posts, or to be reported down.
      > release cy ann
        ann acknowledges "Two", stored at ann, bo and cy.
        ann acknowledges "Three", stored at ann, bo and cy.
      """,
  )
}

test "a post is answered by its wait, even if that reads as it did for the post before" {
  var simulation = Simulation(host_names[..2], 1)
  wait = "  ann waits for bo (on, but delayed) to store a post, or to be reported down.\n"
  expect simulation.play(:post(ann, "first"), 1) == wait
  _ = simulation.play(:hold(Link { from: ann, to: bo }), 0)
  expect simulation.play(:post(ann, "second"))
    == "  ann acknowledges \"first\", stored at ann and bo.\n{wait}"
}

// Runs the check on many simulations, each after a rough run, once all its links are released.
fn after_held_links(mishaps: Mishaps, check: fn(edit Simulation)) {
  // Retiring ends many waits, so it takes more runs to meet enough of them.
  count = if mishaps.has_retirements { 2000 } else { 600 }
  for_each_run(Runs { count, mishaps }, (edit run) => {
    for step in 0..run.rng.between(1, 40) { run.play_roughly(run.any_action(step)) }
    run.release_every_link()
    _ = run.simulation.play(:status)
    expect run.simulation.cluster.in_flight.is_empty()
    check(edit run.simulation)
  })
}

fn is_up_to_date(host: Host, other: Host) -> Bool {
  host.phase is :available
    and host.unacknowledged_count() == 0
    and host.record.board() == other.record.board()
}

test "once its links are released, an open board leaves nobody waiting" {
  var open_count = 0
  after_held_links(each(Mishaps.all), (edit simulation) => {
    hosts = simulation.cluster.hosts
    available = hosts.first_where(host => host.phase is :available) else return
    open_count += 1
    for host in hosts { expect host.phase is :off or is_up_to_date(host, available) }
  })

  expect open_count > 200
}

test "once its links are released, switching on the hosts that a wait names ends it" {
  var wait_count = 0
  after_held_links(each(Mishaps.all), (edit simulation) => {
    waiting = simulation.cluster.hosts.find_where(host => host.phase is :returning) else return
    wait_count += 1
    while simulation.cluster.hosts[waiting].phase is :returning {
      named = simulation.cluster.hosts[waiting].awaited()
      expect not named.is_empty() and named.all(id => simulation.cluster.hosts[id].phase is :off)
      expect not named.any(id => simulation.cluster.hosts[id].is_retired)
      _ = simulation.play(:on(named))
    }
  })

  expect wait_count > 30
}
