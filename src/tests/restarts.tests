// Outages and returns: when the board closes and reopens, and the reasons that are given.
import server/scenarios
import ../main { expect_transcript, story_of, with_tool }
import ../packet { Link }
import ../simulation { Action, Simulation }
import ./helpers { after, ann, bo, cy, dee, host_names, play_all }

const survivor: [u8] = embed "../../examples/survivor.txt"
const combined: [u8] = embed "../../examples/combined.txt"

test "the board stays closed until its last survivor returns" with scenarios {
  with_tool(() => {
    story = story_of(survivor, each(1..=5))
    expect story.contains("  ann waits for bo (off) and cy (off), which might hold newer posts.\n")
    expect story.contains("  ann and bo wait for cy (off), which might hold newer posts.\n")
    expect story.contains("> post ann Hello?\n  Refused: ann isn't available yet.\n")
    expect story.contains("  cy reopens the board with 3 posts.\n")
    expect story.ends_with(
      "  1. [ann] Welcome to the board\n  2. [bo] Anyone still here?\n  3. [cy] Just me\n"
    )
  })
}

test "two records together reopen the board" with scenarios {
  with_tool(() => {
    story = story_of(combined, each(1..=5))
    expect story.contains("  ann waits for bo (off) and dee (off), which")
    expect story.contains("  bo waits for ann (on, but delayed) and cy (off), which")
    expect story.contains(
      "Only ann and bo could have failed last, and their copies are now combined."
    )
  })
}

test "the sole survivor reopens the board, and says why" {
  var simulation = after([:off([ann, bo, dee]), :post(cy, "alone"), :off([cy])])
  expect simulation.play(:on([cy])) == """
      cy is back with 1 post. Its record lists cy.
      cy reopens the board with 1 post.
        Only cy could have failed last.
        The records show that ann, bo and dee went down earlier.
      cy records who is running: cy.

    """
}

test "late confirmations reopen the board without a post that was never acknowledged" {
  late = Link { from: cy, to: bo }
  var simulation = after([:off([bo, dee]), :hold(late), :on([bo])])
  for to in [bo, cy] { _ = simulation.play(:hold(Link { from: ann, to })) }
  _ = simulation.play(:post(ann, "stored only at ann"))
  _ = simulation.play(:off([ann, cy]))
  expect simulation.play(:release(late)) == """
      bo reopens the board with 0 posts.
        Only ann, bo and cy could have failed last, and bo lacks only unacknowledged posts from ann.
        The records show that dee went down earlier.
      bo records who is running: ann and bo.

    """
  expect simulation.cluster.receipts.is_empty()
}

test "a restart names the host whose unacknowledged post it lacks" with scenarios {
  expect_transcript(
    "hosts ann bo cy",
    """
      > off bo
        bo goes off.
        ann and cy record who is running: ann and cy.
      > hold cy bo
      > on bo
        bo is back with 0 posts. Its record lists ann, bo and cy.
        ann and cy record who is running: ann, bo and cy.
        bo waits for cy (on, but delayed), which might hold newer posts.
      > hold ann bo
      > hold ann cy
      > post ann Only at ann
        ann waits for bo (on, but delayed) and cy (on, but delayed) to store a post, or to be reported down.
      > off ann cy
        ann goes off, leaving 1 post unacknowledged.
        cy goes off.
        No host is available, so the board is closed.
        bo waits for cy (off), which might hold newer posts.
      > release cy bo
        bo reopens the board with 0 posts.
          Only ann, bo and cy could have failed last, and bo lacks only unacknowledged posts from ann.
        bo records who is running: ann and bo.
      > read bo
        There are no posts.
      """,
  )
}

test "an outage is told in full, with its unacknowledged post" {
  link = Link { from: ann, to: bo }
  var simulation = Simulation(host_names[..3], 1)
  actions: List<Action> = [
    :off([cy]),
    :hold(link),
    :post(ann, "hi"),
    :status,
    :off([ann, bo, cy]),
    :status,
  ]
  expect play_all(edit simulation, actions) == """
      cy goes off.
      ann and bo record who is running: ann and bo.
      ann waits for bo (on, but delayed) to store a post, or to be reported down.
      The board is open, and has acknowledged 0 posts.
      ann: available, 1 post, record lists ann and bo.
      bo: available, 0 posts, record lists ann and bo.
      cy: off, 0 posts, record lists ann, bo and cy.
      ann waits for bo (on, but delayed) to store a post, or to be reported down.
      ann goes off, leaving 1 post unacknowledged.
      bo goes off.
      cy is already off.
      No host is available, so the board is closed.
      The board is closed, and has acknowledged 0 posts.
      ann: off, 1 post, record lists ann and bo.
      bo: off, 0 posts, record lists ann and bo.
      cy: off, 0 posts, record lists ann, bo and cy.

    """
}

test "a host that comes back to an open board doesn't reopen it, even while a link is held" {
  link = Link { from: cy, to: ann }
  var simulation = after([:off([bo, cy]), :post(ann, "hi"), :hold(link)], host_count: 3)
  expect simulation.play(:on([bo, ann])) == """
      bo is back with 0 posts. Its record lists ann, bo and cy.
      ann is already on.
      bo copies 1 missing post from ann.
      bo is available again, with 1 post.
      ann and bo record who is running: ann and bo.

    """
}
