// Retiring a host. src/host.tests tries the rule on fresh answers by itself.
import server/scenarios
import ../main { expect_transcript }
import ../packet { Link }
import ../simulation { Action }
import ./helpers { after, ann, bo, board_texts, cy, dee, play_all }

test "a retired host is refused or passed over, and the last hosts can't be retired"
    with scenarios {
  expect_transcript(
    "hosts ann bo cy",
    """
      > post cy Goodbye
        cy acknowledges "Goodbye", stored at ann, bo and cy.
      > retire cy
        cy goes off.
        cy is retired.
        ann and bo record who is running: ann and bo.
      > retire ann bo
        Refused: no host would be left.
      > off bo
        bo goes off.
        ann records who is running: ann.
      > on cy bo
        Refused: cy is retired.
        bo is back with 1 post. Its record lists ann and bo.
        bo is available again, with 1 post.
        ann and bo record who is running: ann and bo.
      > post cy Hello?
        Refused: cy is retired.
      > read cy
        Refused: cy is retired.
      > off cy
        cy is already retired.
      > retire cy
        cy is already retired.
      > read bo
        1. [cy] Goodbye
      > status
        The board is open, and has acknowledged 1 post.
        ann: available, 1 post, record lists ann and bo.
        bo: available, 1 post, record lists ann and bo.
        cy: retired.
      """,
  )
}

test "a refused retirement switches nobody off, and is followed by the waits" {
  var simulation = after([:off([ann]), :retire([cy, dee]), :off([bo]), :on([ann])])
  before = simulation.cluster.hosts
  expect simulation.play(:retire([ann, bo]))
    .starts_with("  Refused: no host would be left.\n  ann waits for bo (off), which")
  expect simulation.cluster.hosts == before
}

// What's lost, and what survives.

test "retiring the host that went down last reopens the board, and tells what was lost"
    with scenarios {
  expect_transcript(
    "hosts ann bo",
    """
      > post ann Welcome
        ann acknowledges "Welcome", stored at ann and bo.
      > off ann
        ann goes off.
        bo records who is running: bo.
      > post bo Just me
        bo acknowledges "Just me", stored at bo.
      > post bo Still just me
        bo acknowledges "Still just me", stored at bo.
      > off bo
        bo goes off.
        No host is available, so the board is closed.
      > on ann
        ann is back with 1 post. Its record lists ann and bo.
        ann waits for bo (off), which might hold newer posts.
      > retire bo
        bo is retired.
        Lost: [bo] Just me
        Lost: [bo] Still just me
        ann reopens the board with 1 post.
          The records can't rule out bo, now retired, so every remaining host has answered.
        ann records who is running: ann.
      > post ann Starting over
        ann acknowledges "Starting over", stored at ann.
      > read ann
        1. [ann] Welcome
        2. [ann] Starting over
      > status
        The board is open, and has acknowledged 4 posts (2 lost).
        ann: available, 2 posts, record lists ann.
        bo: retired.
      """,
  )
}

test "losses are told once, in the order acknowledged, whichever host is named first" {
  var simulation = after([:off([ann, dee]), :post(cy, "a"), :off([bo]), :post(cy, "b"), :on([bo])])
  play_all(edit simulation, [:post(bo, "c"), :off([bo]), :post(cy, "d")])
  expect simulation.play(:retire([cy, bo, cy])) == """
      cy goes off.
      No host is available, so the board is closed.
      cy is retired.
      bo is retired.
      cy is already retired.
      Lost: [cy] a
      Lost: [cy] b
      Lost: [bo] c
      Lost: [cy] d

    """
  expect simulation.play(:retire([dee])) == "  dee is retired.\n"
}

test "a post that was copied during an outage survives the hosts that stored it" with scenarios {
  expect_transcript(
    "hosts ann bo cy",
    """
      > off ann
        ann goes off.
        bo and cy record who is running: bo and cy.
      > post bo Meet on Friday
        bo acknowledges "Meet on Friday", stored at bo and cy.
      > off bo cy
        bo goes off.
        cy goes off.
        No host is available, so the board is closed.
      > on ann
        ann is back with 0 posts. Its record lists ann, bo and cy.
        ann waits for bo (off) and cy (off), which might hold newer posts.
      > on bo
        bo is back with 1 post. Its record lists bo and cy.
        ann copies 1 missing post from bo.
        ann and bo wait for cy (off), which might hold newer posts.
      > off bo
        bo goes off.
        ann waits for bo (off) and cy (off), which might hold newer posts.
      > retire cy bo
        cy is retired.
        bo is retired.
        ann reopens the board with 1 post.
          The records can't rule out bo and cy, now retired, so every remaining host has answered.
        ann records who is running: ann.
      > read ann
        1. [bo] Meet on Friday
      > status
        The board is open, and has acknowledged 1 post.
        ann: available, 1 post, record lists ann.
        bo: retired.
        cy: retired.
      """,
  )
}

test "a post that reaches a host after its answer is copied before the board reopens" {
  (to_ann, to_bo, late) =
    (Link { from: cy, to: ann }, Link { from: cy, to: bo }, Link { from: bo, to: ann })
  var simulation = after([:off([ann, bo]), :post(cy, "late")], host_count: 3, seed: each(1..=20))
  play_all(edit simulation, [:hold(to_ann), :hold(to_bo), :on([ann, bo])])
  play_all(edit simulation, [:hold(late), :release(to_bo)])
  expect not simulation.play(:retire([cy])).contains("Lost")
  _ = simulation.play(:release(to_ann))
  expect simulation.cluster.hosts[ann].awaited() == [bo]
  expect simulation.play(:release(late)).starts_with("  ann copies 1 missing post from bo.\n")
  expect board_texts(simulation.cluster.hosts[ann]) == ["late"] and simulation.cluster.is_open()
}

// Asking every remaining host.

test "a host that looks as if it went down earlier is asked, and has outlived the retired one"
    with scenarios {
  expect_transcript(
    "hosts ann bo cy",
    """
      > off cy
        cy goes off.
        ann and bo record who is running: ann and bo.
      > off ann
        ann goes off.
        bo records who is running: bo.
      > on cy
        cy is back with 0 posts. Its record lists ann, bo and cy.
        cy is available again, with 0 posts.
        bo and cy record who is running: bo and cy.
      > off bo
        bo goes off.
        cy records who is running: cy.
      > post cy Still here
        cy acknowledges "Still here", stored at cy.
      > off cy
        cy goes off.
        No host is available, so the board is closed.
      > on ann
        ann is back with 0 posts. Its record lists ann and bo.
        ann waits for bo (off), which might hold newer posts.
      > retire bo
        bo is retired.
        ann waits for cy (off), which might hold newer posts. The records can't rule out bo, now retired.
      > on cy
        cy is back with 1 post. Its record lists cy.
        cy reopens the board with 1 post.
          Only cy could have failed last.
          The records show that ann and bo went down earlier.
        ann copies 1 missing post from cy.
        ann is available again, with 1 post.
        ann and cy record who is running: ann and cy.
      > read ann
        1. [cy] Still here
      """,
  )
}

test "a wait for every remaining host follows them as they come, go and are retired"
    with scenarios {
  expect_transcript(
    "hosts ann bo cy dee",
    """
      > off dee
        dee goes off.
        ann, bo and cy record who is running: ann, bo and cy.
      > off ann
        ann goes off.
        bo and cy record who is running: bo and cy.
      > post bo Quiet tonight
        bo acknowledges "Quiet tonight", stored at bo and cy.
      > off bo
        bo goes off.
        cy records who is running: cy.
      > post cy Last word
        cy acknowledges "Last word", stored at cy.
      > off cy
        cy goes off.
        No host is available, so the board is closed.
      > retire cy
        cy is retired.
        Lost: [cy] Last word
      > on bo
        bo is back with 1 post. Its record lists bo and cy.
        bo waits for ann (off) and dee (off), which might hold newer posts. The records can't rule out cy, now retired.
      > on ann
        ann is back with 0 posts. Its record lists ann, bo and cy.
        ann copies 1 missing post from bo.
        ann and bo wait for dee (off), which might hold newer posts. The records can't rule out cy, now retired.
      > status
        The board is closed, and has acknowledged 2 posts (1 lost).
        ann: returning, 1 post, record lists bo and cy.
        bo: returning, 1 post, record lists bo and cy.
        cy: retired.
        dee: off, 0 posts, record lists ann, bo, cy and dee.
        ann and bo wait for dee (off), which might hold newer posts. The records can't rule out cy, now retired.
      > off bo
        bo goes off.
        ann waits for bo (off) and dee (off), which might hold newer posts. The records can't rule out cy, now retired.
      > retire bo dee
        bo is retired.
        dee is retired.
        ann reopens the board with 1 post.
          The records can't rule out bo and cy, now retired, so every remaining host has answered.
        ann records who is running: ann.
      > read ann
        1. [bo] Quiet tonight
      """,
  )
}

test "a host stops asking everyone once it hears that the retired one was outlived" with scenarios {
  expect_transcript(
    "hosts ann bo cy dee",
    """
      > off ann
        ann goes off.
        bo, cy and dee record who is running: bo, cy and dee.
      > off bo
        bo goes off.
        cy and dee record who is running: cy and dee.
      > retire dee
        dee goes off.
        dee is retired.
        cy records who is running: cy.
      > hold cy ann
      > on ann
        ann is back with 0 posts. Its record lists ann, bo, cy and dee.
        ann waits for bo (off) and cy (on, but delayed), which might hold newer posts. The records can't rule out dee, now retired.
      > release cy ann
        ann is available again, with 0 posts.
        ann and cy record who is running: ann and cy.
      """,
  )
}

test "a short visit adds nobody to wait for, even if the visitor lists a retired host" {
  var simulation = after([:off([ann]), :retire([dee]), :off([bo, cy])])
  expect simulation.play(:on([ann])).ends_with("The records can't rule out dee, now retired.\n")
  expect simulation.play(:on([bo]))
    .ends_with("  ann and bo wait for cy (off), which might hold newer posts.\n")

  _ = simulation.play(:off([ann]))
  expect simulation.play(:on([cy])).contains("  Only bo and cy could have failed last, and")
}

// Notices that come late.

test "a held link delays the notice of a retirement, and never delivers what the host had sent"
    with scenarios {
  expect_transcript(
    "hosts ann bo",
    """
      > off ann
        ann goes off.
        bo records who is running: bo.
      > post bo Only here
        bo acknowledges "Only here", stored at bo.
      > hold bo ann
      > on ann
        ann is back with 0 posts. Its record lists ann and bo.
        ann waits for bo (on, but delayed), which might hold newer posts.
      > retire bo
        bo goes off.
        No host is available, so the board is closed.
        bo is retired.
        Lost: [bo] Only here
        ann waits for bo (retired, notice delayed), which might hold newer posts.
      > release bo ann
        ann reopens the board with 0 posts.
          The records can't rule out bo, now retired, so every remaining host has answered.
        ann records who is running: ann.
      > read ann
        There are no posts.
      """,
  )
}

test "a post waits for a host that's off or retired until the notice comes" with scenarios {
  expect_transcript(
    "hosts ann bo cy",
    """
      > hold bo ann
      > post ann Hi
        ann waits for bo (on, but delayed) to store a post, or to be reported down.
      > hold cy ann
      > hold cy bo
      > off cy
        cy goes off.
        ann waits for bo (on, but delayed) to store a post, or to be reported down.
      > release bo ann
        ann acknowledges "Hi", stored at ann, bo and cy.
      > post ann Again
        ann waits for cy (off) to store a post, or to be reported down.
      > retire cy
        cy is retired.
        ann waits for cy (retired, notice delayed) to store a post, or to be reported down.
      > release cy ann
        ann acknowledges "Again", stored at ann and bo.
        ann and bo record who is running: ann and bo.
      """,
  )
}

test "a post waits for a retired host until its notice comes, or another host brings the news" {
  link = Link { from: cy, to: ann }
  var simulation = after([:off([bo, dee]), :hold(link), :retire([cy])])
  expect simulation.play(:post(ann, "hi"))
    == "  ann waits for cy (retired, notice delayed) to store a post, or to be reported down.\n"
  expect simulation.play(each(Action.release(link), :on([bo])))
    .contains("  ann acknowledges \"hi\"")
}

test "an acknowledgment doesn't count a retired host whose notice is held" with scenarios {
  expect_transcript(
    "hosts ann bo cy",
    """
      > hold bo ann
      > post ann Hi
        ann waits for bo (on, but delayed) to store a post, or to be reported down.
      > hold cy ann
      > hold cy bo
      > retire cy
        cy goes off.
        cy is retired.
        ann waits for bo (on, but delayed) to store a post, or to be reported down.
      > release bo ann
        ann acknowledges "Hi", stored at ann and bo.
      """,
  )
}

test "an acknowledgment counts a host that's off, but not one that's retired" {
  late = Link { from: bo, to: ann }
  var simulation = after([:hold(late), :post(ann, "hi")])
  for from in [cy, dee] {
    for to in [ann, bo] { _ = simulation.play(:hold(Link { from, to })) }
  }

  play_all(edit simulation, [:off([cy]), :retire([dee])])
  expect simulation.play(:release(late)) == "  ann acknowledges \"hi\", stored at ann, bo and cy.\n"
}
