// Dropping the messages on a held link. src/cluster.tests tries a drop between single steps.
import server/scenarios { CommandResult, run_command }
import ../main { expect_transcript, story_of, with_tool }
import ../packet { Link, Packet }
import ../record { HostId }
import ../simulation { Action, Simulation }
import ./helpers { after, ann, bo, board_texts, cy, dee, play_all }
import ./rough_runs { RoughRun, Runs, for_each_run }

test "a drop on a link that isn't held is refused" with scenarios {
  expect_transcript(
    "hosts ann bo",
    """
      > drop ann bo
        Refused: the link from ann to bo isn't held.
      > hold ann bo
      > post ann Still on its way
        ann waits for bo (on, but delayed) to store a post, or to be reported down.
      > drop bo ann
        Refused: the link from bo to ann isn't held.
      > release ann bo
        ann acknowledges "Still on its way", stored at ann and bo.
      > drop ann bo
        Refused: the link from ann to bo isn't held.
      > read bo
        1. [ann] Still on its way
      """,
  )
}

test "a drop that doesn't name two different hosts plays nothing" with scenarios {
  with_tool(() => {
    expect run_command("run", input: "hosts ann bo\nhold ann bo\ndrop ann\n")
      == CommandResult { exit_code: 2, stderr: "lastdown: line 3: expected: drop FROM TO\n" }
    expect run_command("run", input: "hosts ann bo\ndrop ann ann\n") == CommandResult {
      exit_code: 2,
      stderr: "lastdown: line 2: a link joins two different hosts\n",
    }
  })
}

test "a drop takes a retired host" with scenarios {
  expect_transcript(
    "hosts ann bo cy",
    """
      > hold ann cy
      > post ann Before cy left
        ann acknowledges "Before cy left", stored at ann, bo and cy.
      > retire cy
        cy goes off.
        cy is retired.
        ann and bo record who is running: ann and bo.
      > drop ann cy
        Messages on their way from ann to cy are dropped.
      > drop cy ann
        Refused: the link from cy to ann isn't held.
      > read bo
        1. [ann] Before cy left
      """,
  )
}

test "a drop leaves the sender's other links alone" with scenarios {
  expect_transcript(
    "hosts ann bo cy",
    """
      > hold ann bo
      > hold ann cy
      > post ann Lights flickering
        ann waits for bo (on, but delayed) and cy (on, but delayed) to store a post, or to be reported down.
      > off ann bo cy
        ann goes off, leaving 1 post unacknowledged.
        bo goes off.
        cy goes off.
        No host is available, so the board is closed.
      > drop ann bo
        Messages on their way from ann to bo are dropped.
      > on cy
        cy is back with 0 posts. Its record lists ann, bo and cy.
        cy waits for ann (off) and bo (off), which might hold newer posts.
      > release ann cy
        cy copies 1 missing post from ann.
      > off cy
        cy goes off.
      > on bo
        bo is back with 0 posts. Its record lists ann, bo and cy.
        bo waits for ann (off) and cy (off), which might hold newer posts.
      > release ann bo
      > status
        The board is closed, and has acknowledged 0 posts.
        ann: off, 1 post, record lists ann, bo and cy.
        bo: returning, 0 posts, record lists ann, bo and cy.
        cy: off, 1 post, record lists ann, bo and cy.
        bo waits for ann (off) and cy (off), which might hold newer posts.
      """,
  )
}

test "a drop works in one direction only" with scenarios {
  expect_transcript(
    "hosts ann bo",
    """
      > hold ann bo
      > hold bo ann
      > post ann From ann
        ann waits for bo (on, but delayed) to store a post, or to be reported down.
      > post bo From bo
        bo waits for ann (on, but delayed) to store a post, or to be reported down.
      > off ann bo
        ann goes off, leaving 1 post unacknowledged.
        bo goes off, leaving 1 post unacknowledged.
        No host is available, so the board is closed.
      > drop bo ann
        Messages on their way from bo to ann are dropped.
      > on ann
        ann is back with 1 post. Its record lists ann and bo.
        ann waits for bo (off), which might hold newer posts.
      > release bo ann
      > off ann
        ann goes off.
      > on bo
        bo is back with 1 post. Its record lists ann and bo.
        bo waits for ann (off), which might hold newer posts.
      > release ann bo
        bo copies 1 missing post from ann.
      > status
        The board is closed, and has acknowledged 0 posts.
        ann: off, 1 post, record lists ann and bo.
        bo: returning, 2 posts, record lists ann and bo.
        bo waits for ann (off), which might hold newer posts.
      """,
  )
}

test "a link stays held after a drop, and what's sent afterwards arrives" with scenarios {
  expect_transcript(
    "hosts ann bo",
    """
      > hold ann bo
      > drop ann bo
        Messages on their way from ann to bo are dropped.
      > drop ann bo
        Messages on their way from ann to bo are dropped.
      > post ann Sent afterwards
        ann waits for bo (on, but delayed) to store a post, or to be reported down.
      > release ann bo
        ann acknowledges "Sent afterwards", stored at ann and bo.
      > read bo
        1. [ann] Sent afterwards
      """,
  )
}

test "a drop keeps the notice of a crash or a retirement" {
  link = Link { from: ann, to: bo }
  ending = each(Action.off([ann]), :retire([ann]))
  var simulation = after([:off([cy, dee]), :hold(link), ending, :post(bo, "hi"), :drop(link)])
  expect simulation.play(:release(link)).starts_with("  bo acknowledges \"hi\", stored at bo.\n")
}

fn reports_and_notices(simulation: Simulation) -> List<Packet> {
  simulation.cluster.in_flight.filter(packet => packet.body is not :drop_notice(_))
}

test "a drop takes just the reports on its link, changes no host, and says one line" {
  var dropped_count = 0
  for_each_run(Runs { count: 300 }, (edit run) => {
    for step in 0..60 {
      action = run.any_action(step)
      before = run.simulation
      story = run.simulation.play(action)
      :drop(link) = action else continue

      kept = reports_and_notices(before).filter(
        packet => packet.link != link or packet.body is not :report(_) or not before.held.has(link)
      )
      expect reports_and_notices(run.simulation) == kept
      expect run.simulation.cluster.hosts == before.cluster.hosts
      expect run.simulation.held == before.held
      expect story.lines().size == 1 and story.contains("are dropped") == before.held.has(link)
      dropped_count += reports_and_notices(before).size - kept.size
    }
  })

  expect dropped_count > 100
}

// What's sent again after a drop.

test "a post that's dropped between hosts that stay on arrives after the release" with scenarios {
  expect_transcript(
    "hosts ann bo",
    """
      > hold ann bo
      > post ann Hi
        ann waits for bo (on, but delayed) to store a post, or to be reported down.
      > drop ann bo
        Messages on their way from ann to bo are dropped.
      > release ann bo
        ann acknowledges "Hi", stored at ann and bo.
      > read bo
        1. [ann] Hi
      """,
  )
}

test "a post that's dropped between hosts that stay on is acknowledged after the release" {
  link = each(Link { from: ann, to: bo }, Link { from: bo, to: ann })
  var simulation = after([:off([cy, dee]), :hold(link), :post(ann, "hi")])
  expect simulation.play(:drop(link)).lines().size == 1
  expect simulation.play(:release(link)) == "  ann acknowledges \"hi\", stored at ann and bo.\n"
}

test "the board reopens after the hosts' greetings are dropped in both directions" {
  links = [Link { from: ann, to: bo }, Link { from: bo, to: ann }]
  var simulation = after([:off([cy, dee]), :off([ann, bo]), :hold(links[0]), :hold(links[1])])
  play_all(edit simulation, [:on([ann, bo]), :drop(links[0]), :drop(links[1]), :release(links[0])])

  expect not simulation.cluster.is_open()
  expect simulation.play(:release(links[1])).contains(" reopens the board ")
}

test "a post that's dropped while its author is on is sent again with the author's next news"
    with scenarios {
  with_tool(() => {
    script =
      "hosts ann bo cy; hold ann bo; hold ann cy; post ann Secret; drop ann bo; drop ann cy; "
        + "off cy; off ann; release ann bo; release ann cy; read bo"
    expect story_of(script.replace("; ", "\n"), each(1..=5)).ends_with("  1. [ann] Secret\n")
  })
}

// Keeping a post on its author's disk.

test "a post that's dropped before its host goes off stays on that host's disk" {
  link = Link { from: ann, to: bo }
  var simulation = after([:off([cy, dee]), :hold(link), :post(ann, "hi"), :drop(link), :off([ann])])
  expect simulation.play(:release(link)) == "  bo records who is running: bo.\n"
  expect board_texts(simulation.cluster.hosts[bo]).is_empty()
}

test "a post that's dropped after its host went off stays on that host's disk" with scenarios {
  expect_transcript(
    "hosts ann bo",
    """
      > post ann Welcome
        ann acknowledges "Welcome", stored at ann and bo.
      > hold ann bo
      > post ann Anyone there?
        ann waits for bo (on, but delayed) to store a post, or to be reported down.
      > off ann bo
        ann goes off, leaving 1 post unacknowledged.
        bo goes off.
        No host is available, so the board is closed.
      > drop ann bo
        Messages on their way from ann to bo are dropped.
      > on bo
        bo is back with 1 post. Its record lists ann and bo.
        bo waits for ann (off), which might hold newer posts.
      > release ann bo
      > status
        The board is closed, and has acknowledged 1 post.
        ann: off, 2 posts, record lists ann and bo.
        bo: returning, 1 post, record lists ann and bo.
        bo waits for ann (off), which might hold newer posts.
      > retire ann
        ann is retired.
        bo reopens the board with 1 post.
          The records can't rule out ann, now retired, so every remaining host has answered.
        bo records who is running: bo.
      > read bo
        1. [ann] Welcome
      """,
  )
}

test "a post stays on its author's disk if its links are held first and dropped last"
    with scenarios {
  expect_transcript(
    "hosts ann bo cy",
    """
      > hold ann bo
      > hold ann cy
      > post ann Secret
        ann waits for bo (on, but delayed) and cy (on, but delayed) to store a post, or to be reported down.
      > off cy
        cy goes off.
        ann and bo record who is running: ann and bo.
        ann waits for bo (on, but delayed) to store a post, or to be reported down.
      > post ann Another
        ann waits for bo (on, but delayed) to store the first of 2 posts, or to be reported down.
      > off ann
        ann goes off, leaving 2 posts unacknowledged.
      > drop ann bo
        Messages on their way from ann to bo are dropped.
      > drop ann cy
        Messages on their way from ann to cy are dropped.
      > release ann bo
        bo records who is running: bo.
      > release ann cy
      > on cy
        cy is back with 0 posts. Its record lists ann, bo and cy.
        cy is available again, with 0 posts.
        bo and cy record who is running: bo and cy.
      > read bo
        There are no posts.
      > read cy
        There are no posts.
      """,
  )
}

// README.md's way to keep a post on its author's disk.
fn advice(author: HostId, host_count: Size) -> List<Action> {
  links =
    List.filled_by(host_count, to => Link { from: author, to }).filter(link => link.to != author)
  links.map(link => Action.hold(link))
    + [Action.post(author, "secret"), :off([author])]
    + links.map(link => Action.drop(link))
}

fn holders_of(text: Str, simulation: Simulation) -> List<HostId> {
  simulation.cluster.hosts.filter(host => board_texts(host).has(text)).map(host => host.id)
}

// Follows the advice in the middle of a rough run, and then switches every host on.
fn follow_advice(edit run: RoughRun) {
  author = run.rng.below(run.host_count())
  var to_do = advice(author, run.host_count())
  for step in 0..120 {
    other = run.any_action(step)
    is_posted = not holders_of("secret", run.simulation).is_empty()
    action = match other {
      // Anything else may come between the steps. But the author doesn't return after posting, and
      // its links stay held until they're dropped.
      :on(ids) if is_posted and ids.has(author) => continue
      :release(link) if link.from == author and to_do.has(:drop(link)) => continue
      _ if not to_do.is_empty() and run.rng.chance(0.3) => to_do.remove(0)
      else => other
    }

    run.play_roughly(action)
    expect holders_of("secret", run.simulation).all(id => id == author)
  }

  run.release_every_link()
  _ = run.simulation.play(:on(List.filled_by(run.host_count(), id => id)))
}

test "the README's advice keeps a post on its author's disk until the author returns" {
  var returned_count = 0
  for runs in [Runs { count: 1000 }, Runs { count: 500, first_seed: 1000, mishaps: :drops }] {
    for_each_run(runs, (edit run) => {
      follow_advice(edit run)
      if holders_of("secret", run.simulation).size > 1 { returned_count += 1 }
    })
  }

  // The runs would show little if the post had been refused, or couldn't have spread.
  expect returned_count > 200
}
