// What a seed decides, and what doesn't change how it plays. test/pinned_output.sh has more pins.
import crc
import server/scenarios
import ../main { expect_transcript, story_of, with_tool }
import ../packet { Link }
import ../script
import ../simulation { Action, Simulation }
import ./helpers { ann, bo, host_names }
import ./rough_runs { Runs, for_each_run }

const survivor: [u8] = embed "../../examples/survivor.txt"

test "the seed decides the order in which a script's messages arrive" with scenarios {
  with_tool(() => {
    expect story_of(survivor, 1) == story_of(survivor, 1)
    expect [2, 3, 4, 5].any(seed => story_of(survivor, seed) != story_of(survivor, 1))
  })
}

// Whether the action leaves every host, link and message as it was.
fn changes_nothing(simulation: Simulation, action: Action) -> Bool {
  var played = simulation
  _ = played.play(action)
  played.cluster.hosts == simulation.cluster.hosts
    and played.held == simulation.held
    and played.cluster.in_flight == simulation.cluster.in_flight
}

// What happened, without the waits or the hosts that an acknowledgment counts. The narrator works
// those out from how things stand, and they have been reworded since the checksums below were
// taken. Leaving them out lets the checksums show that the hosts still do the same things in the
// same order. The reader checks the words that are left out, and test/pinned_output.sh pins them.
fn events_in(story: Str) -> Text {
  story.lines()
    .filter(line => not line.contains(" wait"))
    .map(line => "{line.cut_text(", stored at ").0}\n")
    .join("")
}

test "lines that change something play as they always have, seed for seed" {
  (cuts_short, pinned) = each((false, u32(1580875449)), (true, u32(3101562231)))
  var checksum = u32(0)
  for_each_run(Runs { count: 200 }, (edit run) => {
    for step in 0..80 {
      action = run.any_action(step)
      if changes_nothing(run.simulation, action) { continue }
      story = if cuts_short { run.play_roughly(action) } else { run.simulation.play(action) }
      checksum = crc.crc32(checksum, events_in(story))
    }
  })

  expect checksum == pinned
}

test "a status doesn't change how a script ends" with scenarios {
  expect_transcript(
    "hosts ann bo cy",
    """
      > hold cy bo
      > off ann cy bo
        ann goes off.
        cy goes off.
        bo goes off.
        No host is available, so the board is closed.
      > status
        The board is closed, and has acknowledged 0 posts.
        ann: off, 0 posts, record lists ann, bo and cy.
        bo: off, 0 posts, record lists ann, bo and cy.
        cy: off, 0 posts, record lists ann, bo and cy.
      > on cy bo ann
        cy is back with 0 posts. Its record lists ann, bo and cy.
        bo is back with 0 posts. Its record lists ann, bo and cy.
        ann is back with 0 posts. Its record lists ann, bo and cy.
        ann reopens the board with 0 posts.
          Only ann, bo and cy could have failed last, and their copies are now combined.
        ann records who is running: ann, bo and cy.
        bo waits for cy (on, but delayed), which might hold newer posts. The board is open at ann, so the wait ends when the delayed messages arrive.
        cy waits for bo (on, but delayed), which might hold newer posts. The board is open at ann, so the wait ends when the delayed messages arrive.
      > off ann
        ann goes off.
        No host is available, so the board is closed.
        bo waits for cy (on, but delayed), which might hold newer posts.
        cy waits for bo (on, but delayed), which might hold newer posts.
      > off bo
        bo goes off.
        cy waits for bo (off), which might hold newer posts.
      > off cy
        cy goes off.
      > release cy bo
      > on cy
        cy is back with 0 posts. Its record lists ann, bo and cy.
        cy waits for ann (off) and bo (off), which might hold newer posts.
      > post cy Hi
        Refused: cy isn't available yet.
      > retire cy
        cy goes off.
        cy is retired.
      """,
    last_seed: 1,  // Which host reopens the board depends on the order of the messages.
  )
}

test "refused and needless lines don't change how a script ends" with scenarios {
  expect_transcript(
    "hosts ann bo cy",
    """
      > hold cy bo
      > off ann cy bo
        ann goes off.
        cy goes off.
        bo goes off.
        No host is available, so the board is closed.
      > drop ann bo
        Refused: the link from ann to bo isn't held.
      > hold cy bo
      > release bo ann
      > off ann
        ann is already off.
      > read bo
        Refused: bo is off.
      > post cy Early
        Refused: cy is off.
      > retire ann bo cy
        Refused: no host would be left.
      > on cy bo ann
        cy is back with 0 posts. Its record lists ann, bo and cy.
        bo is back with 0 posts. Its record lists ann, bo and cy.
        ann is back with 0 posts. Its record lists ann, bo and cy.
        ann reopens the board with 0 posts.
          Only ann, bo and cy could have failed last, and their copies are now combined.
        ann records who is running: ann, bo and cy.
        bo waits for cy (on, but delayed), which might hold newer posts. The board is open at ann, so the wait ends when the delayed messages arrive.
        cy waits for bo (on, but delayed), which might hold newer posts. The board is open at ann, so the wait ends when the delayed messages arrive.
      > off ann
        ann goes off.
        No host is available, so the board is closed.
        bo waits for cy (on, but delayed), which might hold newer posts.
        cy waits for bo (on, but delayed), which might hold newer posts.
      > off bo
        bo goes off.
        cy waits for bo (off), which might hold newer posts.
      > off cy
        cy goes off.
      > release cy bo
      > on cy
        cy is back with 0 posts. Its record lists ann, bo and cy.
        cy waits for ann (off) and bo (off), which might hold newer posts.
      > post cy Hi
        Refused: cy isn't available yet.
      > retire cy
        cy goes off.
        cy is retired.
      """,
    last_seed: 1,  // Which host reopens the board depends on the order of the messages.
  )
}

test "a line that changes nothing never changes the rest of a script" {
  var kinds_left_out = Set<Text>()
  for_each_run(Runs { count: 300 }, (edit run) => {
    var pruned = copy run.simulation
    for step in 0..80 {
      // Rough runs release only links that are held.
      action = if run.rng.chance(0.05) {
        Action.release(Link { from: ann, to: bo })
      } else {
        run.any_action(step)
      }

      if changes_nothing(run.simulation, action) {
        _ = run.simulation.play(action)
        kinds_left_out.add(script.line_for(action, host_names).cut(' ').0)
      } else {
        expect run.simulation.play(action) == pruned.play(action)
      }
    }
  })

  // Each of the script's commands was left out somewhere.
  expect kinds_left_out.size == 9
}
