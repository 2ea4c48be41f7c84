// How posts are shown, and in what order.
import server/scenarios
import ../main { expect_transcript, story_of, with_tool }
import ./helpers { board_texts }
import ./rough_runs { Mishaps, RoughRun }

test "a post can't send control codes to the terminal" with scenarios {
  with_tool(() => {
    expect not story_of("hosts ann\npost ann \u{1b}[2J\nread ann", 1).contains("\u{1b}")
  })
}

test "a post keeps its spaces and its #, but not its tab or the line's CR" with scenarios {
  with_tool(() => {
    shown = "Tea\u{fffd}time  # not a comment"
    expect story_of("hosts ann\r\npost ann Tea\ttime  # not a comment\r\nread ann\r\n", 1) == """
      > post ann {shown}
        ann acknowledges "{shown}", stored at ann.
      > read ann
        1. [ann] {shown}

      """
  })
}

test "posts that cross on held links are shown in the order of their hosts" with scenarios {
  expect_transcript(
    "hosts ann bo",
    """
      > hold ann bo
      > hold bo ann
      > post bo Typed first
        bo waits for ann (on, but delayed) to store a post, or to be reported down.
      > post ann Typed second
        ann waits for bo (on, but delayed) to store a post, or to be reported down.
      > read bo
        1. [bo] Typed first
      > release ann bo
      > release bo ann
        ann acknowledges "Typed second", stored at ann and bo.
        bo acknowledges "Typed first", stored at ann and bo.
      > post ann A reply
        ann acknowledges "A reply", stored at ann and bo.
      > read bo
        1. [ann] Typed second
        2. [bo] Typed first
        3. [ann] A reply
      """,
  )
}

test "a post is shown after all that its host held when it was written" (seed: Int) {
  var run = RoughRun(seed, host_count: 4, mishaps: each(Mishaps.neither, :retirements))
  var held_when_written = Map<Text, List<Text>>()
  for step in 0..100 {
    action = run.any_action(step)
    if action is :post(id, text) {
      held_when_written[text] = board_texts(run.simulation.cluster.hosts[id])
    }

    run.play_roughly(action)

    for host in run.simulation.cluster.hosts {
      shown = board_texts(host)
      for at, text in shown {
        expect held_when_written[text].all(each => shown[..at].has(each))
      }
    }
  }
}
