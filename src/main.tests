// These tests run the real main on a simulated machine.
import shlex
import server/scenarios { CommandResult, run_command, write_file }

const survivor: [u8] = embed "../examples/survivor.txt"
const evening: [u8] = embed "../examples/evening.txt"

pub fn with_tool(scene: fn()) {
  scenarios.run(main, autostart: false, files: [("lone", "hosts ann\nread ann\n")], scene)
}

pub fn story_of(input: [u8], seed: Int) -> Text {
  result = run_command("run --seed {seed}", input: input.utf8_lossy())
  expect result.exit_code == 0 and result.stderr == ""
  result.stdout
}

// Plays the lines of the transcript that begin with `>`, and expects all of it on each seed.
pub fn expect_transcript(hosts_line: Str, transcript: Str, last_seed: Int = 10) {
  actions = transcript.lines().filter_map(line => line.strip_prefix("> ")).join("\n")
  with_tool(() => {
    for seed in 1..=last_seed {
      expect story_of("{hosts_line}\n{actions}", seed) == "{transcript}\n"
    }
  })
}

test "a script can come from a file, and a bad one plays nothing" with scenarios {
  with_tool(() => {
    expect run_command("run lone")
      == CommandResult { stdout: "> read ann\n  There are no posts.\n" }
    expect run_command("run x")
      == CommandResult { exit_code: 2, stderr: "lastdown: \"x\": no such file or folder\n" }
    expect run_command("run", input: "hosts ann\noff ann\non bo\n")
      == CommandResult { exit_code: 2, stderr: "lastdown: line 3: no host is named \"bo\"\n" }
  })
}

test "a script that isn't UTF-8 plays nothing" with scenarios {
  with_tool(() => {
    write_file("latin", concat(["hosts ann\npost ann caf", [0xe9]]))
    expect run_command("run latin")
      == CommandResult { exit_code: 2, stderr: "lastdown: the script isn't UTF-8\n" }
  })
}

test "the seed decides the order in which a script's messages arrive" with scenarios {
  with_tool(() => {
    expect story_of(survivor, 1) == story_of(survivor, 1)
    expect [2, 3, 4, 5].any(seed => story_of(survivor, seed) != story_of(survivor, 1))
  })
}

test "a random run repeats by its seed, and ends with every host available" with scenarios {
  with_tool(() => {
    (hosts, count) = each(("", 4), ("a", 1), ("a b", 2), ("a b c d e f", 6))
    command = "random {hosts} --steps 100 --seed {each(1..=3)}"
    result = run_command(command)
    expect result.exit_code == 0 and result == run_command(command)
    expect result.stdout.contains("reopens the board")

    (_, status) = result.stdout.cut_text("> status\n")
    expect status is some(lines) and lines.count(": available, ") == count
  })
}

fn random_actions(options: Str) -> List<Text> {
  run_command("random {options}").stdout
    .lines()
    .filter(line => line.starts_with(">"))
    .map(line => line)
}

test "a random run takes as many steps as it's asked to, and its seed chooses them" with scenarios {
  with_tool(() => {
    expect random_actions("--steps 0") == ["> status"]
    expect random_actions("--steps 1").size > 1

    // A lone host's messages can't come in a different order.
    expect random_actions("a --seed 1") != random_actions("a --seed 2")
  })
}

test "a random run retires as many hosts as it's asked to, and ends with the rest available"
    with scenarios {
  with_tool(() => {
    count = each(0..=3)
    for seed in 1..=10 {
      command = "random --steps 60 --retire {count} --seed {seed}"
      result = run_command(command)
      expect result.exit_code == 0 and result == run_command(command)
      expect not result.stdout.contains("Refused") and not result.stdout.contains("already")

      (_, status) = result.stdout.cut_text("> status\n")
      expect status is some(lines)
        and lines.count(": retired.") == count
        and lines.count(": available, ") == 4 - count
    }
  })
}

test "a random run refuses to retire all its hosts, or a number that isn't whole" with scenarios {
  with_tool(() => {
    result = run_command("random ann bo --retire {each("2", "3", "-1", "0.5", "x", "")}")
    expect result.exit_code == 2 and result.stdout == "" and result.stderr.contains("--retire")
  })
}

test "a random run refuses bad options" with scenarios {
  with_tool(() => {
    result = run_command(each("random a a", "random --steps -1", "random --seed x"))
    expect result.exit_code == 2 and result.stdout == ""
  })
}

test "a random run refuses a host's name that's empty, or isn't one word" with scenarios {
  with_tool(() => {
    result = run_command("random ann {each("''", "'ann bo'", "'bo\ncy'")} --steps 1")
    expect result.exit_code == 2 and result.stdout == ""
  })
}

test "a comment after the hosts isn't taken for more hosts" with scenarios {
  with_tool(() => {
    result = run_command("run", input: "hosts ann bo # the regulars\noff ann bo\n")
    expect result.exit_code == 2 and result.stdout == ""
  })
}

const name_parts: List<Text> = ["", "bo", "é", "-", "#", " ", "\t", "\n", "\u{1b}", "\u{202e}"]

test "both commands take the same names for hosts, and show them as written" with scenarios {
  with_tool(() => {
    name = each(name_parts) + each(name_parts)
    by_option = run_command(shlex.join(["random", "--steps", "0", "--", "ann", name]))
    by_script = run_command("run", input: "hosts ann {name}\nstatus\n")
    expect (by_option.exit_code == 0) == by_script.stdout.contains("\n  {name}: available")
    if by_option.exit_code == 0 { expect by_option == by_script }
    expect not by_script.stdout.contains("\u{fffd}")
    if name is "boé" | "bo-" | "bo#" { expect by_option.exit_code == 0 }
  })
}

test "a status doesn't change how a script ends" with scenarios {
  expect_transcript(
    "hosts ann bo cy",
    """
      > hold cy bo
      > off ann cy bo
        ann goes off.
        cy goes off.
        bo goes off.
        No host is available, so the board is closed.
      > status
        The board is closed, and has acknowledged 0 posts.
        ann: off, 0 posts, record lists ann, bo and cy.
        bo: off, 0 posts, record lists ann, bo and cy.
        cy: off, 0 posts, record lists ann, bo and cy.
      > on cy bo ann
        cy is back with 0 posts. Its record lists ann, bo and cy.
        bo is back with 0 posts. Its record lists ann, bo and cy.
        ann is back with 0 posts. Its record lists ann, bo and cy.
        ann reopens the board with 0 posts.
          Only ann, bo and cy could have failed last, and their copies are now combined.
        ann records who is running: ann, bo and cy.
        bo waits for cy (on, but delayed), which might hold newer posts. The board is open at ann, so the wait ends when the delayed messages arrive.
        cy waits for bo (on, but delayed), which might hold newer posts. The board is open at ann, so the wait ends when the delayed messages arrive.
      > off ann
        ann goes off.
        No host is available, so the board is closed.
        bo waits for cy (on, but delayed), which might hold newer posts.
        cy waits for bo (on, but delayed), which might hold newer posts.
      > off bo
        bo goes off.
        cy waits for bo (off), which might hold newer posts.
      > off cy
        cy goes off.
      > release cy bo
      > on cy
        cy is back with 0 posts. Its record lists ann, bo and cy.
        cy waits for ann (off) and bo (off), which might hold newer posts.
      > post cy Hi
        Refused: cy isn't available yet.
      > retire cy
        cy goes off.
        cy is retired.
      """,
    last_seed: 1,  // Which host reopens the board depends on the order of the messages.
  )
}

test "refused and needless lines don't change how a script ends" with scenarios {
  expect_transcript(
    "hosts ann bo cy",
    """
      > hold cy bo
      > off ann cy bo
        ann goes off.
        cy goes off.
        bo goes off.
        No host is available, so the board is closed.
      > drop ann bo
        Refused: the link from ann to bo isn't held.
      > hold cy bo
      > release bo ann
      > off ann
        ann is already off.
      > read bo
        Refused: bo is off.
      > post cy Early
        Refused: cy is off.
      > retire ann bo cy
        Refused: no host would be left.
      > on cy bo ann
        cy is back with 0 posts. Its record lists ann, bo and cy.
        bo is back with 0 posts. Its record lists ann, bo and cy.
        ann is back with 0 posts. Its record lists ann, bo and cy.
        ann reopens the board with 0 posts.
          Only ann, bo and cy could have failed last, and their copies are now combined.
        ann records who is running: ann, bo and cy.
        bo waits for cy (on, but delayed), which might hold newer posts. The board is open at ann, so the wait ends when the delayed messages arrive.
        cy waits for bo (on, but delayed), which might hold newer posts. The board is open at ann, so the wait ends when the delayed messages arrive.
      > off ann
        ann goes off.
        No host is available, so the board is closed.
        bo waits for cy (on, but delayed), which might hold newer posts.
        cy waits for bo (on, but delayed), which might hold newer posts.
      > off bo
        bo goes off.
        cy waits for bo (off), which might hold newer posts.
      > off cy
        cy goes off.
      > release cy bo
      > on cy
        cy is back with 0 posts. Its record lists ann, bo and cy.
        cy waits for ann (off) and bo (off), which might hold newer posts.
      > post cy Hi
        Refused: cy isn't available yet.
      > retire cy
        cy goes off.
        cy is retired.
      """,
    last_seed: 1,  // Which host reopens the board depends on the order of the messages.
  )
}

test "a script in a file plays an evening from its first post to the restart" with scenarios {
  with_tool(() => {
    write_file("evening.txt", evening)
    story = """
      > post ann Welcome
        ann acknowledges "Welcome", stored at ann and bo.
      > off ann
        ann goes off.
        bo records who is running: bo.
      > post bo Just me
        bo acknowledges "Just me", stored at bo.
      > off bo
        bo goes off.
        No host is available, so the board is closed.
      > on ann
        ann is back with 1 post. Its record lists ann and bo.
        ann waits for bo (off), which might hold newer posts.
      > on ann
        ann is already on.
        ann waits for bo (off), which might hold newer posts.
      > read ann
        Refused: ann isn't available yet.
      > on bo
        bo is back with 2 posts. Its record lists bo.
        bo reopens the board with 2 posts.
          Only bo could have failed last.
          The records show that ann went down earlier.
        ann copies 1 missing post from bo.
        ann is available again, with 2 posts.
        ann and bo record who is running: ann and bo.
      > read ann
        1. [ann] Welcome
        2. [bo] Just me

      """
    expect run_command("run evening.txt") == CommandResult { stdout: story }
  })
}

test "a random run of no steps retires nobody, and shows only the status" with scenarios {
  with_tool(() => {
    story = """
      > status
        The board is open, and has acknowledged 0 posts.
        eve: available, 0 posts, record lists eve, finn and gus.
        finn: available, 0 posts, record lists eve, finn and gus.
        gus: available, 0 posts, record lists eve, finn and gus.

      """
    expect run_command("random eve finn gus --steps 0 --retire 2")
      == CommandResult { stdout: story }
  })
}

test "a script with an unknown command plays nothing, not even the lines before it" with scenarios {
  with_tool(() => {
    result =
      run_command("run", input: "hosts ann bo\npost ann Hi\n\n# A slip follows.\nreboot bo\n")
    expect result.exit_code == 2 and result.stdout == ""
    expect result.stderr.starts_with("lastdown: line 5: \"reboot\" isn't one of: ")
  })
}
