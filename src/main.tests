// These tests run the real main on a simulated machine.
import shlex
import server/scenarios { CommandResult, run_command, write_file }

const survivor: [u8] = embed "../examples/survivor.txt"
const combined: [u8] = embed "../examples/combined.txt"
const latecomer: [u8] = embed "../examples/latecomer.txt"

fn with_tool(scene: fn()) {
  scenarios.run(main, autostart: false, files: [("lone", "hosts ann\nread ann\n")], scene)
}

fn story_of(input: [u8], seed: Int) -> Text {
  result = run_command("run --seed {seed}", input: input.utf8_lossy())
  expect result.exit_code == 0 and result.stderr == ""
  result.stdout
}

test "the board stays closed until its last survivor returns" with scenarios {
  with_tool(() => {
    story = story_of(survivor, each(1..=5))
    expect story.contains("  ann waits for bo (off) and cy (off), which might hold newer posts.\n")
    expect story.contains("  ann and bo wait for cy (off), which might hold newer posts.\n")
    expect story.contains("> post ann Hello?\n  Refused: ann isn't available yet.\n")
    expect story.contains("  cy reopens the board with 3 posts.\n")
    expect story.ends_with(
      "  1. [ann] Welcome to the board\n  2. [bo] Anyone still here?\n  3. [cy] Just me\n"
    )
  })
}

test "two records together reopen the board" with scenarios {
  with_tool(() => {
    story = story_of(combined, each(1..=5))
    expect story.contains("  ann waits for bo (off) and dee (off), which")
    expect story.contains("  bo waits for ann (on, but delayed) and cy (off), which")
    expect story.contains(
      "Only ann and bo could have failed last, and their copies are now combined."
    )
  })
}

test "a wait moves on to a host that joined later" with scenarios {
  with_tool(() => {
    story = story_of(latecomer, each(1..=5))
    expect story.contains("  ann waits for bo (off), which")
    expect story.contains("  ann and bo wait for cy (off), which")

    // For all that ann knows, bo and cy went down together.
    expect story.contains("  bo goes off.\n  ann waits for bo (off) and cy (off), which")
    expect story.ends_with("  1. [cy] Posted by a host that ann had given up on\n")
  })
}

test "a script can come from a file, and a bad one plays nothing" with scenarios {
  with_tool(() => {
    expect run_command("run lone")
      == CommandResult { stdout: "> read ann\n  There are no posts.\n" }
    expect run_command("run x")
      == CommandResult { exit_code: 2, stderr: "lastdown: \"x\": no such file or folder\n" }
    expect run_command("run", input: "hosts ann\noff ann\non bo\n")
      == CommandResult { exit_code: 2, stderr: "lastdown: line 3: no host is named \"bo\"\n" }
  })
}

test "a script that isn't UTF-8 plays nothing" with scenarios {
  with_tool(() => {
    write_file("latin", concat(["hosts ann\npost ann caf", [0xe9]]))
    expect run_command("run latin")
      == CommandResult { exit_code: 2, stderr: "lastdown: the script isn't UTF-8\n" }
  })
}

test "the seed decides the order in which a script's messages arrive" with scenarios {
  with_tool(() => {
    expect story_of(survivor, 1) == story_of(survivor, 1)
    expect [2, 3, 4, 5].any(seed => story_of(survivor, seed) != story_of(survivor, 1))
  })
}

test "a post can't send control codes to the terminal" with scenarios {
  with_tool(() => {
    expect not story_of("hosts ann\npost ann \u{1b}[2J\nread ann", 1).contains("\u{1b}")
  })
}

test "a random run repeats by its seed, and ends with every host available" with scenarios {
  with_tool(() => {
    (hosts, count) = each(("", 4), ("a", 1), ("a b", 2), ("a b c d e f", 6))
    command = "random {hosts} --steps 100 --seed {each(1..=3)}"
    result = run_command(command)
    expect result.exit_code == 0 and result == run_command(command)
    expect result.stdout.contains("reopens the board")

    (_, status) = result.stdout.cut_text("> status\n")
    expect status is some(lines) and lines.count(": available, ") == count
  })
}

fn random_actions(options: Str) -> List<Text> {
  run_command("random {options}").stdout
    .lines()
    .filter(line => line.starts_with(">"))
    .map(line => line)
}

test "a random run takes as many steps as it's asked to, and its seed chooses them" with scenarios {
  with_tool(() => {
    expect random_actions("--steps 0") == ["> status"]
    expect random_actions("--steps 1").size > 1

    // A lone host's messages can't come in a different order.
    expect random_actions("a --seed 1") != random_actions("a --seed 2")
  })
}

test "a random run refuses bad options" with scenarios {
  with_tool(() => {
    result = run_command(each("random a a", "random --steps -1", "random --seed x"))
    expect result.exit_code == 2 and result.stdout == ""
  })
}

test "a random run refuses a host's name that's empty, or isn't one word" with scenarios {
  with_tool(() => {
    result = run_command("random ann {each("''", "'ann bo'", "'bo\ncy'")} --steps 1")
    expect result.exit_code == 2 and result.stdout == ""
  })
}

test "a comment after the hosts isn't taken for more hosts" with scenarios {
  with_tool(() => {
    result = run_command("run", input: "hosts ann bo # the regulars\noff ann bo\n")
    expect result.exit_code == 2 and result.stdout == ""
  })
}

const name_parts: List<Text> = ["", "bo", "é", "-", "#", " ", "\t", "\n", "\u{1b}", "\u{202e}"]

test "both commands take the same names for hosts, and show them as written" with scenarios {
  with_tool(() => {
    name = each(name_parts) + each(name_parts)
    by_option = run_command(shlex.join(["random", "--steps", "0", "--", "ann", name]))
    by_script = run_command("run", input: "hosts ann {name}\nstatus\n")
    expect (by_option.exit_code == 0) == by_script.stdout.contains("\n  {name}: available")
    if by_option.exit_code == 0 { expect by_option == by_script }
    expect not by_script.stdout.contains("\u{fffd}")
    if name is "boé" | "bo-" | "bo#" { expect by_option.exit_code == 0 }
  })
}
