// Runs the real main on a simulated machine. The tests here are of how it takes a script and the
// hosts' names. Those of what it then plays are in tests/, by subject.
import shlex
import server/scenarios { CommandResult, run_command, write_file }

const evening: [u8] = embed "../examples/evening.txt"
const readme: [u8] = embed "../README.md"

pub fn with_tool(scene: fn()) {
  scenarios.run(main, autostart: false, files: [("lone", "hosts ann\nread ann\n")], scene)
}

pub fn story_of(input: [u8], seed: Int) -> Text {
  result = run_command("run --seed {seed}", input: input.utf8_lossy())
  expect result.exit_code == 0 and result.stderr == ""
  result.stdout
}

// Plays the lines of the transcript that begin with `>`, and expects all of it on each seed.
pub fn expect_transcript(hosts_line: Str, transcript: Str, last_seed: Int = 10) {
  actions = transcript.lines().filter_map(line => line.strip_prefix("> ")).join("\n")
  with_tool(() => {
    for seed in 1..=last_seed {
      expect story_of("{hosts_line}\n{actions}", seed) == "{transcript}\n"
    }
  })
}

test "a script in a file plays an evening from its first post to the restart" with scenarios {
  with_tool(() => {
    write_file("evening.txt", evening)
    story = """
      > post ann Welcome
        ann acknowledges "Welcome", stored at ann and bo.
      > off ann
        ann goes off.
        bo records who is running: bo.
      > post bo Just me
        bo acknowledges "Just me", stored at bo.
      > off bo
        bo goes off.
        No host is available, so the board is closed.
      > on ann
        ann is back with 1 post. Its record lists ann and bo.
        ann waits for bo (off), which might hold newer posts.
      > on ann
        ann is already on.
        ann waits for bo (off), which might hold newer posts.
      > read ann
        Refused: ann isn't available yet.
      > on bo
        bo is back with 2 posts. Its record lists bo.
        bo reopens the board with 2 posts.
          Only bo could have failed last.
          The records show that ann went down earlier.
        ann copies 1 missing post from bo.
        ann is available again, with 2 posts.
        ann and bo record who is running: ann and bo.
      > read ann
        1. [ann] Welcome
        2. [bo] Just me

      """
    expect run_command("run evening.txt") == CommandResult { stdout: story }
  })
}

// The text as README.md would show it, in a block of its own.
fn as_sample(text: Str) -> Text {
  lines = text.lines().map(line => if line.is_empty() { "" } else { "    {line}" })
  "\n\n{lines.join("\n")}\n\n"
}

test "the README shows its script, and all that the script prints" with scenarios {
  with_tool(() => {
    expect readme.contains(as_sample(evening.utf8_lossy()))
    expect readme.contains(as_sample(story_of(evening, 1)))
  })
}

test "a script can come from a file, and a bad one plays nothing" with scenarios {
  with_tool(() => {
    expect run_command("run lone")
      == CommandResult { stdout: "> read ann\n  There are no posts.\n" }
    expect run_command("run x")
      == CommandResult { exit_code: 2, stderr: "lastdown: \"x\": no such file or folder\n" }
    expect run_command("run", input: "hosts ann\noff ann\non bo\n")
      == CommandResult { exit_code: 2, stderr: "lastdown: line 3: no host is named \"bo\"\n" }
  })
}

test "a script with an unknown command plays nothing, not even the lines before it" with scenarios {
  with_tool(() => {
    result =
      run_command("run", input: "hosts ann bo\npost ann Hi\n\n# A slip follows.\nreboot bo\n")
    expect result.exit_code == 2 and result.stdout == ""
    expect result.stderr.starts_with("lastdown: line 5: \"reboot\" isn't one of: ")
  })
}

test "a script that isn't UTF-8 plays nothing" with scenarios {
  with_tool(() => {
    write_file("latin", concat(["hosts ann\npost ann caf", [0xe9]]))
    expect run_command("run latin")
      == CommandResult { exit_code: 2, stderr: "lastdown: the script isn't UTF-8\n" }
  })
}

test "a random run refuses a host's name that's empty, or isn't one word" with scenarios {
  with_tool(() => {
    result = run_command("random ann {each("''", "'ann bo'", "'bo\ncy'")} --steps 1")
    expect result.exit_code == 2 and result.stdout == ""
  })
}

test "a comment after the hosts isn't taken for more hosts" with scenarios {
  with_tool(() => {
    result = run_command("run", input: "hosts ann bo # the regulars\noff ann bo\n")
    expect result.exit_code == 2 and result.stdout == ""
  })
}

const name_parts: List<Text> = ["", "bo", "é", "-", "#", " ", "\t", "\n", "\u{1b}", "\u{202e}"]

test "both commands take the same names for hosts, and show them as written" with scenarios {
  with_tool(() => {
    name = each(name_parts) + each(name_parts)
    by_option = run_command(shlex.join(["random", "--steps", "0", "--", "ann", name]))
    by_script = run_command("run", input: "hosts ann {name}\nstatus\n")
    expect (by_option.exit_code == 0) == by_script.stdout.contains("\n  {name}: available")
    if by_option.exit_code == 0 { expect by_option == by_script }
    expect not by_script.stdout.contains("\u{fffd}")
    if name is "boé" | "bo-" | "bo#" { expect by_option.exit_code == 0 }
  })
}
