// The random command. src/chance.tests tries the actions that it makes up.
import server/scenarios { CommandResult, run_command }
import ../main { with_tool }

test "a random run repeats by its seed, and ends with every host available" with scenarios {
  with_tool(() => {
    (hosts, count) = each(("", 4), ("a", 1), ("a b", 2), ("a b c d e f", 6))
    command = "random {hosts} --steps 100 --seed {each(1..=3)}"
    result = run_command(command)
    expect result.exit_code == 0 and result == run_command(command)
    expect result.stdout.contains("reopens the board")

    (_, status) = result.stdout.cut_text("> status\n")
    expect status is some(lines) and lines.count(": available, ") == count
  })
}

fn random_actions(options: Str) -> List<Text> {
  run_command("random {options}").stdout
    .lines()
    .filter(line => line.starts_with(">"))
    .map(line => line)
}

test "a random run takes as many steps as it's asked to, and its seed chooses them" with scenarios {
  with_tool(() => {
    expect random_actions("--steps 0") == ["> status"]
    expect random_actions("--steps 1").size > 1

    // A lone host's messages can't come in a different order.
    expect random_actions("a --seed 1") != random_actions("a --seed 2")
  })
}

test "a random run of no steps retires nobody, and shows only the status" with scenarios {
  with_tool(() => {
    story = """
      > status
        The board is open, and has acknowledged 0 posts.
        eve: available, 0 posts, record lists eve, finn and gus.
        finn: available, 0 posts, record lists eve, finn and gus.
        gus: available, 0 posts, record lists eve, finn and gus.

      """
    expect run_command("random eve finn gus --steps 0 --retire 2")
      == CommandResult { stdout: story }
  })
}

test "a random run retires as many hosts as it's asked to, and ends with the rest available"
    with scenarios {
  with_tool(() => {
    count = each(0..=3)
    for seed in 1..=10 {
      command = "random --steps 60 --retire {count} --seed {seed}"
      result = run_command(command)
      expect result.exit_code == 0 and result == run_command(command)
      expect not result.stdout.contains("Refused") and not result.stdout.contains("already")

      (_, status) = result.stdout.cut_text("> status\n")
      expect status is some(lines)
        and lines.count(": retired.") == count
        and lines.count(": available, ") == 4 - count
    }
  })
}

test "a random run refuses to retire all its hosts, or a number that isn't whole" with scenarios {
  with_tool(() => {
    result = run_command("random ann bo --retire {each("2", "3", "-1", "0.5", "x", "")}")
    expect result.exit_code == 2 and result.stdout == "" and result.stderr.contains("--retire")
  })
}

test "a random run refuses bad options" with scenarios {
  with_tool(() => {
    result = run_command(each("random a a", "random --steps -1", "random --seed x"))
    expect result.exit_code == 2 and result.stdout == ""
  })
}
