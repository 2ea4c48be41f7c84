// lastdown: simulates bulletin board hosts that work out who went down last.
import cli
import io
import printf
import random
import system
import ./chance
import ./script { Script }
import ./simulation { Action, Simulation }

// Simulates bulletin board hosts that go down and return, and explains each restart or wait.
data Options {
  seed: Int = 1,  // decides the order of messages, and what happens in a random run
  command: Command,
}

type Command =
  | run(RunOptions)        // play a script, from a file or standard input
  | random(RandomOptions)  // switch hosts off and on at random, and post to them

data RunOptions { file: cli.File? }

data RandomOptions {
  hosts: List<Text> = ["ann", "bo", "cy", "dee"],
  steps: Size = 40,  // how many actions to take
  retire: Size = 0,  // retire up to this many hosts along the way
}

Options is cli.Cli { command as "COMMAND" }
RunOptions is cli.Cli { file as "FILE" }
RandomOptions is cli.Cli { hosts as "HOST" }

fn print_step(action: Action, names: [Text], story: Str) {
  Console.print("> {printf.replace_control_chars(script.line_for(action, names))}")
  for line in story.lines() { Console.print(line) }
}

fn run_script(file: cli.File?, seed: Int) -> u8 {
  input = io.reader_or_stdin(file?.path()).read_all() catch e { return refuse("{e}") }
  text = input.utf8() else return refuse("the script isn't UTF-8")
  Script { names, actions } = script.parse(text) catch e {
    return refuse("line {e.line_number}: {e.message}")
  }

  var simulation = Simulation(names, seed)
  for action in actions { print_step(action, names, simulation.play(action)) }
  0
}

fn run_random(names: [Text], steps: Size, max_retired: Size, seed: Int) -> u8 {
  if script.objection_to(names) is some(message) { return refuse(message) }
  if max_retired >= names.size {
    return refuse("--retire has to be less than the number of hosts")
  }

  var simulation = Simulation(names, seed), rng = random.stream(seed, 1)
  retirement_steps = chance.choose_retirement_steps(edit rng, steps, max_retired)
  for step in 1..=steps {
    action = if retirement_steps.has(step) {
      chance.choose_retirement(edit rng, simulation)
    } else {
      chance.choose_action(edit rng, simulation, step)
    }

    max_deliveries = chance.choose_max_deliveries(edit rng, names.size)
    print_step(action, names, simulation.play(action, max_deliveries))
  }

  for action in chance.closing_actions(simulation) + [Action.status] {
    print_step(action, names, simulation.play(action))
  }

  0
}

fn refuse(message: Str) -> u8 { io.report(2, "lastdown: {system.unquoted_line(message)}") }

fn main() -> u8 {
  options = cli.read<Options>("lastdown") catch e { return cli.report(e) }
  match options.command {
    :run(run) => run_script(run.file, options.seed)
    :random(run) => run_random(run.hosts, run.steps, run.retire, options.seed)
  }
}
