// lastdown: simulates bulletin board hosts that work out who went down last.
import cli
import io
import printf
import system
import ./script { Script }
import ./simulation { Action, Simulation }

// Simulates bulletin board hosts that go down and return, and explains each restart or wait.
data Options {
  seed: Int = 1,  // decides the order in which messages arrive
  command: Command,
}

type Command =
  | run(RunOptions)  // play a script, from a file or standard input

data RunOptions { file: cli.File? }

Options is cli.Cli { command as "COMMAND" }
RunOptions is cli.Cli { file as "FILE" }

fn print_step(action: Action, names: [Text], story: Str) {
  Console.print("> {printf.replace_control_chars(script.line_for(action, names))}")
  for line in story.lines() { Console.print(line) }
}

fn run_script(file: cli.File?, seed: Int) -> u8 {
  input = io.reader_or_stdin(file?.path()).read_all() catch e { return refuse("{e}") }
  text = input.utf8() else return refuse("the script isn't UTF-8")
  Script { names, actions } = script.parse(text) catch e {
    return refuse("line {e.line_number}: {e.message}")
  }

  var simulation = Simulation(names, seed)
  for action in actions { print_step(action, names, simulation.play(action)) }
  0
}

fn refuse(message: Str) -> u8 { io.report(2, "lastdown: {system.unquoted_line(message)}") }

fn main() -> u8 {
  options = cli.read<Options>("lastdown") catch e { return cli.report(e) }
  match options.command {
    :run(run) => run_script(run.file, options.seed)
  }
}
