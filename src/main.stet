// The command line. Only this module reads or prints.
import cli
import io
import system
import ./driver { Driver }
import ./generator { OfficeCount, generate }
import ./scenario { Action }

// Merges backdated figures from many offices, on a simulated network.
data Options { command: Command }

type Command =
  | run(Run)            // play a scenario, from FILE or from standard input
  | generate(Generate)  // print a random scenario, with splits and crashes

data Run {
  file: cli.File?,
  seed: Int = 1,  // decides which messages are lost and what a crash loses
}

data Generate {
  offices: OfficeCount = 4,  // how many offices take part
  steps: Size = 100,         // how many revisions, faults and waits there are
  seed: Int = 1,             // decides what they are
}

Options is cli.Cli { command as "COMMAND" }
Run is cli.Cli { file as "FILE" }

fn report_error(exit_code: u8, message: Str) -> u8 {
  io.report(exit_code, "backdated: {system.unquoted_line(message)}")
}

// Prints what each action does, and returns the exit code.
fn play(take driver: Driver, actions: [Action]) -> u8 {
  for action in actions { Console.print(driver.perform(action)) }
  if driver.has_broken_rule { 1 } else { 0 }
}

fn run(options: Run) -> u8 {
  // No scenario can break a rule, so no test of `run` would notice if it dropped that exit code.
  claim result == 2 or play called
  claim every play(_, _) returned exit_code { result == exit_code }

  input = io.reader_or_stdin(options.file?.path()).read_all() catch e {
    return report_error(2, "{e}")
  }

  text = input.utf8() else return report_error(2, "the scenario isn't UTF-8")
  script = scenario.parse(text) catch mistake {
    return report_error(2, "line {mistake.line_number}: {mistake.message}")
  }

  play(Driver(script.offices, options.seed), script.actions)
}

fn main() -> u8 {
  options = cli.read<Options>("backdated") catch e { return cli.report(e) }
  match options.command {
    :run(run_options) => run(run_options)
    :generate(wanted) => {
      generate(wanted.offices, wanted.steps, wanted.seed, line => Console.print(line))
      0
    }
  }
}
