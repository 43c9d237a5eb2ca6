// The command: it reads the two files, runs the strategy and prints the report.
import cli
import io
import system
import ./day_file
import ./outcome { Job }
import ./parser
import ./report

// Improves a day's milk runs with a strategy, and prints the best valid plan that it finds.
data Options {
  day: cli.File,              // the farms, the tankers and their routes, as JSON
  strategy: cli.File,         // the tactics
  steps: Budget = 1_000_000,  // stop after this many instructions
  tactic: Text = "main",      // the tactic to run
  seed: Int = 1,              // decides how selections are shuffled
}

Options is cli.Cli {
  day as "DAY", strategy as "STRATEGY", tactic as "--tactic NAME"
}

type Budget = Int where 0 <= it <= 1_000_000_000_000_000

data BadInput { message: Text }

const no_valid_plan_code: u8 = 1
const bad_input_code: u8 = 2
const lost_output_code: u8 = 3

fn read_text(file: cli.File) -> Text {
  io.read_text(file.path()) catch e { fail BadInput { message: "{e.unquoted()}" } }
}

fn read_day(file: cli.File) -> day_file.Input {
  text = read_text(file)
  day_file.parse(text) catch e { fail BadInput { message: "{file.text()}: {e.message}" } }
}

fn read_job(options: Options) -> Job {
  (name, text) = (options.strategy.text(), read_text(options.strategy))
  tactics = parser.parse(text) catch e {
    fail BadInput { message: "{name}:{e.line}:{e.column}: {e.message}" }
  }

  main = tactics.find_where(tactic => tactic.name == options.tactic)
    else fail BadInput { message: "{name}: no tactic is named `{options.tactic}`" }
  if not tactics[main].parameters.is_empty() {
    fail BadInput {
      message: "{name}: `{options.tactic}` has parameters, so it can't run by itself",
    }
  }

  Job { tactics, main, budget: options.steps, seed: options.seed }
}

fn main() -> u8 {
  options = cli.read<Options>("milkrun") catch e { return cli.report(e) }
  (input, job) = (read_day(options.day), read_job(options)) catch e {
    return io.report(bad_input_code, "milkrun: {system.unquoted_line(e.message)}")
  }

  found = outcome.find(input.day, input.routes, job)
  io.write_stdout(report.render(input.day, found)) catch e {
    return io.report(lost_output_code, "milkrun: the report is incomplete: {e}")
  }

  if found.schedule is none { no_valid_plan_code } else { 0 }
}
