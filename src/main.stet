// scorekeeper [--min-sample N] HOUSEHOLDS CURRENT PROPOSAL
//
// Reads the three files and prints the report. No other module reaches outside the program.
import cli
import io
import system
import ./flags { MinSample }
import ./mistake { Mistake }
import ./plan { Plan }
import ./report { Report }
import ./rules_file
import ./sample_file
import ./survey

// Totals a proposed tax change over weighted sample households.
data Options {
  households: cli.File,        // a CSV file with the columns weight, income, adults and children
  current: cli.File,           // the brackets, allowances and credits of current law
  proposal: cli.File,          // those of the proposal, including any that it leaves alone
  min_sample: MinSample = 30,  // flag results that rest on fewer than N sample households
}

Options is cli.Cli {
  households as "HOUSEHOLDS", current as "CURRENT", proposal as "PROPOSAL"
}

// Each case holds the message for the user.
type Failure = bad_input(Text) | read_failed(Text) | write_failed(Text)

fn load<T: Owned>(file: cli.File, parse: fn(Str) -> T fails Mistake) -> T {
  text = io.read_text(file.path()) catch e { fail Failure.read_failed(e.unquoted()) }
  parse(text) catch e {
    fail Failure.bad_input("{file.text()}: line {e.line}: {e.message}")
  }
}

fn run(options: Options) {
  plan = Plan.of(load(options.current, rules_file.parse), load(options.proposal, rules_file.parse))
  sample_file.Sample { households, weightless_rows } = load(options.households, sample_file.parse)
  if households.is_empty() {
    fail Failure.bad_input("{options.households.text()}: no household has a weight above zero")
  }

  score = survey.score_households(households, plan)
  text = Report { plan, score, weightless_rows, min_sample: options.min_sample }.text()
  io.with_stdout(add => add(text)) catch e {
    fail Failure.write_failed("the report is incomplete: {e.text()}")
  }
}

fn report_error(exit_code: u8, message: Str) -> u8 {
  io.report(exit_code, "scorekeeper: {system.unquoted_line(message)}")
}

fn main() -> u8 {
  options = cli.read<Options>("scorekeeper") catch e { return cli.report(e) }
  run(options) catch failure {
    return match failure {
      :bad_input(message) => report_error(1, message)
      :read_failed(message) => report_error(2, message)
      :write_failed(message) => report_error(3, message)
    }
  }

  0
}
