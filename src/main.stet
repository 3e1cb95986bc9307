// scorekeeper [--min-sample N] [--millions] HOUSEHOLDS CURRENT PROPOSAL
//
// Reads the three files and prints the report. No other module reaches outside the program.
import cli
import io
import system
import ./marks { MinSample }
import ./mistake { Mistake }
import ./pieces
import ./plan { Plan }
import ./report { Report }
import ./rules_file
import ./score { Score }
import ./tax { Provision }

// Totals a proposed tax change over weighted sample households.
data Options {
  households: cli.File,        // a CSV file of weight, income, adults, children and maybe filing
  current: cli.File,           // the brackets, allowances and credits of current law
  proposal: cli.File,          // those of the proposal, including any that it leaves alone
  min_sample: MinSample = 30,  // flag results that rest on fewer than N sample households
  millions: Bool,              // show the totals in millions of dollars, to one decimal place
}

Options is cli.Cli {
  households as "HOUSEHOLDS", current as "CURRENT", proposal as "PROPOSAL"
}

// Each case holds the message for the user.
type Failure = bad_input(Text) | read_failed(Text) | write_failed(Text)

// Calls `read`, and once more if the file changed meanwhile. What it found in a changing file is
// never used, not even a mistake, since that may be in a line that's only half written.
fn read_steadily<T: Owned>(path: Path, read: fn() -> T fails Failure) -> T {
  for _ in 0..2 {
    before = stat_of(path)
    found = read() catch failure {
      if has_changed(path, before) { continue }
      fail failure
    }

    if not has_changed(path, before) { return found }
  }

  fail Failure.read_failed("{path.display()}: the file is still changing")
}

fn stat_of(path: Path) -> io.Stat? {
  io.stat(path) catch e { fail Failure.read_failed(e.unquoted()) }
}

// A pipe's time moves as it's filled, and it can't be read again.
fn has_changed(path: Path, before: io.Stat?) -> Bool {
  if before is some(stat) and stat.kind != :file { return false }
  stat_of(path) != before
}

// Unlike `io.read`, this never starts again by itself.
fn read_bytes(path: Path) -> List<u8> {
  var bytes = List<u8>()
  io.open(path).read_with(chunk => bytes.extend(chunk))
  bytes
}

fn read_text(file: cli.File) -> Text {
  bytes = read_bytes(file.path()) catch e { fail Failure.read_failed(e.unquoted()) }
  if bytes.utf8() is none {
    mistake = Mistake { line: first_invalid_line(bytes), message: "it isn't UTF-8 text" }
    fail Failure.read_failed(mistake_in(file, mistake))
  }

  bytes.into_text() else panic("the bytes are UTF-8")
}

fn first_invalid_line(bytes: [u8]) -> Int {
  var number = 1
  for line in bytes.split('\n') {
    if line.utf8() is none { return number }
    number += 1
  }

  panic("some line isn't UTF-8")
}

fn mistake_in(file: cli.File, mistake: Mistake) -> Text {
  "{file.text()}: line {mistake.line}: {mistake.message}"
}

fn read_rules(file: cli.File) -> List<Provision> {
  // No rules ever come from a file that says nothing.
  claim if succeeds {
    read_text(file) returned _ and every read_text(_) returned text { not text.is_blank() }
  }

  text = read_text(file)
  if text.is_blank() {
    advice = "Write \"# no tax\" in it if that's what you mean"
    fail Failure.bad_input("{file.text()}: the file is blank. {advice}")
  }

  rules_file.parse(text) catch e { fail Failure.bad_input(mistake_in(file, e)) }
}

// Keeps only a few pieces of the file in memory. Returns none for a pipe or an unusual file.
fn score_in_place(path: Path, plan: Plan) -> Score? {
  // A score only comes from a file that was seen not to change meanwhile.
  claim if succeeds and result is not none { io.File.fail_if_changed returned _ }

  if io.stat(path)?.kind != :file { return none }
  file = io.open(path)
  file.fail_if_changed(() => {
    pieces.score(plan, file.size(), (at, edit into) => file.read_at(at, edit into))
  })
}

fn score_file(file: cli.File, plan: Plan) -> Score {
  claim if succeeds { result.adds_up_for(plan) }

  // A change ends this reading. Any other failure is left for the whole read to report.
  in_place = score_in_place(file.path(), plan) catch e {
    if e.reason is :changed { fail Failure.read_failed(e.unquoted()) }
    none
  }

  if in_place is some(score) { return score }

  text = read_text(file)
  pieces.score_text(text, plan) catch e { fail Failure.bad_input(mistake_in(file, e)) }
}

fn run(options: Options) {
  current = read_steadily(options.current.path(), () => read_rules(options.current))
  proposal = read_steadily(options.proposal.path(), () => read_rules(options.proposal))
  plan = Plan.of(current, proposal)
  score = read_steadily(options.households.path(), () => score_file(options.households, plan))
  if score.total.sample == 0 {
    fail Failure.bad_input("{options.households.text()}: no household has a weight above zero")
  }

  text =
    Report { plan, score, min_sample: options.min_sample, in_millions: options.millions }.text()
  io.with_stdout(add => add(text)) catch e {
    fail Failure.write_failed("the report is incomplete: {e.text()}")
  }
}

fn report_error(exit_code: u8, message: Str) -> u8 {
  io.report(exit_code, "scorekeeper: {system.unquoted_line(message)}")
}

fn main() -> u8 {
  options = cli.read<Options>("scorekeeper") catch e { return cli.report(e) }
  run(options) catch failure {
    return match failure {
      :bad_input(message) => report_error(1, message)
      :read_failed(message) => report_error(2, message)
      :write_failed(message) => report_error(3, message)
    }
  }

  0
}
