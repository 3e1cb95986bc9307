// scorekeeper [--min-sample N] [--millions] HOUSEHOLDS CURRENT PROPOSAL
//
// Reads the three files and prints the report. No other module reaches outside the program.
import cli
import io
import system
import ./marks { MinSample }
import ./mistake { Mistake }
import ./pieces
import ./plan { Plan }
import ./report { Report }
import ./rules_file
import ./score { Score }
import ./tax { Provision }

// Totals a proposed tax change over weighted sample households.
data Options {
  households: cli.File,        // a CSV file of weight, income, adults, children and maybe filing
  current: cli.File,           // the brackets, allowances and credits of current law
  proposal: cli.File,          // those of the proposal, including any that it leaves alone
  min_sample: MinSample = 30,  // flag results that rest on fewer than N sample households
  millions: Bool,              // show the totals in millions of dollars, to one decimal place
}

Options is cli.Cli {
  households as "HOUSEHOLDS", current as "CURRENT", proposal as "PROPOSAL"
}

// Each case holds the message for the user.
type Failure = bad_input(Text) | read_failed(Text) | write_failed(Text)

fn read_failure(error: io.Error) -> Failure { :read_failed(error.unquoted()) }

// A file changed while it was being read. Only a Watch notices that, and `read_steadily` decides
// what follows.
type Changed {}

// An open file, and how it looked at first. That's kept both for its name and for the file itself,
// since the name may lead to another file for a while.
type Watch { path: Path, name_stat: io.Stat?, file_stat: io.Stat, file: io.File }

fn Watch.open(path: Path) -> Watch {
  name_stat = stat_of(path)
  file = io.open(path) catch e {
    if has_changed(name_stat, stat_of(path)) { fail Changed {} }
    fail read_failure(e)
  }

  file_stat = file.stat() catch e { fail read_failure(e) }
  Watch { path, name_stat, file_stat, file }
}

fn Watch.fail_if_changed(self) {
  // It only passes a file that it has just seen to be as it was, by its name and as it's held open.
  claim if succeeds and @file_stat.kind == :file {
    last io.File.stat returned now and now == @file_stat
  }

  claim if succeeds and @name_stat?.kind == :file {
    last stat_of returned now and now == @name_stat
  }

  file_stat = @file.stat() catch e { fail read_failure(e) }
  if has_changed(@file_stat, file_stat) or has_changed(@name_stat, stat_of(@path)) {
    fail Changed {}
  }
}

fn stat_of(path: Path) -> io.Stat? {
  io.stat(path) catch e { fail read_failure(e) }
}

// A pipe's time moves as it's filled, and it can't be read again.
fn has_changed(before: io.Stat?, now: io.Stat?) -> Bool {
  if before is some(stat) and stat.kind != :file { return false }
  now != before
}

// Calls `read`, and once more if the file changed meanwhile.
fn read_steadily<T: Owned>(path: Path, read: fn(Watch) -> T fails Failure | Changed) -> T {
  // A result only comes from a file that was seen not to change meanwhile.
  claim if succeeds { Watch.fail_if_changed returned _ }

  for _ in 0..2 {
    return read_once(path, read) catch Changed(_) { continue }
  }

  fail Failure.read_failed("{path.display()}: the file is still changing")
}

// What `read` found in a changing file is never used, not even a mistake, since that may be in a
// line that's only half written.
fn read_once<T: Owned>(path: Path, read: fn(Watch) -> T fails Failure | Changed) -> T {
  watch = Watch.open(path)
  found = read(watch) catch Failure(failure) {
    watch.fail_if_changed()
    fail failure
  }

  watch.fail_if_changed()
  found
}

fn read_text(name: cli.File, watch: Watch) -> Text {
  // Unlike `io.read`, this never starts again by itself.
  var bytes = List<u8>()
  watch.file.read_with(chunk => bytes.extend(chunk)) catch e { fail read_failure(e) }
  if bytes.utf8() is none {
    mistake = Mistake { line: first_invalid_line(bytes), message: "it isn't UTF-8 text" }
    fail Failure.read_failed(mistake_in(name, mistake))
  }

  bytes.into_text() else panic("the bytes are UTF-8")
}

fn first_invalid_line(bytes: [u8]) -> Int {
  var number = 1
  for line in bytes.split('\n') {
    if line.utf8() is none { return number }
    number += 1
  }

  panic("some line isn't UTF-8")
}

fn mistake_in(name: cli.File, mistake: Mistake) -> Text {
  "{name.text()}: line {mistake.line}: {mistake.message}"
}

fn read_rules(name: cli.File, watch: Watch) -> List<Provision> {
  // No rules ever come from a file that says nothing.
  claim if succeeds {
    read_text(name) returned _ and every read_text(_) returned text { not text.is_blank() }
  }

  text = read_text(name, watch)
  if text.is_blank() {
    advice = "Write \"# no tax\" in it if that's what you mean"
    fail Failure.bad_input("{name.text()}: the file is blank. {advice}")
  }

  rules_file.parse(text) catch e { fail Failure.bad_input(mistake_in(name, e)) }
}

// Keeps only a few pieces of the file in memory. Returns none for a pipe or an unusual file.
fn score_in_place(watch: Watch, plan: Plan) -> Score? {
  if watch.file_stat.kind != :file { return none }
  pieces.score(plan, watch.file.size(), (at, edit into) => watch.file.read_at(at, edit into))
}

fn score_file(name: cli.File, watch: Watch, plan: Plan) -> Score {
  claim if succeeds { result.adds_up_for(plan) }

  // A failure to read is left for the whole read to report.
  in_place = score_in_place(watch, plan) catch _ { none }
  if in_place is some(score) { return score }

  // A change can make a file look unusual, and reading it whole would then be a waste.
  watch.fail_if_changed()
  text = read_text(name, watch)
  pieces.score_text(text, plan) catch e { fail Failure.bad_input(mistake_in(name, e)) }
}

fn run(options: Options) {
  current = read_steadily(options.current.path(), watch => read_rules(options.current, watch))
  proposal = read_steadily(options.proposal.path(), watch => read_rules(options.proposal, watch))
  plan = Plan.of(current, proposal)
  score =
    read_steadily(options.households.path(), watch => score_file(options.households, watch, plan))
  if score.total.sample == 0 {
    fail Failure.bad_input("{options.households.text()}: no household has a weight above zero")
  }

  text =
    Report { plan, score, min_sample: options.min_sample, in_millions: options.millions }.text()
  io.with_stdout(add => add(text)) catch e {
    fail Failure.write_failed("the report is incomplete: {e.text()}")
  }
}

fn report_error(exit_code: u8, message: Str) -> u8 {
  io.report(exit_code, "scorekeeper: {system.unquoted_line(message)}")
}

fn main() -> u8 {
  options = cli.read<Options>("scorekeeper") catch e { return cli.report(e) }
  run(options) catch failure {
    return match failure {
      :bad_input(message) => report_error(1, message)
      :read_failed(message) => report_error(2, message)
      :write_failed(message) => report_error(3, message)
    }
  }

  0
}
