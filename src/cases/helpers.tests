// The tests in this folder run the whole command, and share these files and helpers.
import server/scenarios { CommandResult, run_command }
import ../main

pub const header = "weight,income,adults,children\n"

pub const sample = """
  weight,income,adults,children
  60,10000,1,1
  30,50000,2,0
  10,200000,2,0
  0,5,1,0
  """

pub const current = "bracket basic 10% above 0\n"

pub const proposal = """
  bracket basic 10% above 0
  bracket top 20% above 100000
  credit child 1500 per child refundable
  """

pub const four_filers = """
  weight,income,adults,children,filing
  100,30000,1,0,single
  100,70000,2,1,joint
  100,90000,1,2,head
  100,250000,2,3,joint
  """

// A household file, in which each row is repeated that many times.
pub fn repeated(rows: [(Int, Str)]) -> Text {
  header + rows.map(((count, row)) => "{row}\n".repeat(count)).join("")
}

pub fn with_tool(scene: fn()) { main.with_files(sample, current, proposal, scene) }

pub fn outcome_of(rows: Str, before: Str, after: Str, options: Str = "") -> CommandResult {
  var outcome = CommandResult { exit_code: 0 }
  main.with_files(rows, before, after, () => {
    outcome = run_command("sample current proposal {options}")
  })

  outcome
}

// Whether the output has this line, apart from the spaces that line up its columns.
pub fn has_line(output: Str, expected: Str) -> Bool {
  output.lines().any(line => line.words().list().join(" ") == expected)
}

const reports = embed "../../test/reports/"

pub fn saved_report(name: Str) -> CommandResult {
  (_, expected) = reports.first_where(report => report.0 == name) else panic("no such report")
  CommandResult { exit_code: 0, stdout: expected.utf8_lossy() }
}

pub fn refusal(exit_code: u8, message: Str) -> CommandResult {
  CommandResult { exit_code: exit_code, stderr: "scorekeeper: {message}\n" }
}
