// These tests run the real main on a simulated machine.
import sim
import system { FakeDisk }
import tasks
import server/scenarios { CommandResult, run_command, start_command, write_file }

const header = "weight,income,adults,children\n"

const sample = """
  weight,income,adults,children
  60,10000,1,1
  30,50000,2,0
  10,200000,2,0
  0,5,1,0
  """

const current = "bracket basic 10% above 0\n"

const proposal = """
  bracket basic 10% above 0
  bracket top 20% above 100000
  credit child 1500 per child refundable
  """

fn with_files(rows: Str, before: Str, after: Str, scene: fn()) {
  files = [("sample", rows.bytes), ("current", before.bytes), ("proposal", after.bytes)]
  scenarios.run(main, autostart: false, files: files, scene)
}

fn with_tool(scene: fn()) { with_files(sample, current, proposal, scene) }

fn outcome_of(rows: Str, before: Str, after: Str, options: Str = "") -> CommandResult {
  var outcome = CommandResult { exit_code: 0 }
  with_files(rows, before, after, () => {
    outcome = run_command("sample current proposal {options}")
  })

  outcome
}

// A household file, in which each row is repeated that many times.
fn repeated(rows: [(Int, Str)]) -> Text {
  header + rows.map(((count, row)) => "{row}\n".repeat(count)).join("")
}

// Whether the output has this line, apart from the spaces that line up its columns.
fn has_line(output: Str, expected: Str) -> Bool {
  output.lines().any(line => line.words().list().join(" ") == expected)
}

test "an example that was worked out by hand" with scenarios {
  outcome = outcome_of(sample, current, proposal)
  expect outcome.exit_code == 0 and outcome.stderr == ""
  for line in [
    "The proposal raises *$10,000.00.",
    "Winners: *60 households gain *$90,000.00.",
    "Losers: *10 households lose *$100,000.00.",
    "The sample of 3 stands for 100 households.",
    "Rows left out for a weight of zero: 1.",
    "1. top bracket added *-$100,000.00 *0 *10 1",
    "2. child credit added *$90,000.00 *60 *0 1",
    "All *-$10,000.00 *60 *10 2",
    "1 - 0 0 *$0.00 *$0.00 *$0.00 -",
    "4 $10,000.00 60 1 *$60,000.00 *-$30,000.00 *$90,000.00 *$1,500.00",
    "8 $50,000.00 30 1 *$150,000.00 *$150,000.00 *$0.00 *$0.00",
    "10 $200,000.00 10 1 *$200,000.00 *$300,000.00 *-$100,000.00 *-$10,000.00",
    "All 100 3 *$410,000.00 *$420,000.00 *-$10,000.00 *-$100.00",
    "4 *60 *100.0% 1 *$90,000.00 *0 *0.0% 0 *$0.00",
    "All *60 *60.0% 1 *$90,000.00 *10 *10.0% 1 *$100,000.00",
    "* Rests on fewer than 30 sample households, or is as weak as if it did.",
  ] {
    expect has_line(outcome.stdout, line)
  }
}

test "--min-sample says how few is too few" with scenarios {
  with_tool(() => {
    output = run_command("sample current proposal --min-sample 1").stdout
    expect has_line(output, "1. top bracket added !-$100,000.00 0 10 1")
    expect has_line(output, "Losers: 10 households lose !$100,000.00.")
    expect has_line(output, "8 $50,000.00 30 1 !$150,000.00 !$150,000.00 $0.00 $0.00")
    expect has_line(output, "* Rests on fewer than 1 sample household, or is as weak as if it did.")
    expect run_command("sample current proposal --min-sample 0").exit_code == 2
  })
}

test "a dollar more from everyone doesn't hide that three households pay the rest" with scenarios {
  crowd = List.filled_by(1000, at => "100,{20_000 + 50 * at},1,0\n").join("")
  rows = header + crowd + "100,20000000,1,0\n".repeat(3)
  before = current + "credit energy 120 per household"
  after = current + "bracket top 40% above 1000000\ncredit energy 119 per household"

  output = outcome_of(rows, before, after).stdout
  expect has_line(output, "1. top bracket added *-$1,710,000,000.00 0 *300 3")
  expect has_line(output, "2. energy credit changed -$100,300.00 0 100,300 1,003")
  expect has_line(output, "The proposal raises *$1,710,100,300.00.")
  expect has_line(output, "Losers: 100,300 households lose *$1,710,100,300.00.")
  expect has_line(output, "9 0 0.0% 0 $0.00 10,100 100.0% 101 $10,100.00")
  expect has_line(output, "10 0 0.0% 0 $0.00 10,000 100.0% 100 *$1,710,010,000.00")
}

const reports = embed "../test/reports/"

fn saved_report(name: Str) -> CommandResult {
  (_, expected) = reports.first_where(report => report.0 == name) else panic("no such report")
  CommandResult { exit_code: 0, stdout: expected.utf8_lossy() }
}

const with_top_rate = "bracket basic 10% above 0\nbracket top 11% above 100000\n"

test "a bracket is marked when three of its 102 losers pay 99% of it" with scenarios {
  rows = [(1, "9000,20000,1,0"), (99, "10,101000,1,0"), (3, "10,3400000,1,0")]
  expect outcome_of(repeated(rows), current, with_top_rate)
    == saved_report("three_of_many_losers.txt")
}

test "a total is marked when three thin provisions are each a third of it" with scenarios {
  rows = [
    (3, "10,5000,1,0"),
    (45, "10,20000,1,0"),
    (3, "10,30000,1,1"),
    (46, "10,50000,1,0"),
    (3, "10,200000,1,0"),
  ]
  credits = """
    credit basic 1 per household
    credit low 1000 per adult less 100% above 5000 refundable
    credit child 1000 per child
    """

  expect outcome_of(repeated(rows), current + credits, with_top_rate)
    == saved_report("three_thin_provisions.txt")
}

test "a revenue is marked when only three households pay it" with scenarios {
  rules = "bracket basic 10% above 10000\n"
  expect outcome_of(repeated([(97, "10,9000,1,0"), (3, "10,90000,1,0")]), rules, rules)
    == saved_report("three_taxpayers.txt")
}

const with_refund = "bracket a 10% above 0\ncredit child 2000 per child refundable\n"

test "a revenue is marked when one household decides it, and the rest cancel" with scenarios {
  rows = [(200, "1,10000,1,0"), (200, "1,10000,1,1"), (1, "1,500000,1,0")]
  expect outcome_of(repeated(rows), "# no tax\n", with_refund)
    == saved_report("one_decides_revenue.txt")
}

test "a revenue isn't marked for exactly half, but is for a cent more" with scenarios {
  rows = "weight,income,adults,children,note\n1,10000,1,0,\"said \"\"no\"\", twice\"\n"
    + "1,10000,1,0,\n".repeat(20)
    + "1,10000,1,1,\"\"\n".repeat(19)

  after = with_refund.replace("2000", "2000.01")
  expect outcome_of(rows, with_refund, after) == saved_report("half_of_revenue.txt")
}

test "counts, shares and averages are marked when one weight decides them" with scenarios {
  rows = [(40, "1,30000,1,1"), (1, "1000,30000,1,0"), (40, "1,60000,1,1"), (1, "1000,60000,1,1")]
  expect outcome_of(repeated(rows), current, current + "credit child 100 per child\n")
    == saved_report("heavy_weights.txt")
}

test "an effective sample is rounded before it's compared with the minimum" with scenarios {
  rows = [
    (3, "1,20000,1,1"),
    (1, "2,20000,1,1"),
    (2, "1,50000,1,0"),
    (1, "2,50000,1,0"),
    (1, "3,50000,1,0"),
  ]
  (before, after) =
    (current + "credit old 100 per household\n", current + "credit child 1100 per child\n")
  expect outcome_of(repeated(rows), before, after, "--min-sample 4")
    == saved_report("four_households.txt")
}

test "a sample from a statistics program is scored" with scenarios {
  rows = [(1, ".5,1e+05,1,0"), (1, "1.5E3,-.25,2,0"), (1, "25e-4,1.23456e3,1e0,0")]
  expect outcome_of(repeated(rows), "# no tax\n", current, "--min-sample 1")
    == saved_report("scientific.txt")
}

test "identical rules produce no winners or losers" with scenarios {
  with_tool(() => {
    output = run_command("sample proposal proposal --min-sample 3").stdout
    expect has_line(output, "The proposal costs $0.00.")
    expect has_line(output, "Winners: 0 households gain $0.00.")
    expect has_line(output, "Losers: 0 households lose $0.00.")
    expect has_line(output, "The two sets of rules are the same.")
  })
}

test "a step that leaves the brackets out of order is pointed out" with scenarios {
  moved = "bracket basic 10% above 150000\nbracket top 20% above 180000"
  expect outcome_of(sample, proposal, moved).stdout
    .contains("After provision 1 the brackets are out of order")
}

const four_incomes = """
  weight,income,adults,children
  100,40000,1,0
  100,80000,2,1
  100,130000,2,0
  100,200000,2,2
  """

test "brackets with new names are pointed out when a lower rate is above a higher" with scenarios {
  before = "bracket mid 20% above 50000\nbracket top 40% above 100000\n"
  after = "bracket standard 20% above 110000\nbracket higher 40% above 150000\n"
  expect outcome_of(four_incomes, before, after) == saved_report("renamed_brackets_cross.txt")
}

test "an order that's on the way from one file's to the other's is pointed out" with scenarios {
  before = "bracket a 10% above 0\nbracket b 20% above 50000\nbracket c 40% above 100000\n"
  after = "bracket a 10% above 70000\nbracket b 20% above 10000\nbracket c 40% above 30000\n"
  expect outcome_of(four_incomes, before, after) == saved_report("brackets_rotate.txt")
}

test "equal rates, other statuses and a rate that rises first aren't out of order" with scenarios {
  rows = """
    weight,income,adults,children,filing
    100,40000,1,0,single
    100,90000,2,1,joint
    100,200000,1,0,single
    100,1500000,2,2,joint
    """

  before = """
    bracket basic 10% above 0
    bracket middle 22% above 45000
    bracket couple 40% above 80000 for joint
    """

  after = """
    bracket basic 25% above 0
    bracket middle 30% above 45000
    bracket alone 35% above 150000 for single
    bracket rich 40% above 1000000
    """

  expect outcome_of(rows, before, after) == saved_report("brackets_stay_in_order.txt")
}

fn refusal(exit_code: u8, message: Str) -> CommandResult {
  CommandResult { exit_code: exit_code, stderr: "scorekeeper: {message}\n" }
}

test "a mistake stops the run, and names its file" with scenarios {
  with_tool(() => {
    expect run_command("sample current sample")
      == refusal(1, "sample: line 1: a rule begins with bracket, allowance or credit")
    expect run_command("current current proposal")
      == refusal(1, "current: line 1: the header has no column named weight")
    expect run_command("sample x proposal") == refusal(2, "x: no such file or folder")
    expect run_command("sample").exit_code == 2
  })

  expect outcome_of(header + "0,1,1,1\n", current, proposal)
    == refusal(1, "sample: no household has a weight above zero")
}

fn blank_refusal(name: Str) -> CommandResult {
  refusal(1, "{name}: the file is blank. Write \"# no tax\" in it if that's what you mean")
}

test "a blank proposal isn't scored as repealing every tax" with scenarios {
  expect outcome_of(header + "100,30000,1,0\n", current, " \n\n") == blank_refusal("proposal")
}

test "either rules file means no tax only if it has a comment" (picks: List<u8>) with scenarios {
  with_tool(() => {
    spaces = [
      " ",
      "\n",
      "\r\n",
      "\t",
      "\u{feff}",
      "\r",
      "\u{b}",
      "\u{c}",
      "\u{85}",
      "\u{a0}",
      "\u{2028}",
      "\u{3000}",
    ]

    blank = picks.map(pick => spaces[pick % spaces.size]).join("")
    command = each("sample rules proposal", "sample current rules")
    write_file("rules", blank)
    expect run_command(command) == blank_refusal("rules")

    write_file("rules", "\u{feff}\n # no tax\n")
    outcome = run_command(command)
    write_file("rules", "bracket nothing 0% above 0")
    expect outcome.exit_code == 0
    expect outcome.stdout.lines()[0] == run_command(command).stdout.lines()[0]
  })
}

test "rows of weight zero are reported, whichever reader takes the file" with scenarios {
  // Spaces and quotes need the full CSV reader.
  row = each("0,7,1,0", "0, 7, 1, 0", "\"0\",7,1,0")
  usual = outcome_of(sample, current, proposal).stdout
  expect usual.contains("weight of zero: 1.")
  expect outcome_of(sample + "\n{row}".repeat(40), current, proposal).stdout
    == usual.replace("weight of zero: 1.", "weight of zero: 41.")
}

test "a bad row among good ones stops the run, and its line is named" with scenarios {
  (good, before) = ("1,2,3,4\n", each(0, 7, 60))
  bad = each("1,2,3", "1,2,3,4,5", "1,2.001,3,4", "-1,2,3,4", "0,x,3,4", "1,2,3,256")
  rows = good.repeat(before) + "{bad}\n" + good.repeat(60 - before)
  outcome = outcome_of(header + rows, current, proposal)
  expect outcome.exit_code == 1 and outcome.stdout == ""
  expect outcome.stderr.starts_with("scorekeeper: sample: line {before + 2}: ")
}

fn expect_unclosed_quote(line: Int, rows: Str) {
  expect outcome_of(rows, "# no tax\n", "bracket a 10% above 0\n")
    == refusal(1, "sample: line {line}: a quote isn't closed")
}

test "ditto marks don't make households vanish" with scenarios {
  rows = """
    weight,income,adults,children,note
    100,10000,1,0,"
    100,20000,1,0,
    100,30000,1,0,"
    """

  expect_unclosed_quote(2, rows)
}

test "a note can't run on to a second line" with scenarios {
  rows = """
    weight,income,adults,children,note\r
    100,10000,1,0,"said ""no"", twice"\r
    100,20000,1,0,"first line\r
    second line"\r

    """

  expect_unclosed_quote(3, rows)
}

test "an unclosed quote isn't blamed on the next line that has quotes" with scenarios {
  rows = """
    weight,income,adults,children,note
    100,10000,1,0,
    100,20000,2,0,"moved, 2026
    100,30000,1,0,
    100,40000,1,1,"retired, 2025"
    """

  expect_unclosed_quote(3, rows)
}

test "a byte that isn't UTF-8 has its line named" with scenarios {
  with_tool(() => {
    write_file("latin", concat([current, "# ", [0xa3], "5 a week\n"]))
    expect run_command("sample current latin") == refusal(2, "latin: line 2: it isn't UTF-8 text")
  })
}

test "whatever byte spoils a file, its line is named" (place: u16, byte: u8) with scenarios {
  with_tool(() => {
    (name, text) = each(("sample", sample), ("current", current), ("proposal", proposal))
    at = Int(place) % text.size
    write_file(name, concat([text.bytes[..at], [byte], text.bytes[at..]]))
    outcome = run_command("sample current proposal")
    if outcome.exit_code == 0 { return }

    // A comma that splits none of the header's names adds a column, which the first row then lacks.
    adds_column = name == "sample"
      and byte == ','
      and not text.first_bytes(at).has('\n')
      and (at == 0 or not (text[at - 1].is_letter() and text[at].is_letter()))
    line = if adds_column { 2 } else { 1 + text.first_bytes(at).count("\n") }

    // A line feed makes two lines of one, and either may be the one that's wrong.
    expect outcome.stdout == "" and [line, line + Int(byte == '\n')].any(named => {
      outcome.stderr.starts_with("scorekeeper: {name}: line {named}: ")
    })
  })
}

test "a file that's rewritten while it's read isn't scored as a mixture" with scenarios {
  with_tool(() => {
    expected = run_command("sample current proposal")

    // These are the same households, but they'd be others under the old file's header.
    rewritten = """
      income,weight,adults,children
      10000,60,1,1
      50000,30,2,0
      200000,10,2,0
      5,0,1,0
      """

    (operation, ending) = (each(1..=30), each("", "\n"))
    _ = tasks.sleep(2s)  // A change that keeps the size only shows in the file's time.
    (outcome, rewrite) = sim.pause_at_file_operation(
      operation,
      1m,
      () => run_command("sample current proposal"),
      _ => write_file("sample", rewritten + ending),
    )

    expect outcome == expected
    if operation == 30 { expect rewrite is none }  // So no operation was left out.
  })
}

// Each file that the tool reads, with a line that may be added to it. Quotes around a number need
// the full CSV reader, so that sample is read whole.
const growing_files: List<(Text, Text, Text)> = [
  ("sample", sample, "\n7,30000,1,0"),
  ("sample", sample + "\n\"1\",5,1,0", "\n7,30000,1,0"),
  ("current", current, "\n# a comment"),
  ("proposal", proposal, "\n# a comment"),
]

test "households that change at any point of a run are scored as they end up" with scenarios {
  with_tool(() => {
    // The file may be caught half written, and so invalid.
    first = each(sample, sample + "\n\"1\",5,1,0", sample + "\n1,5", "")
    second = each(
      sample.replace("60,", "70,"),
      sample + "\n7,30000,1,0",
      sample + "\n\"7\",30000,1,0",
      "weight,income,adults,children\n1,5,1,0",
      sample + "\n7,30000",
    )

    write_file("sample", first)
    operation = each(1..=30)
    _ = tasks.sleep(2s)  // A change that keeps the size only shows in the file's time.
    (outcome, rewrite) = sim.pause_at_file_operation(
      operation,
      1m,
      () => run_command("sample current proposal"),
      _ => write_file("sample", second),
    )

    expect outcome == run_command("sample current proposal")
    if operation == 30 { expect rewrite is none }  // So no operation was left out.
  })
}

test "a file that never stops changing gives no report, however it's read" with scenarios {
  with_tool(() => {
    (name, text, line) = each(growing_files)
    write_file(name, text)
    sizes = each([1, 2, 3, 4, 5, 6, 7], [7, 6, 5, 4, 3, 2, 1], [1, 1, 1, 1, 1, 1, 1])
    process = start_command("sample current proposal")
    for at in 0..200 {
      write_file(name, text + line.repeat(sizes[at % 7]))
      _ = tasks.sleep(100us)
    }

    expect process.wait_for_exit(1m) == 2 and process.stdout() == ""
    expect process.stderr() == "scorekeeper: {name}: the file is still changing\n"
  })
}

test "a file gets a second reading if it changed during the first, but no third"
    with Fs, Disk, FileInfo, FileControl = FakeDisk.new() {
  (changes, is_mistaken) = (each(0..=3), each(false, true))
  io.save("rows", "0")

  var readings = 0
  outcome = read_steadily("rows", () => {
    readings += 1
    text = io.read_text("rows") catch _ { panic("the disk works") }
    if readings > changes { return text }

    // A save puts a new file of the same size in the old one's place.
    io.save("rows", "{readings}") catch _ { panic("the disk works") }
    if is_mistaken { fail Failure.bad_input("half written") }
    text
  }) catch failure {
    "{failure}"
  }

  expect readings == min(changes + 1, 2)
  expect outcome
    == if changes < 2 { "{changes}" } else { "read_failed(\"rows: the file is still changing\")" }
}

test "a failed read or write is reported, and never changes a figure" with scenarios {
  with_tool(() => {
    expected = run_command("sample current proposal")
    outcome = simulate(only: [:error], () => run_command("sample current proposal"))
    if outcome == expected { return }
    if outcome.stderr.starts_with("scorekeeper: the report is incomplete: ") {
      expect outcome.exit_code == 3 and expected.stdout.starts_with(outcome.stdout)
      return
    }

    expect outcome.exit_code == 2 and outcome.stdout == ""
    expect ["sample", "current", "proposal"].any(name => {
      outcome.stderr.starts_with("scorekeeper: {name}: ")
    })
  })
}

test "the largest figures don't overflow" with scenarios {
  rows = header + "1000000000,1000000000000,255,255\n"
  gift = "credit a 1000000000000 per child refundable"
  output = outcome_of(rows, "bracket a 100% above 0", gift).stdout
  expect has_line(output, "The proposal costs *$256,000,000,000,000,000,000,000.00.")
}

test "a reader that goes away ends the tool with 141" with scenarios {
  with_tool(() => {
    process = start_command("sample current proposal")
    process.close_output()
    expect process.wait_for_exit(1m) == 141
  })
}

const four_filers = """
  weight,income,adults,children,filing
  100,30000,1,0,single
  100,70000,2,1,joint
  100,90000,1,2,head
  100,250000,2,3,joint
  """

test "credits phase in, and the filing column is ignored unless a line has `for`" with scenarios {
  rows = """
    weight,income,adults,children,filing
    1,-4000,1,1,1
    1,2500,1,1,2
    1,2500.10,1,1,
    1,9000,1,2,n/a
    1,14000,1,1,1
    1,14000,2,3,2
    1,40000,1,1,1
    1,4000,2,0,2
    1,8000,1,0,1
    1,3100,1,0,1
    """

  before = """
    bracket basic 10% above 0
    credit token 50 per household refundable with 3+ children
    """

  after = """
    bracket basic 10% above 0
    credit family 2000 per child rising 15% above 2500 less 10% above 8000 refundable with 1+ child
    credit token 50 per household rising 0% above 0 refundable with 3+ children
    credit family 600 per adult rising 50% above 3000 with 0 children
    """

  expect outcome_of(rows, before, after, "--min-sample 1") == saved_report("phase_ins.txt")
}

test "splitting and reordering a provision's lines is no change" with scenarios {
  before = """
    bracket basic 10% above 0
    allowance standard 9000 per adult for joint,survivor
    credit child 1000 per child
    """

  after = """
    credit child 1000 per child with 2+ children
    bracket basic 10% above 0 for joint,single
    allowance standard 9000 per adult for survivor with 0+ children
    credit child 1000 per child with 0 children
    bracket basic 10% above 0 for survivor,head,separate
    allowance standard 9000.00 per adult for joint
    credit child 1000 per child with 1 child
    """

  expect outcome_of(four_filers, before, after, "--min-sample 1") == saved_report("split_lines.txt")
}

test "brackets that are out of order for just one status are pointed out" with scenarios {
  before = """
    bracket basic 10% above 0
    bracket middle 20% above 25000 for single
    bracket middle 20% above 50000 for joint
    bracket top 30% above 50000 for single
    bracket top 30% above 100000 for joint
    credit bereaved 500 per household for survivor
    """

  after = """
    bracket basic 10% above 0
    bracket middle 20% above 25000 for single
    bracket top 30% above 50000 for single
    credit bereaved 800 per household for survivor
    bracket top 30% above 200000 for joint
    bracket middle 20% above 120000 for joint
    """

  expect outcome_of(four_filers, before, after, "--min-sample 1")
    == saved_report("joint_brackets_cross.txt")
}

test "two lines are refused for a household that isn't in the sample" with scenarios {
  after = """
    bracket basic 10% above 0
    credit family 500 per household for joint,survivor with 3+ children
    credit family 200 per household with 1 child
    credit family 900 per household for survivor with 20 children
    """

  expect outcome_of(four_filers, current, after) == refusal(
    1,
    "proposal: line 4: the family credit is given twice, and line 2 could cover the same household",
  )
}

test "two brackets at one threshold are refused if they share a status" with scenarios {
  before = """
    bracket basic 10% above 0
    bracket middle 20% above 50000 for single,separate
    bracket top 30% above 50000 for separate,joint
    """

  expect outcome_of(four_filers, before, current) == refusal(
    1,
    "current: line 3: another bracket begins at the same income, and line 2 could cover the same household",
  )
}

test "a status in current law alone needs the filing column" with scenarios {
  rows = """
    weight,income,adults,children
    100,30000,2,0
    """

  before = """
    bracket basic 10% above 0
    allowance couple 2000 per household for joint
    """

  expect outcome_of(rows, before, current)
    == refusal(1, "sample: line 1: the header has no column named filing")
}

test "a misspelled status stops the run" with scenarios {
  rows = """
    weight,income,adults,children,filing
    100,30000,2,0,joint
    100,40000,2,0,jiont
    100,50000,1,0,single
    """

  after = """
    bracket basic 10% above 0
    allowance couple 2000 per household for joint
    """

  expect outcome_of(rows, current, after) == refusal(
    1,
    "sample: line 3: filing is \"jiont\", but has to be single, joint, separate, head or survivor",
  )
}

test "a line for all five statuses needs the filing column, though nothing changes" with scenarios {
  after = "bracket basic 10% above 0 for single,joint,separate,head,survivor"
  expect outcome_of(sample, current, after)
    == refusal(1, "sample: line 1: the header has no column named filing")
}

test "the totals are in millions only with --millions" with scenarios {
  rows = """
    weight,income,adults,children
    98856.31,8200,1,1
    108654.87,19500.5,1,0
    101563.17,28000,2,2
    94167.33,37250,1,0
    99621.34,46000,2,1
    100828.87,58900,2,3
    93253.29,72000,1,0
    95245.77,95400,2,2
    97455.93,141000,2,1
    106728.15,265000.25,2,0
    """

  before = """
    bracket basic 10% above 0
    bracket top 30% above 100000
    allowance personal 9000 per adult
    credit child 2000 per child refundable
    credit energy 120 per household
    """

  after = """
    bracket basic 10% above 0
    bracket top 33% above 100000
    allowance personal 9000 per adult
    credit child 2600 per child refundable
    """

  (name, options) = each(
    ("ten_in_millions.txt", "--millions --min-sample 2"),
    ("ten_in_dollars.txt", "--min-sample 2"),
  )
  expect outcome_of(rows, before, after, options) == saved_report(name)
}

test "--millions may come first, and takes halves away from zero" with scenarios {
  credit = "credit child 250 per child refundable\n"
  with_files(header + "1000,20000,1,1\n", "# no tax\n", credit, () => {
    expect run_command("--millions sample current proposal") == saved_report("millions_halves.txt")
  })
}

test "a saving that rounds to nothing has no minus sign, but still raises money" with scenarios {
  (rows, flat) = ([(1, "1,499999.90,1,0")], "bracket flat 10% above 0\n")
  expect outcome_of(repeated(rows), "# no tax\n", flat, "--millions")
    == saved_report("millions_nothing.txt")
}

test "rounding carries into the next thousand millions" with scenarios {
  (rows, flat) = ([(1, "100000,99995,2,0")], "bracket flat 10% above 0\n")
  expect outcome_of(repeated(rows), flat, flat, "--min-sample 1 --millions")
    == saved_report("millions_carry.txt")
}

test "a huge figure stays in millions" with scenarios {
  (rows, everything) = ([(1, "1000000000,999999999999.99,1,0")], "bracket all 100% above 0\n")
  expect outcome_of(repeated(rows), "# no tax\n", everything, "--millions")
    == saved_report("millions_largest.txt")
}

test "a row makes up the difference when rounded contributions don't add up" with scenarios {
  (credit, contribution, rounding, cost) =
    each((250, "$0.3m", "-$0.1m", "$0.5m"), (40, "$0.0m", "$0.1m", "$0.1m"))
  terms = "{credit} per household refundable"
  rows = header + "1000,20000,1,1\n"
  after = current + "credit food {terms}\ncredit fuel {terms}\n"

  output = outcome_of(rows, current, after, "--millions").stdout
  expect has_line(output, "1. food credit added *{contribution} *1,000 *0 1")
  expect has_line(output, "2. fuel credit added *{contribution} *1,000 *0 1")
  expect has_line(output, "Rounding {rounding}")
  expect has_line(output, "All *{cost} *1,000 *0 1")
  expect not outcome_of(rows, current, after).stdout.contains("Rounding")
}

test "--millions takes no value" with scenarios {
  option = each("--millions 2", "--millions=2", "--millions=true")
  outcome = outcome_of(sample, current, proposal, option)
  expect outcome.exit_code == 2 and outcome.stdout == ""
}
