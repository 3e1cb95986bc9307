// The mistakes in a file that stop the run, and what the command says about them.
import server/scenarios { CommandResult, run_command, write_file }
import ./helpers { current, four_filers, header, outcome_of, proposal, refusal, sample, with_tool }

test "a mistake stops the run, and names its file" with scenarios {
  with_tool(() => {
    expect run_command("sample current sample")
      == refusal(1, "sample: line 1: a rule begins with bracket, allowance or credit")
    expect run_command("current current proposal")
      == refusal(1, "current: line 1: the header has no column named weight")
    expect run_command("sample x proposal") == refusal(2, "x: no such file or folder")
    expect run_command("sample current x") == refusal(2, "x: no such file or folder")
    expect run_command("sample").exit_code == 2
  })
}

test "a sample with no weight is refused" with scenarios {
  (rows, after) = each(("0,1,1,1\n", proposal), ("0,30000,1,0\n0.0000,50000,2,1\n", current))
  expect outcome_of(header + rows, current, after)
    == refusal(1, "sample: no household has a weight above zero")
}

test "a byte that isn't UTF-8 has its line named" with scenarios {
  with_tool(() => {
    write_file("latin", concat([current, "# ", [0xa3], "5 a week\n"]))
    expect run_command("sample current latin") == refusal(2, "latin: line 2: it isn't UTF-8 text")
  })
}

test "whatever byte spoils a file, its line is named" (place: u16, byte: u8) with scenarios {
  with_tool(() => {
    (name, text) = each(("sample", sample), ("current", current), ("proposal", proposal))
    at = Int(place) % text.size
    write_file(name, concat([text.bytes[..at], [byte], text.bytes[at..]]))
    outcome = run_command("sample current proposal")
    if outcome.exit_code == 0 { return }

    // A comma that splits none of the header's names adds a column, which the first row then lacks.
    adds_column = name == "sample"
      and byte == ','
      and not text.first_bytes(at).has('\n')
      and (at == 0 or not (text[at - 1].is_letter() and text[at].is_letter()))
    line = if adds_column { 2 } else { 1 + text.first_bytes(at).count("\n") }

    // A line feed makes two lines of one, and either may be the one that's wrong.
    expect outcome.stdout == "" and [line, line + Int(byte == '\n')].any(named => {
      outcome.stderr.starts_with("scorekeeper: {name}: line {named}: ")
    })
  })
}

fn blank_refusal(name: Str) -> CommandResult {
  refusal(1, "{name}: the file is blank. Write \"# no tax\" in it if that's what you mean")
}

test "a blank proposal isn't scored as repealing every tax" with scenarios {
  expect outcome_of(header + "100,30000,1,0\n", current, " \n\n") == blank_refusal("proposal")
}

test "either rules file means no tax only if it has a comment" (picks: List<u8>) with scenarios {
  with_tool(() => {
    spaces = [
      " ",
      "\n",
      "\r\n",
      "\t",
      "\u{feff}",
      "\r",
      "\u{b}",
      "\u{c}",
      "\u{85}",
      "\u{a0}",
      "\u{2028}",
      "\u{3000}",
    ]

    blank = picks.map(pick => spaces[pick % spaces.size]).join("")
    command = each("sample rules proposal", "sample current rules")
    write_file("rules", blank)
    expect run_command(command) == blank_refusal("rules")

    write_file("rules", "\u{feff}\n # no tax\n")
    outcome = run_command(command)
    write_file("rules", "bracket nothing 0% above 0")
    expect outcome.exit_code == 0
    expect outcome.stdout.lines()[0] == run_command(command).stdout.lines()[0]
  })
}

test "two lines are refused for a household that isn't in the sample" with scenarios {
  after = """
    bracket basic 10% above 0
    credit family 500 per household for joint,survivor with 3+ children
    credit family 200 per household with 1 child
    credit family 900 per household for survivor with 20 children
    """

  expect outcome_of(four_filers, current, after) == refusal(
    1,
    "proposal: line 4: the family credit is given twice, and line 2 could cover the same household",
  )
}

test "two brackets at one threshold are refused if they share a status" with scenarios {
  before = """
    bracket basic 10% above 0
    bracket middle 20% above 50000 for single,separate
    bracket top 30% above 50000 for separate,joint
    """

  expect outcome_of(four_filers, before, current) == refusal(
    1,
    "current: line 3: another bracket begins at the same income, and line 2 could cover the same household",
  )
}

test "a bad row among good ones stops the run, and its line is named" with scenarios {
  (good, before) = ("1,2,3,4\n", each(0, 7, 60))
  bad = each("1,2,3", "1,2,3,4,5", "1,2.001,3,4", "-1,2,3,4", "0,x,3,4", "1,2,3,256")
  rows = good.repeat(before) + "{bad}\n" + good.repeat(60 - before)
  outcome = outcome_of(header + rows, current, proposal)
  expect outcome.exit_code == 1 and outcome.stdout == ""
  expect outcome.stderr.starts_with("scorekeeper: sample: line {before + 2}: ")
}

fn expect_unclosed_quote(line: Int, rows: Str) {
  expect outcome_of(rows, "# no tax\n", "bracket a 10% above 0\n")
    == refusal(1, "sample: line {line}: a quote isn't closed")
}

test "ditto marks don't make households vanish" with scenarios {
  rows = """
    weight,income,adults,children,note
    100,10000,1,0,"
    100,20000,1,0,
    100,30000,1,0,"
    """

  expect_unclosed_quote(2, rows)
}

test "a note can't run on to a second line" with scenarios {
  rows = """
    weight,income,adults,children,note\r
    100,10000,1,0,"said ""no"", twice"\r
    100,20000,1,0,"first line\r
    second line"\r

    """

  expect_unclosed_quote(3, rows)
}

test "an unclosed quote isn't blamed on the next line that has quotes" with scenarios {
  rows = """
    weight,income,adults,children,note
    100,10000,1,0,
    100,20000,2,0,"moved, 2026
    100,30000,1,0,
    100,40000,1,1,"retired, 2025"
    """

  expect_unclosed_quote(3, rows)
}

test "a status in current law alone needs the filing column" with scenarios {
  rows = """
    weight,income,adults,children
    100,30000,2,0
    """

  before = """
    bracket basic 10% above 0
    allowance couple 2000 per household for joint
    """

  expect outcome_of(rows, before, current)
    == refusal(1, "sample: line 1: the header has no column named filing")
}

test "a line for all five statuses needs the filing column, though nothing changes" with scenarios {
  after = "bracket basic 10% above 0 for single,joint,separate,head,survivor"
  expect outcome_of(sample, current, after)
    == refusal(1, "sample: line 1: the header has no column named filing")
}

test "a misspelled status stops the run" with scenarios {
  rows = """
    weight,income,adults,children,filing
    100,30000,2,0,joint
    100,40000,2,0,jiont
    100,50000,1,0,single
    """

  after = """
    bracket basic 10% above 0
    allowance couple 2000 per household for joint
    """

  expect outcome_of(rows, current, after) == refusal(
    1,
    "sample: line 3: filing is \"jiont\", but has to be single, joint, separate, head or survivor",
  )
}

test "the first of two mistakes is the one that's named" with scenarios {
  rows = """
    weight,income,adults,children,note
    1,30000,1,0,
    1,52k,2,1,
    1,40000,1,0,"moved

    """

  problem = "income is \"52k\", but has to be dollars such as 52000 or -130.50, up to a trillion"
  expect outcome_of(rows, current, current) == refusal(1, "sample: line 3: {problem}")
}

test "a credit's parts have to come in their order" with scenarios {
  after = current + "credit earned 600 per household less 10% above 9000 rising 8% above 0\n"
  outcome = outcome_of(header + "1,30000,1,0\n", current, after)
  expect outcome.exit_code == 1 and outcome.stdout == ""
  expect outcome.stderr.starts_with("scorekeeper: proposal: line 2: expected: credit NAME ")
}
