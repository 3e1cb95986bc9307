// The figures that the command gives for some households and rules.
import server/scenarios { run_command }
import ./helpers {
  current, four_filers, has_line, header, outcome_of, proposal, repeated, sample, saved_report,
  with_tool,
}

test "an example that was worked out by hand" with scenarios {
  outcome = outcome_of(sample, current, proposal)
  expect outcome.exit_code == 0 and outcome.stderr == ""
  for line in [
    "The proposal raises *$10,000.00.",
    "Winners: *60 households gain *$90,000.00.",
    "Losers: *10 households lose *$100,000.00.",
    "The sample of 3 stands for 100 households.",
    "Rows left out for a weight of zero: 1.",
    "1. top bracket added *-$100,000.00 *0 *10 1",
    "2. child credit added *$90,000.00 *60 *0 1",
    "All *-$10,000.00 *60 *10 2",
    "1 - 0 0 *$0.00 *$0.00 *$0.00 -",
    "4 $10,000.00 60 1 *$60,000.00 *-$30,000.00 *$90,000.00 *$1,500.00",
    "8 $50,000.00 30 1 *$150,000.00 *$150,000.00 *$0.00 *$0.00",
    "10 $200,000.00 10 1 *$200,000.00 *$300,000.00 *-$100,000.00 *-$10,000.00",
    "All 100 3 *$410,000.00 *$420,000.00 *-$10,000.00 *-$100.00",
    "4 *60 *100.0% 1 *$90,000.00 *0 *0.0% 0 *$0.00",
    "All *60 *60.0% 1 *$90,000.00 *10 *10.0% 1 *$100,000.00",
    "* Rests on fewer than 30 sample households, or is as weak as if it did.",
  ] {
    expect has_line(outcome.stdout, line)
  }
}

test "identical rules produce no winners or losers" with scenarios {
  with_tool(() => {
    output = run_command("sample proposal proposal --min-sample 3").stdout
    expect has_line(output, "The proposal costs $0.00.")
    expect has_line(output, "Winners: 0 households gain $0.00.")
    expect has_line(output, "Losers: 0 households lose $0.00.")
    expect has_line(output, "The two sets of rules are the same.")
  })
}

test "a sample from a statistics program is scored" with scenarios {
  rows = [(1, ".5,1e+05,1,0"), (1, "1.5E3,-.25,2,0"), (1, "25e-4,1.23456e3,1e0,0")]
  expect outcome_of(repeated(rows), "# no tax\n", current, "--min-sample 1")
    == saved_report("scientific.txt")
}

test "rows of weight zero are reported, whichever reader takes the file" with scenarios {
  // Spaces and quotes need the full CSV reader.
  row = each("0,7,1,0", "0, 7, 1, 0", "\"0\",7,1,0")
  usual = outcome_of(sample, current, proposal).stdout
  expect usual.contains("weight of zero: 1.")
  expect outcome_of(sample + "\n{row}".repeat(40), current, proposal).stdout
    == usual.replace("weight of zero: 1.", "weight of zero: 41.")
}

test "the largest figures don't overflow" with scenarios {
  rows = header + "1000000000,1000000000000,255,255\n"
  gift = "credit a 1000000000000 per child refundable"
  output = outcome_of(rows, "bracket a 100% above 0", gift).stdout
  expect has_line(output, "The proposal costs *$256,000,000,000,000,000,000,000.00.")
}

test "credits phase in, and the filing column is ignored unless a line has `for`" with scenarios {
  rows = """
    weight,income,adults,children,filing
    1,-4000,1,1,1
    1,2500,1,1,2
    1,2500.10,1,1,
    1,9000,1,2,n/a
    1,14000,1,1,1
    1,14000,2,3,2
    1,40000,1,1,1
    1,4000,2,0,2
    1,8000,1,0,1
    1,3100,1,0,1
    """

  before = """
    bracket basic 10% above 0
    credit token 50 per household refundable with 3+ children
    """

  after = """
    bracket basic 10% above 0
    credit family 2000 per child rising 15% above 2500 less 10% above 8000 refundable with 1+ child
    credit token 50 per household rising 0% above 0 refundable with 3+ children
    credit family 600 per adult rising 50% above 3000 with 0 children
    """

  expect outcome_of(rows, before, after, "--min-sample 1") == saved_report("phase_ins.txt")
}

test "splitting and reordering a provision's lines is no change" with scenarios {
  before = """
    bracket basic 10% above 0
    allowance standard 9000 per adult for joint,survivor
    credit child 1000 per child
    """

  after = """
    credit child 1000 per child with 2+ children
    bracket basic 10% above 0 for joint,single
    allowance standard 9000 per adult for survivor with 0+ children
    credit child 1000 per child with 0 children
    bracket basic 10% above 0 for survivor,head,separate
    allowance standard 9000.00 per adult for joint
    credit child 1000 per child with 1 child
    """

  expect outcome_of(four_filers, before, after, "--min-sample 1") == saved_report("split_lines.txt")
}

test "a sample from a spreadsheet is scored" with scenarios {
  rows = """
    \u{feff}ID, Children ,ADULTS,Income,weight\r
    1,0,1, 30000.50 ,"2.5"\r
    \r
    2,1,2,45000,0\r
    3,2,2,"80000",4\r
    4,0,1,9000,0.0
    """

  before = "bracket basic 10% above 0  # flat\r\n"
  after = "bracket basic 12.5% above 0\r\nallowance personal 5000 per adult\r\n"
  expect outcome_of(rows, before, after, "--min-sample 1") == saved_report("spreadsheet_export.txt")
}

test "households on both sides of the lanes' limits are scored alike" with scenarios {
  rows = """
    weight,income,adults,children
    1,21474836.47,2,0
    1,21474836.48,2,0
    429496.7295,50000,1,0
    429496.7296,50000,1,0
    100000,320000,2,15
    100000,320000,2,16
    """

  before = """
    bracket basic 10% above 0
    allowance personal 9000 per adult less 2% above 300000
    """

  after = """
    bracket basic 10% above 0
    allowance personal 10000 per adult less 5% above 300000
    credit child 1950 per child
    """

  expect outcome_of(rows, before, after, "--min-sample 2") == saved_report("lane_limits.txt")
}
