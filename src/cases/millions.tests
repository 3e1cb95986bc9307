// The totals that --millions rounds.
import server/scenarios { run_command }
import ../main { with_files }
import ./helpers { current, has_line, header, outcome_of, proposal, repeated, sample, saved_report }

test "the totals are in millions only with --millions" with scenarios {
  rows = """
    weight,income,adults,children
    98856.31,8200,1,1
    108654.87,19500.5,1,0
    101563.17,28000,2,2
    94167.33,37250,1,0
    99621.34,46000,2,1
    100828.87,58900,2,3
    93253.29,72000,1,0
    95245.77,95400,2,2
    97455.93,141000,2,1
    106728.15,265000.25,2,0
    """

  before = """
    bracket basic 10% above 0
    bracket top 30% above 100000
    allowance personal 9000 per adult
    credit child 2000 per child refundable
    credit energy 120 per household
    """

  after = """
    bracket basic 10% above 0
    bracket top 33% above 100000
    allowance personal 9000 per adult
    credit child 2600 per child refundable
    """

  (name, options) = each(
    ("ten_in_millions.txt", "--millions --min-sample 2"),
    ("ten_in_dollars.txt", "--min-sample 2"),
  )
  expect outcome_of(rows, before, after, options) == saved_report(name)
}

test "--millions may come first, and takes halves away from zero" with scenarios {
  credit = "credit child 250 per child refundable\n"
  with_files(header + "1000,20000,1,1\n", "# no tax\n", credit, () => {
    expect run_command("--millions sample current proposal") == saved_report("millions_halves.txt")
  })
}

test "a saving that rounds to nothing has no minus sign, but still raises money" with scenarios {
  (rows, flat) = ([(1, "1,499999.90,1,0")], "bracket flat 10% above 0\n")
  expect outcome_of(repeated(rows), "# no tax\n", flat, "--millions")
    == saved_report("millions_nothing.txt")
}

test "rounding carries into the next thousand millions" with scenarios {
  (rows, flat) = ([(1, "100000,99995,2,0")], "bracket flat 10% above 0\n")
  expect outcome_of(repeated(rows), flat, flat, "--min-sample 1 --millions")
    == saved_report("millions_carry.txt")
}

test "a huge figure stays in millions" with scenarios {
  (rows, everything) = ([(1, "1000000000,999999999999.99,1,0")], "bracket all 100% above 0\n")
  expect outcome_of(repeated(rows), "# no tax\n", everything, "--millions")
    == saved_report("millions_largest.txt")
}

test "a row makes up the difference when rounded contributions don't add up" with scenarios {
  (credit, contribution, rounding, cost) =
    each((250, "$0.3m", "-$0.1m", "$0.5m"), (40, "$0.0m", "$0.1m", "$0.1m"))
  terms = "{credit} per household refundable"
  rows = header + "1000,20000,1,1\n"
  after = current + "credit food {terms}\ncredit fuel {terms}\n"

  output = outcome_of(rows, current, after, "--millions").stdout
  expect has_line(output, "1. food credit added *{contribution} *1,000 *0 1")
  expect has_line(output, "2. fuel credit added *{contribution} *1,000 *0 1")
  expect has_line(output, "Rounding {rounding}")
  expect has_line(output, "All *{cost} *1,000 *0 1")
  expect not outcome_of(rows, current, after).stdout.contains("Rounding")
}

test "--millions takes no value" with scenarios {
  option = each("--millions 2", "--millions=2", "--millions=true")
  outcome = outcome_of(sample, current, proposal, option)
  expect outcome.exit_code == 2 and outcome.stdout == ""
}

test "the Rounding row comes between the provisions and All" with scenarios {
  rows = header + "1000,20000,1,1\n1000,60000,2,0\n"
  after = """
    bracket basic 10% above 0
    credit food 125 per household
    credit fuel 125 per household
    credit rent 125 per household
    """

  expect outcome_of(rows, current, after, "--min-sample 1 --millions")
    == saved_report("millions_rounding_row.txt")
}
