// The marks that the command puts on weak results.
import server/scenarios { run_command }
import ./helpers { current, has_line, header, outcome_of, repeated, saved_report, with_tool }

test "--min-sample says how few is too few" with scenarios {
  with_tool(() => {
    output = run_command("sample current proposal --min-sample 1").stdout
    expect has_line(output, "1. top bracket added !-$100,000.00 0 10 1")
    expect has_line(output, "Losers: 10 households lose !$100,000.00.")
    expect has_line(output, "8 $50,000.00 30 1 !$150,000.00 !$150,000.00 $0.00 $0.00")
    expect has_line(output, "* Rests on fewer than 1 sample household, or is as weak as if it did.")
    expect run_command("sample current proposal --min-sample 0").exit_code == 2
  })
}

test "a dollar more from everyone doesn't hide that three households pay the rest" with scenarios {
  crowd = List.filled_by(1000, at => "100,{20_000 + 50 * at},1,0\n").join("")
  rows = header + crowd + "100,20000000,1,0\n".repeat(3)
  before = current + "credit energy 120 per household"
  after = current + "bracket top 40% above 1000000\ncredit energy 119 per household"

  output = outcome_of(rows, before, after).stdout
  expect has_line(output, "1. top bracket added *-$1,710,000,000.00 0 *300 3")
  expect has_line(output, "2. energy credit changed -$100,300.00 0 100,300 1,003")
  expect has_line(output, "The proposal raises *$1,710,100,300.00.")
  expect has_line(output, "Losers: 100,300 households lose *$1,710,100,300.00.")
  expect has_line(output, "9 0 0.0% 0 $0.00 10,100 100.0% 101 $10,100.00")
  expect has_line(output, "10 0 0.0% 0 $0.00 10,000 100.0% 100 *$1,710,010,000.00")
}

const with_top_rate = "bracket basic 10% above 0\nbracket top 11% above 100000\n"

test "a bracket is marked when three of its 102 losers pay 99% of it" with scenarios {
  rows = [(1, "9000,20000,1,0"), (99, "10,101000,1,0"), (3, "10,3400000,1,0")]
  expect outcome_of(repeated(rows), current, with_top_rate)
    == saved_report("three_of_many_losers.txt")
}

test "a total is marked when three thin provisions are each a third of it" with scenarios {
  rows = [
    (3, "10,5000,1,0"),
    (45, "10,20000,1,0"),
    (3, "10,30000,1,1"),
    (46, "10,50000,1,0"),
    (3, "10,200000,1,0"),
  ]
  credits = """
    credit basic 1 per household
    credit low 1000 per adult less 100% above 5000 refundable
    credit child 1000 per child
    """

  expect outcome_of(repeated(rows), current + credits, with_top_rate)
    == saved_report("three_thin_provisions.txt")
}

test "a revenue is marked when only three households pay it" with scenarios {
  rules = "bracket basic 10% above 10000\n"
  expect outcome_of(repeated([(97, "10,9000,1,0"), (3, "10,90000,1,0")]), rules, rules)
    == saved_report("three_taxpayers.txt")
}

const with_refund = "bracket a 10% above 0\ncredit child 2000 per child refundable\n"

test "a revenue is marked when one household decides it, and the rest cancel" with scenarios {
  rows = [(200, "1,10000,1,0"), (200, "1,10000,1,1"), (1, "1,500000,1,0")]
  expect outcome_of(repeated(rows), "# no tax\n", with_refund)
    == saved_report("one_decides_revenue.txt")
}

test "a revenue isn't marked for exactly half, but is for a cent more" with scenarios {
  rows = "weight,income,adults,children,note\n1,10000,1,0,\"said \"\"no\"\", twice\"\n"
    + "1,10000,1,0,\n".repeat(20)
    + "1,10000,1,1,\"\"\n".repeat(19)

  after = with_refund.replace("2000", "2000.01")
  expect outcome_of(rows, with_refund, after) == saved_report("half_of_revenue.txt")
}

test "counts, shares and averages are marked when one weight decides them" with scenarios {
  rows = [(40, "1,30000,1,1"), (1, "1000,30000,1,0"), (40, "1,60000,1,1"), (1, "1000,60000,1,1")]
  expect outcome_of(repeated(rows), current, current + "credit child 100 per child\n")
    == saved_report("heavy_weights.txt")
}

test "an effective sample is rounded before it's compared with the minimum" with scenarios {
  rows = [
    (3, "1,20000,1,1"),
    (1, "2,20000,1,1"),
    (2, "1,50000,1,0"),
    (1, "2,50000,1,0"),
    (1, "3,50000,1,0"),
  ]
  (before, after) =
    (current + "credit old 100 per household\n", current + "credit child 1100 per child\n")
  expect outcome_of(repeated(rows), before, after, "--min-sample 4")
    == saved_report("four_households.txt")
}
