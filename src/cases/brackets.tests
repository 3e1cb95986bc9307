// The warning that a step leaves the brackets out of order.
import server/scenarios
import ./helpers { four_filers, outcome_of, proposal, sample, saved_report }

test "a step that leaves the brackets out of order is pointed out" with scenarios {
  moved = "bracket basic 10% above 150000\nbracket top 20% above 180000"
  expect outcome_of(sample, proposal, moved).stdout
    .contains("After provision 1 the brackets are out of order")
}

const four_incomes = """
  weight,income,adults,children
  100,40000,1,0
  100,80000,2,1
  100,130000,2,0
  100,200000,2,2
  """

test "brackets with new names are pointed out when a lower rate is above a higher" with scenarios {
  before = "bracket mid 20% above 50000\nbracket top 40% above 100000\n"
  after = "bracket standard 20% above 110000\nbracket higher 40% above 150000\n"
  expect outcome_of(four_incomes, before, after) == saved_report("renamed_brackets_cross.txt")
}

test "an order that's on the way from one file's to the other's is pointed out" with scenarios {
  before = "bracket a 10% above 0\nbracket b 20% above 50000\nbracket c 40% above 100000\n"
  after = "bracket a 10% above 70000\nbracket b 20% above 10000\nbracket c 40% above 30000\n"
  expect outcome_of(four_incomes, before, after) == saved_report("brackets_rotate.txt")
}

test "equal rates, other statuses and a rate that rises first aren't out of order" with scenarios {
  rows = """
    weight,income,adults,children,filing
    100,40000,1,0,single
    100,90000,2,1,joint
    100,200000,1,0,single
    100,1500000,2,2,joint
    """

  before = """
    bracket basic 10% above 0
    bracket middle 22% above 45000
    bracket couple 40% above 80000 for joint
    """

  after = """
    bracket basic 25% above 0
    bracket middle 30% above 45000
    bracket alone 35% above 150000 for single
    bracket rich 40% above 1000000
    """

  expect outcome_of(rows, before, after) == saved_report("brackets_stay_in_order.txt")
}

test "brackets that are out of order for just one status are pointed out" with scenarios {
  before = """
    bracket basic 10% above 0
    bracket middle 20% above 25000 for single
    bracket middle 20% above 50000 for joint
    bracket top 30% above 50000 for single
    bracket top 30% above 100000 for joint
    credit bereaved 500 per household for survivor
    """

  after = """
    bracket basic 10% above 0
    bracket middle 20% above 25000 for single
    bracket top 30% above 50000 for single
    credit bereaved 800 per household for survivor
    bracket top 30% above 200000 for joint
    bracket middle 20% above 120000 for joint
    """

  expect outcome_of(four_filers, before, after, "--min-sample 1")
    == saved_report("joint_brackets_cross.txt")
}

test "a bracket that lands on one with a higher rate isn't out of order" with scenarios {
  rows = """
    weight,income,adults,children
    1,-500,1,0
    1,-500,1,0
    2,0,1,0
    2,60000,1,0
    4,120000,1,0
    """

  before = """
    bracket low 10% above 0
    bracket mid 20% above 50000
    bracket top 40% above 100000
    """

  after = """
    bracket low 10% above 0
    bracket mid 20% above 100000
    bracket top 40% above 110000
    """

  expect outcome_of(rows, before, after, "--min-sample 2") == saved_report("brackets_meet.txt")
}
