const every_form = """
  # A comment
  bracket   top    39.6% above 500000.50  # and another

  allowance child  4000 per child
  credit    child  2000 per child  rising 15% above 2500  less 5% above 200000  refundable
  credit    energy 150 per household
  """

test "every form of rule is read" {
  expect parse(every_form).map(provision => provision.name)
    == ["top bracket", "child allowance", "child credit", "energy credit"]
  expect parse(every_form).map(provision => provision.lines[0].terms) == [
    :bracket(Bracket { above: 50_000_050, rate: 3960 }),
    :allowance(Relief { amount: 400_000, per: :child }),
    :refundable_credit(Relief {
      amount: 200_000,
      per: :child,
      phase_in: PhaseIn { above: 250_000, rate: 1500 },
      phase_out: PhaseOut { above: 20_000_000, rate: 500 },
    }),
    :credit(Relief { amount: 15_000, per: :household }),
  ]
}

test "a file saved on Windows reads the same" {
  expect parse("\u{feff}" + every_form.replace("\n", "\r\n")) == parse(every_form)
}

expect parse("# No tax at all\n").is_empty()

fn complaint(text: Str) -> Text {
  _ = parse(text) catch e { return "{e.line}: {e.message}" }
  "accepted"
}

test complaint {
  "\nsurtax a 1% above 0"                        => "2: a rule begins with bracket, allowance or credit"
  "bracket 10% above 0"                          => "1: expected: bracket NAME RATE above DOLLARS"
  "bracket a 1% above 0\nbracket a 2% above 5"   => "2: the a bracket is given twice"
  "bracket a 1% above 5\nbracket b 2% above 5.0" => "2: another bracket begins at the same income"
  "# A comment\rbracket b 2% above 5"            => "1: lines have to end in LF or CR LF"
}

test "a comment that ends in a word processor's line break doesn't swallow the next rule" {
  expect complaint("# The new top rate\u{2028}bracket top 40% above 0")
    == "1: lines have to end in LF or CR LF"
}

test "however a line ends, every rule is read or that line is refused" {
  // These are all the breaks that Unicode makes mandatory (UAX #14).
  ending = each("\n", "\r\n", "\r", "\u{b}", "\u{c}", "\u{85}", "\u{2028}", "\u{2029}")
  lines = every_form.lines()
  line = each(1..lines.size)
  rules = parse(lines[..line].join("\n") + ending + lines[line..].join("\n")) catch mistake {
    expect mistake.line == line and not ending.ends_with("\n")
    return
  }

  expect rules == parse(every_form)
}

test "a bad number is quoted" {
  expect complaint("bracket a 0.1 above 0").starts_with("1: \"0.1\" isn't a rate")
  expect complaint("credit a $5 per adult").starts_with("1: \"$5\" isn't an amount")
}

test "a rule's numbers are plain digits, with one before any point" {
  number = each(".5", "-.0", "1e1", "1E+01")
  line = each(
    "bracket a {number}% above 0",
    "bracket a 1% above {number}",
    "credit a {number} per adult",
    "credit a 1 per adult rising {number}% above 0",
    "credit a 1 per adult rising 1% above {number}",
  )
  expect complaint(line).starts_with("1: \"{number}")
}

test "a relief with missing or extra words is refused" {
  line = each(
    "credit",
    "credit refundable",
    "credit a 5",
    "credit a 5 per dog",
    "credit a 5 per child refundible",
    "credit a 5 per child less 5%",
    "allowance a 5 per child refundable",
    "allowance a 5 per child rising 5% above 0",
    "bracket a 5% above 0 rising 5% above 0",
    "credit a 5 per child rising 5%",
    "credit a 5 per child less 5% above 0 rising 5% above 0",
    "credit a 5 per child rising 5% above 0 rising 5% above 0",
  )

  expect complaint(line).starts_with("1: expected: ")
}
