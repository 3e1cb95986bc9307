import ./tax { Law }

// For any test that needs a law.
pub fn law(text: Str) -> Law { Law.of(parse(text)) }

const every_form = """
  # A comment
  bracket   top    39.6% above 500000.50  # and another

  allowance child  4000 per child
  credit    child  2000 per child  rising 15% above 2500  less 5% above 200000  refundable
  credit    energy 150 per household
  """

test "every form of rule is read" {
  expect parse(every_form).map(provision => provision.name)
    == ["top bracket", "child allowance", "child credit", "energy credit"]
  expect parse(every_form).map(provision => provision.lines[0].terms) == [
    :bracket(Bracket { above: 50_000_050, rate: 3960 }),
    :allowance(Relief { amount: 400_000, per: :child }),
    :refundable_credit(Relief {
      amount: 200_000,
      per: :child,
      phase_in: PhaseIn { above: 250_000, rate: 1500 },
      phase_out: PhaseOut { above: 20_000_000, rate: 500 },
    }),
    :credit(Relief { amount: 15_000, per: :household }),
  ]
}

test "a file saved on Windows reads the same" {
  expect parse("\u{feff}" + every_form.replace("\n", "\r\n")) == parse(every_form)
}

expect parse("# No tax at all\n").is_empty()

fn complaint(text: Str) -> Text {
  _ = parse(text) catch e { return "{e.line}: {e.message}" }
  "accepted"
}

test complaint {
  "\nsurtax a 1% above 0"                        => "2: a rule begins with bracket, allowance or credit"
  "bracket 10% above 0"                          => "1: expected: bracket NAME RATE above DOLLARS [for STATUS,...] [with N[+] children]"
  "bracket a 1% above 0\nbracket a 2% above 5"   => "2: the a bracket is given twice, and line 1 could cover the same household"
  "bracket a 1% above 5\nbracket b 2% above 5.0" => "2: another bracket begins at the same income, and line 1 could cover the same household"
  "# A comment\rbracket b 2% above 5"            => "1: lines have to end in LF or CR LF"
}

test "a comment that ends in a word processor's line break doesn't swallow the next rule" {
  expect complaint("# The new top rate\u{2028}bracket top 40% above 0")
    == "1: lines have to end in LF or CR LF"
}

test "however a line ends, every rule is read or that line is refused" {
  // These are all the breaks that Unicode makes mandatory (UAX #14).
  ending = each("\n", "\r\n", "\r", "\u{b}", "\u{c}", "\u{85}", "\u{2028}", "\u{2029}")
  lines = every_form.lines()
  line = each(1..lines.size)
  rules = parse(lines[..line].join("\n") + ending + lines[line..].join("\n")) catch mistake {
    expect mistake.line == line and not ending.ends_with("\n")
    return
  }

  expect rules == parse(every_form)
}

test "a bad number is quoted" {
  expect complaint("bracket a 0.1 above 0").starts_with("1: \"0.1\" isn't a rate")
  expect complaint("credit a $5 per adult").starts_with("1: \"$5\" isn't an amount")
}

test "a rule's numbers are plain digits, with one before any point" {
  number = each(".5", "-.0", "1e1", "1E+01")
  line = each(
    "bracket a {number}% above 0",
    "bracket a 1% above {number}",
    "credit a {number} per adult",
    "credit a 1 per adult rising {number}% above 0",
    "credit a 1 per adult rising 1% above {number}",
  )
  expect complaint(line).starts_with("1: \"{number}")
}

test "a relief with missing or extra words is refused" {
  line = each(
    "credit",
    "credit refundable",
    "credit a 5",
    "credit a 5 per dog",
    "credit a 5 per child refundible",
    "credit a 5 per child less 5%",
    "allowance a 5 per child refundable",
    "allowance a 5 per child rising 5% above 0",
    "bracket a 5% above 0 rising 5% above 0",
    "credit a 5 per child rising 5%",
    "credit a 5 per child less 5% above 0 rising 5% above 0",
    "credit a 5 per child rising 5% above 0 rising 5% above 0",
  )

  expect complaint(line).starts_with("1: expected: ")
}

test "any line may say who it covers" {
  rule =
    each("bracket a 1% above 0", "allowance for 5 per child", "credit with 5 per child refundable")
  listed = [true, false, false, true, false]
  for (words, expected) in [
    ("", Coverage {}),
    ("for head,single", Coverage { statuses: listed }),
    ("with 0 child", Coverage { most_children: 0 }),
    ("with 255 children", Coverage { fewest_children: 255 }),
    ("for single,head with 2+ children", Coverage { statuses: listed, fewest_children: 2 }),
  ] {
    expect parse("{rule} {words}")[0].lines[0].coverage == expected
  }
}

test "conditions that are repeated, out of order or unfinished are refused" {
  words = each(
    "for",
    "with 2",
    "with 2 adults",
    "with 2 + children",
    "for joint ,head",
    "for joint for head",
    "with 1 child with 2 children",
    "with 1 child for head",
    "for head refundable",
  )

  expect complaint("credit a 5 per child {words}").starts_with("1: expected: ")
}

test "a bad list of statuses or number of children is quoted" {
  for list in ["Joint", "married", "joint,", ",joint", "joint,,head", "joint,head,joint"] {
    expect complaint("bracket a 1% above 0 for {list}").starts_with("1: \"{list}\" ")
  }

  for count in ["256", "256+", "-1", "+2", "2++", "+", "2.0", "1e1", "two", "9".repeat(30)] {
    expect complaint("bracket a 1% above 0 with {count} children").starts_with("1: \"{count}\" ")
  }
}

test "two lines clash just when some household could have both" {
  conditions = [
    "",
    "for joint",
    "for head",
    "with 0 children",
    "with 255 children",
    "with 3+ children",
    "for joint,head with 2 children",
    "for head,survivor with 2+ children",
  ]

  (first, second) = ("bracket a 1% above 5 {each(conditions)}", each(conditions))
  for (start, problem) in [
    ("bracket a 2% above 6", "the a bracket is given twice"),
    ("bracket b 2% above 5", "another bracket begins at the same income"),
  ] {
    both = parse(first) + parse("{start} {second}")
    is_shared = household.all_profiles().any(profile => {
      both.all(provision => provision.terms_for(profile) is not none)
    })

    expect complaint("\n{first}\ncredit a 5 per child\n{start} {second}")
      == if is_shared {
        "4: {problem}, and line 2 could cover the same household"
      } else {
        "accepted"
      }
  }
}

test "the earlier line that's named is the one that clashes" {
  lines =
    ["single", "joint", "head", "survivor,joint"].map(list => "bracket a 1% above 0 for {list}")
  expect complaint(lines.join("\n\n"))
    == "7: the a bracket is given twice, and line 3 could cover the same household"
}
