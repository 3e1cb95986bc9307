// Reads a set of rules, which has one provision on each line:
//
//     bracket   NAME RATE above DOLLARS
//     allowance NAME DOLLARS per WHO [less RATE above DOLLARS]
//     credit    NAME DOLLARS per WHO [rising RATE above DOLLARS] [less RATE above DOLLARS] [refundable]
import ./coverage { Covered }
import ./mistake { Mistake }
import ./tax { Bracket, Per, PhaseIn, PhaseOut, Provision, Relief, Terms }
import ./units { Cents, Rate }

type BadLine { message: Text }

pub fn parse(text: Str) -> List<Provision> {
  claim if succeeds { tax.has_unique_names(result) }

  // No rule is skipped: there's one for each line that has more than a comment.
  claim if succeeds { result.size == lines_of(text).count(line => has_rule(line)) }

  var provisions = List<Provision>(), names = Set<Text>(), thresholds = Set<Int>()
  for index, full_line in lines_of(text) {
    // A name can't come twice, because every earlier one is in the set.
    invariant tax.has_unique_names(provisions)
    invariant every earlier in provisions { names.has(earlier.name) }
    invariant provisions.size == lines_of(text)[..index].count(earlier => has_rule(earlier))

    line = index + 1

    // A comment would swallow the rules after it, if any other break ended its line.
    if has_line_break(full_line) {
      fail Mistake { line, message: "lines have to end in LF or CR LF" }
    }

    words = full_line.cut('#').0.words().list()
    if words.is_empty() { continue }

    provision = parse_provision(words) catch e { fail Mistake { line, message: e.message } }
    if names.has(provision.name) {
      fail Mistake { line, message: "the {provision.name} is given twice" }
    }

    if provision.lines[0].terms is :bracket(bracket) {
      if thresholds.has(bracket.above) {
        fail Mistake { line, message: "another bracket begins at the same income" }
      }

      thresholds.add(bracket.above)
    }

    names.add(provision.name)
    provisions.push(provision)
  }

  provisions
}

fn lines_of(text: Str) -> List<Str> { text.trim_prefix("\u{feff}").lines() }

fn has_line_break(text: Str) -> Bool {
  text.chars.any(char => char is '\r' | '\u{b}' | '\u{c}' | '\u{85}' | '\u{2028}' | '\u{2029}')
}

spec fn has_rule(line: Str) -> Bool { not line.cut('#').0.word_list().is_empty() }

table Kind  | form: Str {
  bracket   | "RATE above DOLLARS"
  allowance | "DOLLARS per household|adult|child [less RATE above DOLLARS]"
  credit    | "DOLLARS per household|adult|child [rising RATE above DOLLARS] [less RATE above DOLLARS] [refundable]"
}

fn parse_provision(words: [Str]) -> Provision {
  kind = Kind.from_name(words[0])
    else fail BadLine { message: "a rule begins with bracket, allowance or credit" }
  if words.size > 2 and parse_terms(kind, words[2..]) is some((terms, [])) {
    return Provision.new("{words[1]} {kind.name}", Covered { terms })
  }

  fail BadLine { message: "expected: {kind.name} NAME {kind.form}" }
}

// Also returns the words that are left over. Returns none if the words don't begin in this form.
fn parse_terms(kind: Kind, words: [Str]) -> (Terms, [Str])? {
  if kind is :bracket {
    [rate, "above", above, ..] = words else return none
    return (:bracket(Bracket { rate: parse_rate(rate), above: parse_cents(above) }), words[3..])
  }

  [amount, "per", who, ..] = words else return none
  var relief = Relief { amount: parse_cents(amount), per: try Per.from_name(who) }
  var rest = words[3..]
  if kind is :credit and rest is ["rising", rate, "above", above, ..] {
    relief.phase_in = PhaseIn { rate: parse_rate(rate), above: parse_cents(above) }
    rest = rest[4..]
  }

  if rest is ["less", rate, "above", above, ..] {
    relief.phase_out = PhaseOut { rate: parse_rate(rate), above: parse_cents(above) }
    rest = rest[4..]
  }

  if kind is :allowance { return (:allowance(relief), rest) }
  if rest is ["refundable", ..] { return (:refundable_credit(relief), rest[1..]) }
  (:credit(relief), rest)
}

fn parse_cents(word: Str) -> Cents {
  units.parse_cents(word) else fail BadLine {
    message: "\"{word}\" isn't an amount such as 4000 or 4000.50, from 0 to a trillion",
  }
}

fn parse_rate(word: Str) -> Rate {
  units.parse_rate(word) else fail BadLine {
    message: "\"{word}\" isn't a rate from 0% to 100%, with at most two decimal places",
  }
}
