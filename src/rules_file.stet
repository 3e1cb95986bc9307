// Reads a set of rules, which has one on each line. Lines of one kind and name make a provision.
//
//     bracket   NAME RATE above DOLLARS
//     allowance NAME DOLLARS per WHO [less RATE above DOLLARS]
//     credit    NAME DOLLARS per WHO [rising RATE above DOLLARS] [less RATE above DOLLARS]
//               [refundable]
//
// Any of them may end in [for STATUS,...] [with N[+] children].
import ./coverage { Coverage, Covered, Statuses }
import ./household { Status, status_count }
import ./mistake { Mistake }
import ./tax { Bracket, Per, PhaseIn, PhaseOut, Provision, Relief, Terms }
import ./units { Cents, Rate }

type BadLine { message: Text }

// A provision's position among the others, and the numbers of its lines in the file.
data Source { position: Size, lines: List<Int> }

data BracketLine { line: Int, coverage: Coverage }

pub fn parse(text: Str) -> List<Provision> {
  claim if succeeds { tax.has_unique_names(result) }

  // No rule is skipped: there's one for each line that has more than a comment.
  claim if succeeds {
    line_count(result) == lines_of(text).count(line => has_rule(line))
  }

  var provisions = List<Provision>(), sources = Map<Text, Source>()
  var thresholds = Map<Int, List<BracketLine>>()
  for index, full_line in lines_of(text) {
    // A name can't come twice, because every earlier one is in the map.
    invariant tax.has_unique_names(provisions)
    invariant every earlier in provisions { sources.has(earlier.name) }
    invariant line_count(provisions) == lines_of(text)[..index].count(earlier => has_rule(earlier))

    line = index + 1

    // A comment would swallow the rules after it, if any other break ended its line.
    if has_line_break(full_line) {
      fail Mistake { line, message: "lines have to end in LF or CR LF" }
    }

    words = full_line.cut('#').0.words().list()
    if words.is_empty() { continue }

    (name, rule) = parse_rule(words) catch e { fail Mistake { line, message: e.message } }
    if edit sources.get(name) is some(source) {
      if provisions[source.position].add(rule) is some(at) {
        fail clash(line, source.lines[at], "the {name} is given twice")
      }

      source.lines.push(line)
    } else {
      sources[name] = Source { position: provisions.size, lines: [line] }
      provisions.push(Provision.new(name, rule))
    }

    if rule.terms is :bracket(bracket) {
      edit others = thresholds.get_or_insert(bracket.above, [])
      if others.first_where(other => other.coverage.overlaps(rule.coverage)) is some(earlier) {
        fail clash(line, earlier.line, "another bracket begins at the same income")
      }

      others.push(BracketLine { line, coverage: rule.coverage })
    }
  }

  provisions
}

spec fn line_count(provisions: [Provision]) -> Int {
  provisions.sum(provision => provision.lines.size)
}

fn clash(line: Int, earlier: Int, problem: Str) -> Mistake {
  Mistake { line, message: "{problem}, and line {earlier} could cover the same household" }
}

fn lines_of(text: Str) -> List<Str> { text.trim_prefix("\u{feff}").lines() }

fn has_line_break(text: Str) -> Bool {
  text.chars.any(char => char is '\r' | '\u{b}' | '\u{c}' | '\u{85}' | '\u{2028}' | '\u{2029}')
}

spec fn has_rule(line: Str) -> Bool { not line.cut('#').0.word_list().is_empty() }

table Kind  | form: Str {
  bracket   | "RATE above DOLLARS"
  allowance | "DOLLARS per household|adult|child [less RATE above DOLLARS]"
  credit    | "DOLLARS per household|adult|child [rising RATE above DOLLARS] [less RATE above DOLLARS] [refundable]"
}

const coverage_form = "[for STATUS,...] [with N[+] children]"

// Also returns the name of the rule's provision.
fn parse_rule(words: [Str]) -> (Text, Covered<Terms>) {
  kind = Kind.from_name(words[0])
    else fail BadLine { message: "a rule begins with bracket, allowance or credit" }
  if words.size > 2
      and parse_terms(kind, words[2..]) is some((terms, rest))
      and parse_coverage(rest) is some(coverage) {
    return ("{words[1]} {kind.name}", Covered { terms, coverage })
  }

  fail BadLine { message: "expected: {kind.name} NAME {kind.form} {coverage_form}" }
}

// Also returns the words that are left over. Returns none if the words don't begin in this form.
fn parse_terms(kind: Kind, words: [Str]) -> (Terms, [Str])? {
  if kind is :bracket {
    [rate, "above", above, ..] = words else return none
    return (:bracket(Bracket { rate: parse_rate(rate), above: parse_cents(above) }), words[3..])
  }

  [amount, "per", who, ..] = words else return none
  var relief = Relief { amount: parse_cents(amount), per: try Per.from_name(who) }
  var rest = words[3..]
  if kind is :credit and rest is ["rising", rate, "above", above, ..] {
    relief.phase_in = PhaseIn { rate: parse_rate(rate), above: parse_cents(above) }
    rest = rest[4..]
  }

  if rest is ["less", rate, "above", above, ..] {
    relief.phase_out = PhaseOut { rate: parse_rate(rate), above: parse_cents(above) }
    rest = rest[4..]
  }

  if kind is :allowance { return (:allowance(relief), rest) }
  if rest is ["refundable", ..] { return (:refundable_credit(relief), rest[1..]) }
  (:credit(relief), rest)
}

// Returns none if the words aren't in the form of conditions.
fn parse_coverage(words: [Str]) -> Coverage? {
  var statuses: Statuses? = none, rest = words
  if words is ["for", list, ..] { (statuses, rest) = (parse_statuses(list), words[2..]) }
  match rest {
    [] => Coverage { statuses }
    ["with", count, "child" | "children"] => {
      fewest_children = parse_children(count) else fail BadLine {
        message: "\"{count}\" isn't a number of children such as 2 or 2+, from 0 to 255",
      }

      most_children = if count.ends_with("+") { 255 } else { fewest_children }
      Coverage { statuses, fewest_children, most_children }
    }
    else => none
  }
}

fn parse_statuses(list: Str) -> Statuses {
  var listed = [false; status_count]
  for word in list.split(',') {
    status = Status.from_name(word) else fail BadLine {
      message: "\"{list}\" isn't a list of single, joint, separate, head or survivor, with no spaces",
    }

    if listed[Int(status)] { fail BadLine { message: "\"{list}\" has {word} twice" } }
    listed[Int(status)] = true
  }

  listed
}

fn parse_children(word: Str) -> u8? { u8.of(try word.trim_suffix("+").parse_digits(10)) }

fn parse_cents(word: Str) -> Cents {
  units.parse_cents(word) else fail BadLine {
    message: "\"{word}\" isn't an amount such as 4000 or 4000.50, from 0 to a trillion",
  }
}

fn parse_rate(word: Str) -> Rate {
  units.parse_rate(word) else fail BadLine {
    message: "\"{word}\" isn't a rate from 0% to 100%, with at most two decimal places",
  }
}
