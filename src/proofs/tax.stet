// Which of a law's lines a household gets.
part of tax

spec fn Law.draft(self) -> Draft {
  Draft {
    allowances: @allowances.value,
    brackets: @brackets.value,
    credits: @credits.value,
    refundable_credits: @refundable_credits.value,
  }
}

spec fn Draft.has_added(self, before: Draft, lines: [Covered<Terms>]) -> Bool {
  every profile: Profile {
    every terms: Terms {
      @copies_of(terms, profile)
        == before.copies_of(terms, profile) + covering(lines, profile).count_of(terms)
    }
  }
}

proof fn Law.has_brackets_in_order(self, profile: Profile) {
  claim are_in_order(covering(@brackets, profile))
}

// A line that covers the household comes straight after the earlier ones that do.
proof fn takes_its_turn(lines: [Covered<Bracket>], at: Int, profile: Profile) {
  require 0 <= at < lines.size

  spec (line, before) = (lines[at], covering(lines[..at], profile))
  claim covering(lines[..at + 1], profile).size == before.size + Int(line.coverage.has(profile))
  claim if line.coverage.has(profile) { covering(lines, profile).get(before.size) == line.terms }

  prove lines == lines[..at] + [line] + lines[at + 1..]
  prove covering(lines, profile)
    == before + covering([line], profile) + covering(lines[at + 1..], profile)
}
