import random
import ./generate
import ./model
import ./survey { score_households }
import ./tally { Shift }

test "every figure matches the model" (seed: u64, count: u8, has_huge: Bool) {
  var rng = random.new(seed)
  huge_chance = if has_huge { 5 } else { 0 }
  households = generate.households(edit rng, count % 64, huge_chance)
  (current, proposal) = generate.rules(edit rng, huge_chance)
  plan = Plan.of(current, proposal)
  score = score_households(households, plan, 10)
  expect score == Score.plain(Tenths.of(households), plan)

  stages = model.stages(current, proposal)
  expect score.total == model.tally_of(households, stages)
  expect score.total.contributions().sum() == score.total.cost()
  expect score.total.overall.winners.cents() - score.total.overall.losers.cents()
    == score.total.cost()

  places = households.map(household => (model.tenth_of(household, households), household))
  for tenth, group in score.groups {
    members = places.filter(place => place.0 == tenth).map(place => place.1)
    expect group.tally == model.tally_of(members, stages)
    expect group.lowest_income == members.map(member => member.income).min()
  }
}

test "identical rules produce no winners or losers" (seed: u64) {
  var rng = random.new(seed)
  households = generate.households(edit rng, 40, 2)
  (rules, _) = generate.rules(edit rng, 2)
  score = score_households(households, Plan.of(rules, rules.reversed()))
  expect score.total.cost() == 0 and score.total.overall == Shift {}
  expect score.groups.all(group => group.tally.overall == Shift {})
}

test "undoing a proposal swaps the winners and losers of each tenth" (seed: u64) {
  var rng = random.new(seed)
  households = generate.households(edit rng, 40, 2)
  (current, proposal) = generate.rules(edit rng, 2)
  forward = score_households(households, Plan.of(current, proposal))
  back = score_households(households.reversed(), Plan.of(proposal, current))
  for tenth, group in forward.groups {
    undone = back.groups[tenth]
    expect undone.lowest_income == group.lowest_income and undone.tally.sample == group.tally.sample
    expect undone.tally.overall
      == Shift { winners: group.tally.overall.losers, losers: group.tally.overall.winners }
  }
}
