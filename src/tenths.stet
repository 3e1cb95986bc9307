// Says which tenth of the income distribution a household belongs in. `Tenths` is the plain way to
// divide them, which the tests compare the survey with.
import parallel
import ./household { Household }

pub type Tenth = Int where 0 <= it < 10

// Any number of households, for a claim about them all.
pub spec data HouseholdList { households: List<Household> }

pub spec fn total_weight(everyone: [Household]) -> Int {
  everyone.sum(household => household.weight)
}

pub spec fn weight_below(everyone: [Household], income: Int) -> Int {
  everyone.sum(household => if household.income < income { household.weight } else { 0 })
}

// Whether the middle of the weight at this income is at least `boundary` tenths of the way up.
pub spec fn is_past(everyone: [Household], income: Int, boundary: Int) -> Bool {
  5 * (weight_below(everyone, income) + weight_below(everyone, income + 1))
    >= total_weight(everyone) * boundary
}

// The tenth that an income belongs in. No law comes into it.
pub spec fn tenth_of(everyone: [Household], income: Int) -> Int {
  opaque

  claim 0 <= result < 10

  range_list(1, 10).count(boundary => is_past(everyone, income, boundary))
}

pub spec fn members_of(everyone: [Household], tenth: Int) -> [Household] {
  everyone.filter(household => tenth_of(everyone, household.income) == tenth)
}

pub spec fn members_below(everyone: [Household], tenth: Int) -> [Household] {
  claim if tenth == 0 { result.is_empty() }
  claim if tenth == 10 { result == everyone }

  everyone.filter(household => tenth_of(everyone, household.income) < tenth)
}

// That tenth holds the middle of the weight at the income, and is the higher one on a boundary.
pub proof fn tenth_holds_the_middle(everyone: [Household], income: Int) {
  spec twice_middle = weight_below(everyone, income) + weight_below(everyone, income + 1)
  spec tenth = tenth_of(everyone, income)
  claim total_weight(everyone) * tenth <= 5 * twice_middle
  claim tenth == 9 or 5 * twice_middle < total_weight(everyone) * (tenth + 1)
}

pub proof fn richer_is_never_lower(everyone: [Household], income: Int, higher: Int) {
  require income <= higher
  claim tenth_of(everyone, income) <= tenth_of(everyone, higher)

  weight_below_rises(everyone, income, higher)
  weight_below_rises(everyone, income + 1, higher + 1)
}

pub proof fn weight_below_rises(everyone: [Household], income: Int, higher: Int) {
  claim if income <= higher {
    weight_below(everyone, income) <= weight_below(everyone, higher)
  }
}

// `bounds` has the position at which each tenth starts, and then the one at which the last ends.
pub type Tenths { pub readonly households: List<Household>, pub readonly bounds: List<Size> }
  // Each household is in exactly one tenth.
  claim @bounds.size == 11 and @bounds[0] == 0 and @bounds[10] == @households.size
  claim every at in 1..@bounds.size { @bounds[at - 1] <= @bounds[at] <= @households.size }

pub fn Tenths.of(take households: List<Household>) -> Tenths {
  // No household is lost, repeated or altered, and they're ranked by income.
  claim is_permutation(result.households, old households)
  claim every at in 1..result.households.size {
    result.households[at - 1].income <= result.households[at].income
  }

  parallel.sort_by_int(edit households, household => household.income)
  bounds = find_bounds(households)
  Tenths { households, bounds }
}

// The households of one tenth, from the lowest income to the highest.
pub fn Tenths.members(self, tenth: Tenth) -> [Household] {
  @households[@bounds[tenth]..@bounds[tenth + 1]]
}

// Households with the same income go together to the tenth that holds the middle of their weight,
// so the order of the file's rows doesn't matter.
fn find_bounds(ranked: [Household]) -> List<Size> {
  claim result.size == 11 and result[0] == 0 and result[10] == ranked.size
  claim every at in 1..result.size { result[at - 1] <= result[at] <= ranked.size }

  total = ranked.sum(household => i128(household.weight))
  var bounds: List<Size> = [0], start: Size = 0, below: i128 = 0, through: i128 = 0
  for at, household in ranked {
    invariant 1 <= bounds.size <= 10 and bounds[0] == 0 and start <= at
    invariant every k in 1..bounds.size { bounds[k - 1] <= bounds[k] <= start }

    through += household.weight
    if at + 1 < ranked.size and ranked[at + 1].income == household.income { continue }

    // The middle is (below + through) / 2, and the next tenth starts at total * bounds.size / 10.
    while bounds.size < 10 and 5 * (below + through) >= total * bounds.size { bounds.push(start) }
    (start, below) = (at + 1, through)
  }

  bounds.grow_to(11, ranked.size)
  bounds
}
