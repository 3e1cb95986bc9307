// The plain way to divide the households into tenths of the income distribution, which the tests
// compare the survey with. It has no rules in hand, and nothing can change the groups afterward.
import parallel
import ./household { Household }

pub type Tenth = Int where 0 <= it < 10

// `bounds` has the position at which each tenth starts, and then the one at which the last ends.
pub type Tenths { pub readonly households: List<Household>, pub readonly bounds: List<Size> }
  // Each household is in exactly one tenth.
  claim @bounds.size == 11 and @bounds[0] == 0 and @bounds[10] == @households.size
  claim every at in 1..@bounds.size { @bounds[at - 1] <= @bounds[at] <= @households.size }

pub fn Tenths.of(take households: List<Household>) -> Tenths {
  // No household is lost, repeated or altered, and they're ranked by income.
  claim is_permutation(result.households, old households)
  claim every at in 1..result.households.size {
    result.households[at - 1].income <= result.households[at].income
  }

  parallel.sort_by_int(edit households, household => household.income)
  bounds = find_bounds(households)
  Tenths { households, bounds }
}

// The households of one tenth, from the lowest income to the highest.
pub fn Tenths.members(self, tenth: Tenth) -> [Household] {
  @households[@bounds[tenth]..@bounds[tenth + 1]]
}

// Households with the same income go together to the tenth that holds the middle of their weight,
// so the order of the file's rows doesn't matter.
fn find_bounds(ranked: [Household]) -> List<Size> {
  claim result.size == 11 and result[0] == 0 and result[10] == ranked.size
  claim every at in 1..result.size { result[at - 1] <= result[at] <= ranked.size }

  total = ranked.sum(household => i128(household.weight))
  var bounds: List<Size> = [0], start: Size = 0, below: i128 = 0, through: i128 = 0
  for at, household in ranked {
    invariant 1 <= bounds.size <= 10 and bounds[0] == 0 and start <= at
    invariant every k in 1..bounds.size { bounds[k - 1] <= bounds[k] <= start }

    through += household.weight
    if at + 1 < ranked.size and ranked[at + 1].income == household.income { continue }

    // The middle is (below + through) / 2, and the next tenth starts at total * bounds.size / 10.
    while bounds.size < 10 and 5 * (below + through) >= total * bounds.size { bounds.push(start) }
    (start, below) = (at + 1, through)
  }

  bounds.grow_to(11, ranked.size)
  bounds
}
