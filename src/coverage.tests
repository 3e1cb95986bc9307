import random
import ./generate

test "every possible household has a profile that stands for it" (seed: u64) {
  var rng = random.new(seed)
  lines = List.filled_by(rng.below(6), at => Covered {
    terms: at,
    coverage: generate.coverage(edit rng, 30),
  })

  found =
    Set.of(distinct_profiles(lines).map(profile => lines.map(line => line.coverage.has(profile))))
  for profile in household.all_profiles() {
    expect found.has(lines.map(line => line.coverage.has(profile)))
  }
}
