// Which households a line of the rules covers.
import ./household { Profile, Status, status_count }

// Whether each status is listed, in the order of `Status.all`.
pub type Statuses = [Bool; status_count]

// `statuses` is none if the line doesn't ask for a status.
pub data Coverage { statuses: Statuses? = none, fewest_children: u8 = 0, most_children: u8 = 255 }

pub inline fn Coverage.has(self, profile: Profile) -> Bool {
  if @statuses is some(listed) and not listed[Int(profile.filing)] { return false }
  @fewest_children <= profile.children <= @most_children
}

// Whether any possible household is covered by both.
pub fn Coverage.overlaps(self, other: Coverage) -> Bool {
  claim result == any profile: Profile { @has(profile) and other.has(profile) }

  children = max(@fewest_children, other.fewest_children)
  Status.all.any(filing => {
    profile = Profile { filing, children }
    @has(profile) and other.has(profile)
  })
}

// Terms that only exist for some households.
pub data Covered<T> { terms: T, coverage: Coverage = Coverage {} }

pub spec fn covering<T: Plain>(lines: [Covered<T>], profile: Profile) -> [T] {
  lines.filter(line => line.coverage.has(profile)).map(line => line.terms)
}

// A few profiles that stand for them all: any other is covered by the same lines as one of these.
pub fn distinct_profiles<T>(lines: [Covered<T>]) -> List<Profile> {
  var starts = Set<u8>()
  starts.add(0)
  for line in lines {
    starts.add(line.coverage.fewest_children)
    if u8.of(Int(line.coverage.most_children) + 1) is some(next) { starts.add(next) }
  }

  counts = starts.keys().sorted()
  Status.all.flat_map(filing => counts.map(children => Profile { filing, children }))
}
