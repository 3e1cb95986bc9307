import ./units { Income, Weight }

pub type Status = single | joint | separate | head | survivor

pub const status_count = 5

// One household of the sample. Its weight is the number of real ones that it stands for.
pub data Household {
  income: Income,
  weight: Weight,
  adults: u8,
  children: u8,
  filing: Status = :single,  // left as it is if no rule asks for it
}

// All that decides whether a line of the rules covers a household.
pub data Profile { filing: Status, children: u8 }

pub fn all_profiles() -> List<Profile> {
  claim every profile: Profile { result.has(profile) }

  profiles = List.filled_by(status_count * 256, at => {
    Profile { filing: Status.all[at / 256], children: u8(at % 256) }
  })

  prove every profile: Profile {
    profiles[Int(profile.filing) * 256 + profile.children] == profile
  }

  profiles
}

pub fn Household.profile(self) -> Profile { Profile { filing: @filing, children: @children } }
