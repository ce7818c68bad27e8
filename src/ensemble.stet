// What one run has sent for one city and day.
import ./degree_days { max_members }
import ./region { Celsius }

// A temperature for each member, by its number, or none where that hasn't arrived.
pub data Ensemble { members: List<Celsius?> = [] } where members.size <= max_members

pub fn Ensemble.awaiting(members: Int) -> Ensemble {
  require 0 <= members <= max_members

  Ensemble { members: List<Celsius?>.filled(members, none) }
}

pub fn Ensemble.temperature_of(self, member: Int) -> Celsius? { try @members.get(member) }

// The temperatures that have arrived.
pub fn Ensemble.temperatures(self) -> List<Celsius> {
  @members.filter_map(temperature => temperature)
}

// The temperatures of the members that `other` has too.
pub fn Ensemble.shared_with(self, other: Ensemble) -> List<Celsius> {
  var shared = List<Celsius>()
  for member, temperature in @members {
    if temperature is some(celsius) and other.temperature_of(member) is not none {
      shared.push(celsius)
    }
  }

  shared
}

// Whether every member that `earlier` has is still here, though it may have been corrected.
pub fn Ensemble.keeps_members_of(self, earlier: Ensemble) -> Bool {
  every member, temperature in earlier.members {
    temperature is none or @temperature_of(member) is not none
  }
}
