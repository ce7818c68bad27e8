// What one run has sent for one city and day.
import ./degree_days { max_members }
import ./region { Celsius }

// A temperature for each member, by its number, or none where that hasn't arrived.
pub data Ensemble { members: List<Celsius?> = [] } where members.size <= max_members

pub fn Ensemble.awaiting(members: Int) -> Ensemble {
  require 0 <= members <= max_members

  Ensemble { members: List<Celsius?>.filled(members, none) }
}

pub fn Ensemble.temperature_of(self, member: Int) -> Celsius? { try @members.get(member) }

pub spec fn arrived(ensemble: Ensemble) -> [Celsius] {
  ensemble.members.flat_map(member => if member is some(celsius) { [celsius] } else { [] })
}

// The temperatures that have arrived.
pub fn Ensemble.temperatures(self) -> List<Celsius> {
  claim result == arrived(self)

  @members.filter_map(temperature => temperature)
}

pub fn Ensemble.received(self) -> Int {
  claim 0 <= result <= @members.size
  claim (result == @members.size) == every member in 0..@members.size { has_member(self, member) }

  @members.count(temperature => temperature is not none)
}

pub spec fn has_member(ensemble: Ensemble, member: Int) -> Bool {
  0 <= member < ensemble.members.size and ensemble.members[member] is not none
}

// The temperatures in `own` of the members below `end` that `other` has too.
spec fn shared_below(own: Ensemble, other: Ensemble, end: Int) -> [Celsius] {
  if end <= 0 { return [] }
  rest = shared_below(own, other, end - 1)
  if has_member(other, end - 1) and own.members.get(end - 1) is some(some(celsius)) {
    rest + [celsius]
  } else {
    rest
  }
}

pub spec fn shared(own: Ensemble, other: Ensemble) -> [Celsius] {
  shared_below(own, other, min(own.members.size, other.members.size))
}

// The temperatures of the members that `other` has too.
pub fn Ensemble.shared_with(self, other: Ensemble) -> List<Celsius> {
  claim result == shared(self, other)

  var found = List<Celsius>()
  for member in 0..min(@members.size, other.members.size) {
    if @members[member] is some(celsius) and other.members[member] is not none {
      found.push(celsius)
    }
  }

  found
}

// Whether the two have the same temperature for each member that's in both.
pub spec fn agree(a: Ensemble, b: Ensemble) -> Bool {
  every member in 0..a.members.size {
    if has_member(a, member) and has_member(b, member) { a.members[member] == b.members[member] }
  }
}

pub proof fn agreeing_share_alike(a: Ensemble, b: Ensemble) {
  claim if agree(a, b) { shared(a, b) == shared(b, a) }
}

// Whether every member that `earlier` has is still here, though it may have been corrected.
pub fn Ensemble.keeps_members_of(self, earlier: Ensemble) -> Bool {
  every member, temperature in earlier.members {
    temperature is none or @temperature_of(member) is not none
  }
}
