// Who lives where. Every change to that goes through this module.
import ./families { Family }
import ./homes { District, Home, Rooms }

// A position in `Town.households`.
pub type HouseholdId = Size

pub data Household { family: Family, home: Home }

pub fn Household.grumbles(self) -> Int { @family.grumbles(@home) }

pub type Town { pub readonly homes: List<Home> = [], pub readonly households: List<Household> = [] }
  // No two homes have the same number.
  claim every at, home in @homes { home.number == at + 1 }
  // Each household has one of the town's homes, and shares it with no other.
  claim every household in @households { @homes.has(household.home) }
  claim every a, first in @households {
    every b, second in @households { a == b or first.home != second.home }
  }

pub fn Town.new() -> Town { Town {} }

pub fn Town.tenant(self, home: Home) -> HouseholdId? {
  @households.find_where(household => household.home == home)
}

pub fn Town.empty_homes(self) -> List<Home> { @homes.filter(home => @tenant(home) is none) }

pub fn Town.grumbles(self) -> Int { @households.sum(household => household.grumbles()) }

pub fn Town.build(edit self, district: District, rooms: Rooms) -> Home {
  home = Home { number: @homes.size + 1, district, rooms }
  @homes.push(home)
  home
}

pub fn Town.admit(edit self, family: Family, home: Home) {
  require @homes.has(home) and @tenant(home) is none

  @households.push(Household { family, home })
}

pub fn Town.change_family(edit self, id: HouseholdId, family: Family) {
  @households[id].family = family
}
