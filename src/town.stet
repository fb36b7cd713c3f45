// Who lives where, and who has been promised what. Every change to those goes through this module.
import ./families { Family }
import ./homes { District, Home, Rooms }

// A position in `Town.households`.
pub type HouseholdId = Size

// `offer` is the home that the office has approved them to move to.
pub data Household { family: Family, home: Home, offer: Home? = none }

pub fn Household.grumbles(self) -> Int { @family.grumbles(@home) }

pub fn Household.destination(self) -> Home { @offer else @home }

// How many grumbles the household would lose by moving to this home.
pub fn Household.gain(self, home: Home) -> Int { @grumbles() - @family.grumbles(home) }

pub type Town {
  pub readonly homes: List<Home> = [],
  pub readonly households: List<Household> = [],
  pub readonly unfinished: List<Home> = [],
}
  // No two homes have the same number.
  claim every at, home in @homes { home.number == at + 1 }
  // Each household has one of the town's homes, and shares it with no other.
  claim every household in @households { @homes.has(household.home) }
  claim every a, first in @households {
    every b, second in @households { a == b or first.home != second.home }
  }
  // Nobody lives in an unfinished home.
  claim every household in @households { not @unfinished.has(household.home) }
  // An offer is of another of the town's homes, which suits the household at least as well.
  claim every household in @households {
    if household.offer is some(offer) {
      @homes.has(offer)
        and offer != household.home
        and household.family.grumbles(offer) <= household.family.grumbles(household.home)
    }
  }
  // No home is promised to two households.
  claim every a, first in @households {
    every b, second in @households { a == b or first.offer is none or first.offer != second.offer }
  }

// Why a household can't be offered a home.
pub type Objection = lives_there | unfinished | suits_worse | promised_to(HouseholdId)

pub fn Town.new() -> Town { Town {} }

pub fn Town.tenant(self, home: Home) -> HouseholdId? {
  @households.find_where(household => household.home == home)
}

pub fn Town.next_tenant(self, home: Home) -> HouseholdId? {
  @households.find_where(household => household.offer == home)
}

// Whether the home is finished, and either it's empty or its tenant has somewhere to go.
pub fn Town.comes_free(self, home: Home) -> Bool {
  if @unfinished.has(home) { return false }
  @households.all(household => household.home != home or household.offer is not none)
}

// Whether the household's new home isn't coming free. This looks only one home ahead. A move is
// "stuck" if it's blocked or waits for one that is, however far ahead (see stuck.stet).
pub fn Town.is_blocked(self, household: Household) -> Bool {
  household.offer is some(offer) and not @comes_free(offer)
}

// Every stuck chain begins with a blocked move, so it's enough to look for those.
pub fn Town.has_no_stuck_moves(self) -> Bool {
  // Nobody is promised an unfinished home, or the home of a household that has no move.
  claim result == every mover in @households {
    if mover.offer is some(offer) {
      not @unfinished.has(offer)
        and every other in @households { other.home != offer or other.offer is not none }
    }
  }

  @households.all(household => not @is_blocked(household))
}

pub fn Town.movers(self) -> List<HouseholdId> {
  List.filled_by(@households.size, id => Size(id)).filter(id => @households[id].offer is not none)
}

pub fn Town.empty_homes(self) -> List<Home> {
  @homes.filter(home => @tenant(home) is none and not @unfinished.has(home))
}

pub fn Town.grumbles(self) -> Int { @households.sum(household => household.grumbles()) }

pub fn Town.build(edit self, district: District, rooms: Rooms) -> Home {
  home = Home { number: @homes.size + 1, district, rooms }
  @homes.push(home)
  home
}

// Only the newest home can go, so that no other's number changes.
pub fn Town.unbuild(edit self, home: Home) {
  proved require @homes.last() == home and @tenant(home) is none and @next_tenant(home) is none

  _ = @homes.pop()
}

pub fn Town.delay(edit self, home: Home) {
  proved require @tenant(home) is none

  @unfinished.push(home)
}

pub fn Town.finish_building(edit self) { @unfinished.clear() }

pub fn Town.admit(edit self, family: Family, home: Home) {
  require @homes.has(home) and @tenant(home) is none
  proved require not @unfinished.has(home)

  @households.push(Household { family, home })
}

// This changes the ids of the households after it.
pub fn Town.remove_household(edit self, id: HouseholdId) -> Household { @households.remove(id) }

// Any offer lapses, since it was made to suit the family as it was.
pub fn Town.change_family(edit self, id: HouseholdId, family: Family) {
  @households[id] = Household { family, home: @households[id].home }
}

pub fn Town.objection(self, id: HouseholdId, home: Home) -> Objection? {
  // Any other finished home can be offered, if it's no worse and nobody else is promised it.
  spec asker = @households[id]
  claim (result is none)
    == (home != asker.home
      and not @unfinished.has(home)
      and asker.family.grumbles(home) <= asker.family.grumbles(asker.home)
      and every at, other in @households { at == id or other.offer != home })

  household = @households[id]
  if household.home == home { return :lives_there }
  if @unfinished.has(home) { return :unfinished }
  if household.gain(home) < 0 { return :suits_worse }
  if @next_tenant(home) is some(other) and other != id { return :promised_to(other) }
  none
}

// The home needn't be coming free yet, or no circle could ever be approved.
pub fn Town.approve(edit self, id: HouseholdId, home: Home) {
  require id < @households.size and @homes.has(home)
  claim fails == ((old self).objection(id, home) is not none)
  claim if fails { identical(self, old self) }
  claim if succeeds {
    @households
      == (old @households).with_item_at(id, Household { ..(old @households)[id], offer: home })
  }

  if @objection(id, home) is some(objection) { fail objection }
  @households[id].offer = home
}

pub fn Town.cancel(edit self, id: HouseholdId) { @households[id].offer = none }

// Everyone who has an offer takes it up, all at once.
pub fn Town.complete_moves(edit self) {
  proved require @has_no_stuck_moves()
  claim @households
    == (old @households).map(was => Household { family: was.family, home: was.destination() })

  @households = @households.map(each => Household { family: each.family, home: each.destination() })
}
