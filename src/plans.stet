// A town's plan, which the claims about orders, stuck moves, reconsidering and ways are stated in.
// None of this runs, and it doesn't use the town's own tests, so that a slip in one of those shows.
import ./homes { Home }
import ./town { Household, HouseholdId, Town }

// A town's homes and offers at one moment.
pub spec data Plan { homes: List<Home>, unfinished: List<Home>, households: List<Household> }

pub spec fn plan_of(town: Town) -> Plan {
  Plan { homes: town.homes, unfinished: town.unfinished, households: town.households }
}

pub spec fn Plan.with_offer(self, id: HouseholdId, offer: Home?) -> Plan {
  household = @households.get(id) else return self
  Plan { ..self, households: @households.with_item_at(id, Household { ..household, offer }) }
}

// The home that's wanted after this many of the households ahead have moved.
pub spec fn Plan.home_after(self, home: Home, ahead: [HouseholdId], count: Int) -> Home {
  id = ahead.get(count - 1) else return home
  @households.get(id)?.offer else home
}

// The first of the households ahead lives in `home`, and each is promised the next one's.
pub spec fn Plan.are_ahead(self, home: Home, ahead: [HouseholdId]) -> Bool {
  every at, id in ahead {
    @households.get(id) is some(mover)
      and mover.offer is not none
      and mover.home == @home_after(home, ahead, at)
  }
}

// The approved moves from `home` lead to a finished home that's empty, or else to `mover`'s.
pub spec fn Plan.leads_out(self, home: Home, ahead: [HouseholdId], mover: HouseholdId) -> Bool {
  end = @home_after(home, ahead, ahead.size)
  @are_ahead(home, ahead)
    and not @unfinished.has(end)
    and every id, tenant in @households { tenant.home != end or id == mover }
}

// Everyone in the group is moving, to a finished home that's empty or lived in by one of the group.
pub spec fn Plan.is_independent(self, group: [HouseholdId]) -> Bool {
  every id in group {
    @households.get(id) is some(mover)
      and mover.offer is some(offer)
      and not @unfinished.has(offer)
      and every other, tenant in @households {
        tenant.home != offer or any member in group { member == other }
      }
  }
}
