// A town's plan, in which the claims about orders, reconsidering and ways say what has changed.
// None of this runs, and it doesn't use the town's own tests, so that a slip in one of those shows.
import ./homes { Home }
import ./town { Household, HouseholdId, Town }

// A town's homes and offers at one moment.
pub spec data Plan { homes: List<Home>, unfinished: List<Home>, households: List<Household> }

pub spec fn plan_of(town: Town) -> Plan {
  Plan { homes: town.homes, unfinished: town.unfinished, households: town.households }
}

pub spec fn Plan.with_offer(self, id: HouseholdId, offer: Home?) -> Plan {
  household = @households.get(id) else return self
  Plan { ..self, households: @households.with_item_at(id, Household { ..household, offer }) }
}

// Everyone in the group is moving, to a finished home that's empty or lived in by one of the group.
pub spec fn Plan.is_independent(self, group: [HouseholdId]) -> Bool {
  every id in group {
    @households.get(id) is some(mover)
      and mover.offer is some(offer)
      and not @unfinished.has(offer)
      and every other, tenant in @households {
        tenant.home != offer or any member in group { member == other }
      }
  }
}
