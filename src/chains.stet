// Sorts the approved moves into chains, by who is waiting for whom.
import ./town { HouseholdId, Town }

// What a chain's first household is waiting for: nothing, the chain's last household, or a home
// that won't come free.
pub type Kind = from_vacancy | circle | stuck

// Each household moves into the home of the one before it.
pub data Chain { kind: Kind, movers: List<HouseholdId> }

// Every household with an offer is in exactly one of the chains. The circles come last.
pub fn find_chains(town: Town) -> List<Chain> {
  var chains = List<Chain>()
  for id, household in town.households {
    offer = household.offer else continue
    if town.is_stuck(household) {
      chains.push(Chain { kind: :stuck, movers: follow(town, id) })
    } else if town.tenant(offer) is none {
      chains.push(Chain { kind: :from_vacancy, movers: follow(town, id) })
    }
  }

  // A circle starts with its lightest load, since that's the one that may be carried twice.
  for id in town.movers().sorted_by(each => town.households[each].family.carrying_minutes()) {
    if not chains.any(chain => chain.movers.has(id)) {
      chains.push(Chain { kind: :circle, movers: follow(town, id) })
    }
  }

  chains
}

fn follow(town: Town, first: HouseholdId) -> List<HouseholdId> {
  var movers: List<HouseholdId> = [first], last = first
  while town.next_tenant(town.households[last].home) is some(next) and next != first {
    movers.push(next)
    last = next
  }

  movers
}
