// Sorts the approved moves into chains, by who is waiting for whom.
part proofs/chains

import ./town { HouseholdId, Town }

// What a chain's first household is waiting for: nothing, the chain's last household, or a home
// that won't come free.
pub type Kind = from_vacancy | circle | stuck

// Each household moves into the home of the one before it.
pub data Chain { kind: Kind, movers: List<HouseholdId> }

// The circles come last.
pub fn find_chains(town: Town) -> List<Chain> {
  // Every household with an offer is in exactly one of the chains, and the others are in none.
  claim every id, household in town.households {
    is_listed(result, id) == (household.offer is not none)
  }

  claim are_separate_chains(town, result)
  claim terminates
  claim never panics

  var chains = List<Chain>()
  for id, household in town.households {
    invariant are_separate_chains(town, chains)
    invariant every chain in chains { chain.movers[0] < id and chain.kind is not :circle }
    invariant every other in 0..id {
      if is_head(town, other) { is_listed(chains, other) }
    }

    offer = household.offer else continue
    if town.is_blocked(household) {
      chain = Chain { kind: :stuck, movers: follow(town, id) }
      proof new_chain_is_separate(town, chains, chain)
      chains.push(chain)
    } else if town.tenant(offer) is none {
      chain = Chain { kind: :from_vacancy, movers: follow(town, id) }
      proof new_chain_is_separate(town, chains, chain)
      chains.push(chain)
    }
  }

  // A circle starts with its lightest load, since that's the one that may be carried twice.
  lightest_first = town.movers().sorted_by(each => town.households[each].family.carrying_minutes())
  for at, id in lightest_first {
    invariant are_separate_chains(town, chains)
    invariant every done in lightest_first[..at] { is_listed(chains, done) }

    if not chains.any(chain => chain.movers.has(id)) {
      chain = Chain { kind: :circle, movers: follow(town, id) }
      proof the_rest_are_circles(town, chains, chain.movers)
      proof new_chain_is_separate(town, chains, chain)
      chains.push(chain)
    }
  }

  chains
}

fn follow(town: Town, first: HouseholdId) -> List<HouseholdId> {
  proved require is_mover(town, first)
  claim is_queue(town, result) and result[0] == first
  claim terminates

  var movers: List<HouseholdId> = [first], last = first
  while town.next_tenant(town.households[last].home) is some(next) and next != first {
    invariant is_linked(town, movers) and movers[0] == first and movers[movers.size - 1] == last
    decreases town.households.size - movers.size

    movers.push(next)
    last = next
    proof pigeonhole_in_range(movers, id => Int(id), 0, town.households.size)
  }

  movers
}

pub spec fn is_mover(town: Town, id: Int) -> Bool {
  0 <= id < town.households.size and town.households[id].offer is not none
}

// Whether the household is promised the home of the one ahead.
pub spec fn is_behind(town: Town, id: Int, ahead: Int) -> Bool {
  0 <= id < town.households.size
    and 0 <= ahead < town.households.size
    and town.households[id].offer == town.households[ahead].home
}

// Each of the movers is behind the one before it, and none is listed twice.
pub spec fn is_linked(town: Town, movers: [HouseholdId]) -> Bool {
  movers.size > 0
    and movers.all_distinct(id => id)
    and every id in movers { is_mover(town, id) }
    and every at in 1..movers.size { is_behind(town, movers[at], movers[at - 1]) }
}

// The movers are linked, and nobody else is behind the last of them.
pub spec fn is_queue(town: Town, movers: [HouseholdId]) -> Bool {
  is_linked(town, movers) and every id in 0..town.households.size {
    if is_behind(town, id, movers[movers.size - 1]) { id == movers[0] }
  }
}

// The chain is whole, and its kind says what its first household is waiting for.
pub spec fn is_chain(town: Town, chain: Chain) -> Bool {
  if not is_queue(town, chain.movers) { return false }
  first = chain.movers[0]
  match chain.kind {
    :from_vacancy => not town.is_blocked(town.households[first])
      and every ahead in 0..town.households.size { not is_behind(town, first, ahead) }
    :circle => is_behind(town, first, chain.movers[chain.movers.size - 1])
    :stuck => town.is_blocked(town.households[first])
  }
}

pub spec fn are_separate_chains(town: Town, chains: [Chain]) -> Bool {
  every chain in chains { is_chain(town, chain) } and every b, later in chains {
    every a in 0..b {
      every id in later.movers { not chains[a].movers.has(id) }
    }
  }
}

pub spec fn is_listed(chains: [Chain], id: Int) -> Bool {
  any chain in chains {
    any mover in chain.movers { mover == id }
  }
}
