// What a move has to wait for, and whether it's stuck. This looks all the way ahead, where
// `Town.is_blocked` looks only at the move's own new home.
part proofs/stuck

import ./chains { Chain, find_chains, is_chain }
import ./homes { Home }
import ./plans { plan_of }
import ./town { HouseholdId, Town }

// What a move waits for: the approved moves of the households `ahead`, nearest first, and then a
// vacancy. With no vacancy, they close a circle.
pub data Wait { ahead: List<HouseholdId>, vacancy: Home? }

// Follows the approved moves from `new_home`, until they reach a vacancy or the home that `mover`
// is about to leave. Returns none if they're stuck.
pub fn wait_for(town: Town, new_home: Home, mover: HouseholdId) -> Wait? {
  claim if result is some(wait) { plan_of(town).leads_out(new_home, wait.ahead, mover) }
  claim every others: List<HouseholdId> {
    if plan_of(town).leads_out(new_home, others, mover) { result is not none }
  }

  var ahead = List<HouseholdId>(), home = new_home
  while town.tenant(home) is some(id) {
    invariant plan_of(town).are_ahead(new_home, ahead)
    invariant home == plan_of(town).home_after(new_home, ahead, ahead.size)
    invariant every others: List<HouseholdId> {
      if plan_of(town).leads_out(new_home, others, mover) {
        ahead.size <= others.size and home == plan_of(town).home_after(new_home, others, ahead.size)
      }
    }

    if id == mover { return Wait { ahead, vacancy: none } }
    home = try town.households[id].offer
    ahead.push(id)
  }

  if town.unfinished.has(home) { none } else { Wait { ahead, vacancy: home } }
}

// Whether the move is stuck once it's approved, in place of any other that its household has.
pub fn would_be_stuck(town: Town, id: HouseholdId, home: Home) -> Bool {
  // Another household's promise could lead round a circle forever.
  require (town.next_tenant(home) else id) == id

  wait_for(town, home, id) is none
}

// `after` is the town with just this one promise made.
pub spec fn is_approved(town: Town, id: HouseholdId, home: Home, after: Town) -> Bool {
  id < town.households.size and plan_of(after) == plan_of(town).with_offer(id, home)
}

// A move is called stuck exactly when approving it would put it in one of the plan's stuck chains.
pub proof fn stuck_agrees_with_plan(town: Town, id: HouseholdId, home: Home, after: Town) {
  require is_approved(town, id, home, after)
  claim would_be_stuck(town, id, home)
    == any chain in find_chains(after) { chain.kind is :stuck and chain.movers.has(id) }

  prove every chain in find_chains(after) {
    if chain.movers.has(id) { (chain.kind is :stuck) == leads_nowhere(town, id, home) }
  } by {
    if chain.movers.find(id) is some(at) {
      if chain.kind is :stuck {
        prove every ahead: List<HouseholdId> { not plan_of(town).leads_out(home, ahead, id) } by {
          stuck_chain_leads_nowhere(town, home, after, chain, at, ahead)
        }
      } else {
        other_chain_leads_out(town, home, after, chain, at)
      }
    }
  }
}
