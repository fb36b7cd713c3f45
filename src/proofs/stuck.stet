// Why following the promises from a move's new home finds the kind of chain that the move is in.
part of stuck

// The promises lead through the movers before this one in its chain, nearest first.
proof fn promises_follow_chain(
  town: Town,
  home: Home,
  after: Town,
  chain: Chain,
  at: Size,
  ahead: [HouseholdId],
  count: Size,
) {
  require is_chain(after, chain), count <= at < chain.movers.size
  require is_approved(town, chain.movers[at], home, after)
  require plan_of(town).leads_out(home, ahead, chain.movers[at])
  claim count <= ahead.size
  claim after.households[chain.movers[at - count]].offer
    == plan_of(town).home_after(home, ahead, count)

  if count > 0 {
    promises_follow_chain(town, home, after, chain, at, ahead, count - 1)
  }
}

proof fn stuck_chain_leads_nowhere(
  town: Town,
  home: Home,
  after: Town,
  chain: Chain,
  at: Size,
  ahead: [HouseholdId],
) {
  require is_chain(after, chain), chain.kind is :stuck, at < chain.movers.size
  require is_approved(town, chain.movers[at], home, after)
  claim not plan_of(town).leads_out(home, ahead, chain.movers[at])

  if plan_of(town).leads_out(home, ahead, chain.movers[at]) {
    promises_follow_chain(town, home, after, chain, at, ahead, at)
  }
}

proof fn other_chain_leads_out(town: Town, home: Home, after: Town, chain: Chain, at: Size) {
  require is_chain(after, chain), chain.kind is not :stuck, at < chain.movers.size
  require is_approved(town, chain.movers[at], home, after)
  claim not leads_nowhere(town, chain.movers[at], home)

  // In a circle, the last mover is ahead of the first.
  movers = chain.movers
  count = if chain.kind is :circle { movers.size - 1 } else { at }
  ahead = range_list(0, count)
    .map(step => movers[if step < at { at - 1 - step } else { movers.size + at - 1 - step }])
  prove plan_of(town).are_ahead(home, ahead)

  // They lead to the chain's vacancy, or round to this mover's own home.
  prove plan_of(town).leads_out(home, ahead, movers[at])
}

spec fn leads_nowhere(town: Town, id: HouseholdId, home: Home) -> Bool {
  every ahead: List<HouseholdId> { not plan_of(town).leads_out(home, ahead, id) }
}
