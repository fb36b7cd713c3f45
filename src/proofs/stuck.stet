// Why following the promises from a move's new home finds the kind of chain that the move is in.
part of ways

// The promises lead through the movers before this one in its chain, nearest first.
proof fn promises_follow_chain(
  game: Game,
  home: Home,
  after: Town,
  chain: Chain,
  at: Size,
  ahead: [HouseholdId],
  count: Size,
) {
  require is_chain(after, chain), count <= at < chain.movers.size
  require is_approved(game, chain.movers[at], home, after)
  require game.desk().leads_out(home, ahead, chain.movers[at])
  claim count <= ahead.size
  claim after.households[chain.movers[at - count]].offer
    == game.desk().home_after(home, ahead, count)

  if count > 0 {
    promises_follow_chain(game, home, after, chain, at, ahead, count - 1)
  }
}

proof fn stuck_chain_has_no_way_out(
  game: Game,
  home: Home,
  after: Town,
  chain: Chain,
  at: Size,
  ahead: [HouseholdId],
) {
  require is_chain(after, chain), chain.kind is :stuck, at < chain.movers.size
  require is_approved(game, chain.movers[at], home, after)
  claim not game.desk().leads_out(home, ahead, chain.movers[at])

  if game.desk().leads_out(home, ahead, chain.movers[at]) {
    promises_follow_chain(game, home, after, chain, at, ahead, at)
  }
}

proof fn other_chain_leads_out(game: Game, home: Home, after: Town, chain: Chain, at: Size) {
  require is_chain(after, chain), chain.kind is not :stuck, at < chain.movers.size
  require is_approved(game, chain.movers[at], home, after)
  claim not has_no_way_out(game, chain.movers[at], home)

  // In a circle, the last mover is ahead of the first.
  movers = chain.movers
  count = if chain.kind is :circle { movers.size - 1 } else { at }
  ahead = range_list(0, count)
    .map(step => movers[if step < at { at - 1 - step } else { movers.size + at - 1 - step }])
  prove game.desk().are_ahead(home, ahead)

  // They lead to the chain's vacancy, or round to this mover's own home.
  prove game.desk().leads_out(home, ahead, movers[at])
}

spec fn has_no_way_out(game: Game, id: HouseholdId, home: Home) -> Bool {
  every ahead: List<HouseholdId> { not game.desk().leads_out(home, ahead, id) }
}
