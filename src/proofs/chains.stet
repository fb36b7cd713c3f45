// Why `find_chains` lists each mover exactly once.
part of chains

// A mover that isn't behind another mover.
spec fn is_head(town: Town, id: Int) -> Bool {
  is_mover(town, id) and every ahead in 0..town.households.size {
    not (is_behind(town, id, ahead) and is_mover(town, ahead))
  }
}

// If one mover is behind another, a chain has both or neither.
pub proof fn chain_is_closed(town: Town, chain: Chain, id: HouseholdId, ahead: HouseholdId) {
  require is_chain(town, chain), is_behind(town, id, ahead), is_mover(town, ahead)
  claim chain.movers.has(id) == chain.movers.has(ahead)
}

proof fn chains_are_closed(town: Town, chains: [Chain], id: HouseholdId, ahead: HouseholdId) {
  require are_separate_chains(town, chains), is_behind(town, id, ahead), is_mover(town, ahead)
  claim is_listed(chains, id) == is_listed(chains, ahead)

  prove every chain in chains { chain.movers.has(id) == chain.movers.has(ahead) } by {
    chain_is_closed(town, chain, id, ahead)
  }
}

proof fn followers_are_unlisted(town: Town, chains: [Chain], movers: [HouseholdId], at: Int) {
  require are_separate_chains(town, chains), is_linked(town, movers)
  require not is_listed(chains, movers[0]), 0 <= at < movers.size
  claim not is_listed(chains, movers[at])

  if at > 0 {
    followers_are_unlisted(town, chains, movers, at - 1)
    chains_are_closed(town, chains, movers[at], movers[at - 1])
  }
}

proof fn new_chain_is_separate(town: Town, chains: [Chain], chain: Chain) {
  require are_separate_chains(town, chains), is_chain(town, chain)
  require not is_listed(chains, chain.movers[0])
  claim are_separate_chains(town, chains + [chain])
  claim is_listed(chains + [chain], chain.movers[0])
  claim every id in 0..town.households.size {
    if is_listed(chains, id) { is_listed(chains + [chain], id) }
  }

  prove every at in 0..chain.movers.size { not is_listed(chains, chain.movers[at]) } by {
    followers_are_unlisted(town, chains, chain.movers, at)
  }
}

// Once the heads' chains are listed, each mover that's left is promised the home of another that's
// left. No two are promised the same one, so all of their homes are taken, and no queue can end.
proof fn the_rest_are_circles(town: Town, chains: [Chain], movers: [HouseholdId]) {
  require are_separate_chains(town, chains),
    is_queue(town, movers),
    not is_listed(chains, movers[0])
  require every id in 0..town.households.size {
    if is_head(town, id) { is_listed(chains, id) }
  }

  claim is_behind(town, movers[0], movers[movers.size - 1])

  last = movers[movers.size - 1]
  followers_are_unlisted(town, chains, movers, movers.size - 1)
  left = range_list(0, town.households.size)
    .filter(id => is_mover(town, id) and not is_listed(chains, id))
  prove every id in left {
    left.has(ahead_of(town, id)) and is_behind(town, id, ahead_of(town, id))
  } by {
    chains_are_closed(town, chains, id, ahead_of(town, id))
  }

  prove left.all_distinct(id => id)
  pigeonhole(left, id => ahead_of(town, id), left)
  prove range_list(0, town.households.size)[last] == last and is_mover(town, last)
  prove left.has(last)
  prove any id in left { ahead_of(town, id) == last }
}

spec fn ahead_of(town: Town, id: Int) -> Int {
  claim every ahead in 0..town.households.size {
    if is_behind(town, id, ahead) { result == ahead }
  }

  town.households.find_where(other => town.households.get(id)?.offer == other.home) else id
}
