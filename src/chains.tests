import ./fixtures { for_every_plan, town_with }

test "a chain starts at its vacancy" {
  expect find_chains(town_with([2, 3, 1])) == [Chain { kind: :from_vacancy, movers: [1, 2, 0] }]
}

test "a circle starts with its lightest load" {
  expect find_chains(town_with([1, 2, 0])) == [Chain { kind: :circle, movers: [0, 2, 1] }]
}

test "everyone behind a household that stays is stuck" {
  expect find_chains(town_with([0, 0, 1])) == [Chain { kind: :stuck, movers: [1, 2] }]
}

test "every mover is in one chain, behind the household whose home they take" {
  for_every_plan(4, town => {
    chains = find_chains(town)
    expect chains.flat_map(chain => chain.movers).sorted() == town.movers()
    for chain in chains {
      ahead = chain.movers.map(id => town.tenant(town.households[id].destination()))
      for at in 1..ahead.size { expect ahead[at] == chain.movers[at - 1] }
      match chain.kind {
        :from_vacancy => expect ahead[0] is none
        :circle => expect ahead[0] == chain.movers[chain.movers.size - 1]
        :stuck => expect ahead[0] is some(id) and town.households[id].offer is none
      }
    }
  })
}
