// Shows the approved moves, chain by chain.
import ./chains { Chain, find_chains }
import ./town { Town }
import ./wording { Lines, columns, describe_tenant, paragraph }

pub fn plan(town: Town) -> Lines {
  chains = find_chains(town)
  if chains.is_empty() { return ["No moves are approved."] }
  chains.flat_map(chain => paragraph(heading(town, chain)) + moves(town, chain))
}

fn heading(town: Town, chain: Chain) -> Text {
  first_home = town.households[chain.movers[0]].destination()
  match chain.kind {
    :from_vacancy => "A chain of {chain.movers.size}, from the vacancy at {first_home.address()}:"
    :circle => "A circle of {chain.movers.size}, where the first load has to wait somewhere:"
    :stuck => "STUCK on {first_home.address()}, where {describe_tenant(town, first_home)}:"
  }
}

fn moves(town: Town, chain: Chain) -> Lines {
  columns(chain.movers.map(id => {
    household = town.households[id]
    destination = household.destination()
    [
      household.family.name.pad_end(7),
      "{household.home.address().pad_end(3)} -> {destination.address().pad_end(3)}",
      "grumbles {household.grumbles()} -> {household.family.grumbles(destination)}",
    ]
  }))
}
