// Shows the approved moves, chain by chain, and how the day would go.
import ./chains { Chain, find_chains }
import ./day { Obstacle }
import ./game { Game }
import ./prices
import ./setbacks { mood }
import ./town { Town }
import ./wording { Lines, clock, columns, crowns, describe_equipment, describe_tenant, paragraph }

pub fn plan(game: Game) -> Lines {
  town = game.town
  find_chains(town).flat_map(chain => paragraph(heading(town, chain)) + moves(town, chain))
    + outlook(game)
}

pub fn outlook(game: Game) -> Lines {
  hired = describe_equipment(game.arranged.equipment)
  paragraph("You have {hired}, with {crowns(game.cash)} left. {forecast(game)}")
}

fn forecast(game: Game) -> Text {
  if game.town.movers().is_empty() { return "No moves are approved." }
  street = day.play_out(game.town, game.arranged.equipment) catch obstacle {
    return explain_obstacle(obstacle)
  }

  overtime = prices.overtime(street.now)
  var text = "The day would end at {clock(street.now)}"
  if overtime > 0 { text += ", and cost {crowns(overtime)} in overtime" }
  if overtime > game.cash { text += ", which you can't pay" }
  text + "."
}

pub fn explain_obstacle(obstacle: Obstacle) -> Text {
  match obstacle {
    :stuck_moves => "Some moves are stuck, so there's no timetable yet."
    :no_van => "Nobody can move without a van."
    :nowhere_to_wait => "A circle needs storage, or a second van to park."
    :ends_too_late(end) => {
      hours = (end - day.midnight).ceil_div(60).with_noun("hour")
      "The day would run about {hours} past midnight. It needs more vans or fewer moves."
    }
  }
}

fn heading(town: Town, chain: Chain) -> Text {
  first_home = town.households[chain.movers[0]].destination()
  match chain.kind {
    :from_vacancy => "A chain of {chain.movers.size}, from the vacancy at {first_home.address()}:"
    :circle => "A circle of {chain.movers.size}, where the first load has to wait somewhere:"
    :stuck => "STUCK on {first_home.address()}, where {describe_tenant(town, first_home)}:"
  }
}

fn moves(town: Town, chain: Chain) -> Lines {
  columns(chain.movers.map(id => {
    household = town.households[id]
    destination = household.destination()
    [
      household.family.name.pad_end(7),
      "{household.home.address().pad_end(3)} -> {destination.address().pad_end(3)}",
      "grumbles {household.grumbles()} -> {household.family.grumbles(destination)}",
      mood(household, destination).name,
    ]
  }))
}
