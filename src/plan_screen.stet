// Shows the approved moves, chain by chain, how the day would go, and the ways to add to them.
import ./chains { Chain, find_chains }
import ./day { Obstacle }
import ./game { Game }
import ./prices
import ./setbacks { mood }
import ./town { HouseholdId, Town }
import ./ways { Move, Way }
import ./wording {
  Lines, clock, columns, crowns, describe_equipment, describe_tenant, paragraph, plural_name,
}

pub fn plan(game: Game) -> Lines {
  town = game.town
  lines = find_chains(town).flat_map(chain => {
    paragraph(heading(town, chain)) + move_table(town, approved_moves(town, chain))
  })

  lines + outlook(game)
}

pub fn outlook(game: Game) -> Lines {
  hired = describe_equipment(game.arranged.equipment)
  paragraph("You have {hired}, with {crowns(game.cash)} left. {forecast(game)}")
}

pub fn forecast(game: Game) -> Text {
  if game.town.movers().is_empty() { return "No moves are approved." }
  street = day.play_out(game.town, game.arranged.equipment) catch obstacle {
    return explain_obstacle(obstacle)
  }

  overtime = prices.overtime(street.now)
  var text = "The day would end at {clock(street.now)}"
  if overtime > 0 { text += ", and cost {crowns(overtime)} in overtime" }
  if overtime > game.cash { text += ", which you can't pay" }
  text + "."
}

pub fn explain_obstacle(obstacle: Obstacle) -> Text {
  match obstacle {
    :stuck_moves => "Some moves are stuck, so there's no timetable yet."
    :no_van => "Nobody can move without a van."
    :nowhere_to_wait => "A circle needs storage, or a second van to park."
    :ends_too_late(end) => {
      hours = (end - day.midnight).ceil_div(60).with_noun("hour")
      "The day would run about {hours} past midnight. It needs more vans or fewer moves."
    }
  }
}

fn heading(town: Town, chain: Chain) -> Text {
  first = chain.movers[0]
  first_home = town.households[first].destination()
  match chain.kind {
    :from_vacancy => "A chain of {chain.movers.size}, from the vacancy at {first_home.address()}:"
    :circle => "A circle of {chain.movers.size}, where the first load has to wait somewhere:"
    :stuck => "STUCK on {first_home.address()}, where {describe_tenant(town, first, first_home)}:"
  }
}

fn approved_moves(town: Town, chain: Chain) -> List<Move> {
  chain.movers.map(id => Move { household: id, home: town.households[id].destination() })
}

fn move_table(town: Town, moves: [Move]) -> Lines {
  columns(moves.map(move => {
    household = town.households[move.household]
    [
      household.family.name.pad_end(7),
      "{household.home.address().pad_end(3)} -> {move.home.address().pad_end(3)}",
      "grumbles {household.grumbles()} -> {household.family.grumbles(move.home)}",
      mood(household, move.home).name,
    ]
  }))
}

// `first` is the household that the player asked about, if any.
pub fn way_list(game: Game, first: HouseholdId?) -> Lines {
  if game.listed.is_empty() {
    whom = first.map(id => "the {plural_name(game.town, id)}") else "anyone"
    return ["No way of up to {ways.move_limit(game).with_noun("move")} helps {whom}."]
  }

  var lines = Lines()
  for at, way in game.listed {
    lines.push(way_heading(at + 1, way))
    lines += move_table(game.town, way.moves)
  }

  lines + ["Type take and a number to approve one."]
}

fn way_heading(number: Int, way: Way) -> Text {
  kind = if way.is_circle() { "circle" } else { "chain" }
  var text = "Way {number}, a {kind}: {way.grumbles_fewer.with_noun("grumble")} fewer"
  if way.households_kept > 0 {
    text += ", {way.households_kept.with_noun("household")} kept"
  }

  "{text}, {way.chance.percent()}% sure."
}
