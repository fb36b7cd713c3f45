// Plays whole games of random orders. The rules that they're held to are in each subject's tests.
import random { Rng }
import /src/game { Game }
import /src/town { Town }
import ./player { say }

// Mostly approvals that the household would accept, since those are what build chains and circles.
pub fn random_order(town: Town, edit rng: Rng) -> Text {
  id = rng.below(town.households.size)
  name = town.households[id].family.name
  any_home = town.homes[rng.below(town.homes.size)]
  acceptable = rng.choice(town.homes.filter(home => town.objection(id, home) is none))
  match rng.below(32) {
    0 | 9 => "build {any_home.district.name} {any_home.rooms}"
    1 => "vans {rng.below(7)}"
    2 => if rng.chance(0.5) { "storage on" } else { "storage off" }
    3 => "cancel {name}"
    4 => "approve {name} {any_home.address()}"
    5 => ["plan", "homes", "requests", "offers", "help"][rng.below(5)]
    6 => "offers {if rng.chance(0.5) { name } else { any_home.address() }}"
    7 => if rng.chance(0.5) { "ways" } else { "ways {name}" }
    8 => "take {rng.below(7)}"
    10 => "unbuild"
    else => "approve {name} {(acceptable else any_home).address()}"
  }
}

// Every order that lists offers in this town.
pub fn forms_of_offers(town: Town) -> List<Text> {
  names = town.households.map(household => "offers {household.family.name}")
  names + town.homes.map(home => "offers {home.address()}") + ["offers"]
}

// A player can always get to Saturday, by hiring more or else by canceling moves.
pub fn reach_saturday(edit game: Game) -> (Town, List<Text>) {
  for _ in 0..100 {
    morning = copy game.town
    lines = say(edit game, "next")
    if lines[0] == "SATURDAY" { return (morning, lines) }
    if not lines[0].starts_with("Saturday can't begin") { continue }

    vans = game.arranged.equipment.vans
    _ = say(edit game, "vans {vans + 1}")
    if game.arranged.equipment.vans == vans {
      _ = say(edit game, "cancel {game.town.households[game.town.movers()[0]].family.name}")
    }
  }

  panic("Saturday never began")
}

// `visit` sees the game after each Monday's orders, before and after each Friday's, and on each
// Sunday that a player gets to see.
pub fn play_at_random(seed: Int, visit: fn(Game)) { _ = play_six_years(seed, visit) }

// The town as Friday evening begins, and on either side of Saturday's log.
pub data Week { friday: Town, morning: Town, log: List<Text>, night: Town }

// Every week of this many games, in the towns from `first_seed` on.
pub fn random_weeks(first_seed: Int, games: Int) -> List<Week> {
  var weeks = List<Week>()
  for at in 0..games {
    weeks += play_six_years(first_seed +% at, _ => {})
  }

  weeks
}

fn play_six_years(seed: Int, visit: fn(Game)) -> List<Week> {
  var game = Game.new(seed), rng = random.stream(seed, 1), weeks = List<Week>()
  for year in 1..=6 {
    if year > 1 {
      visit(game)
      _ = say(edit game, "next")
    }

    for _ in 0..rng.below(50) { _ = say(edit game, random_order(game.town, edit rng)) }
    visit(game)
    _ = say(edit game, "next")
    friday = copy game.town
    visit(game)
    for _ in 0..rng.below(5) { _ = say(edit game, random_order(game.town, edit rng)) }
    visit(game)

    (morning, log) = reach_saturday(edit game)
    weeks.push(Week { friday, morning, log, night: game.town })
  }

  expect game.record.is_complete()
  weeks
}
