// Takes the game on to its next day, and reports what happened.
import ./day_screen
import ./fallout { Reconsidered }
import ./game { Game }
import ./plan_screen
import ./town { Town }
import ./wording { Lines, crowns, hanging, paragraph, plural_name }

// If moves have to be reconsidered, the player gets to see the outcome before the day begins.
pub fn advance(edit game: Game) -> Lines {
  if game.town.has_no_stuck_moves() { return saturday(edit game) }

  changes = game.reconsider()
  describe_fallout(game.town, changes) + plan_screen.outlook(game)
}

fn describe_fallout(town: Town, changes: [Reconsidered]) -> Lines {
  changes.flat_map(change => {
    outcome = if change.instead is some(home) {
      "You find them {home.address()} instead."
    } else {
      "They stay in {town.households[change.household].home.address()}."
    }

    name = plural_name(town, change.household)
    hanging("  - ", "The {name} can't have {change.lost.address()}. {outcome}")
  })
}

fn saturday(edit game: Game) -> Lines {
  morning = copy game.town
  held = game.hold_moving_day()
  var summary = "{morning.movers().size.with_noun("household")} moved, and the town went from"
    + " {morning.grumbles().with_noun("grumble")} to {game.town.grumbles()}."
  if held.overtime > 0 { summary += " Overtime cost {crowns(held.overtime)}." }

  var lines: Lines = ["SATURDAY"]
  lines += day_screen.log(morning, held.street)
  lines.push("")
  lines + paragraph(summary)
}
