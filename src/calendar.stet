// Takes the game on to its next day, and reports what happened.
import ./day_screen
import ./game { Game }
import ./wording { Lines, crowns, paragraph }

pub fn advance(edit game: Game) -> Lines { saturday(edit game) }

fn saturday(edit game: Game) -> Lines {
  morning = copy game.town
  held = game.hold_moving_day()
  var summary = "{morning.movers().size.with_noun("household")} moved, and the town went from"
    + " {morning.grumbles().with_noun("grumble")} to {game.town.grumbles()}."
  if held.overtime > 0 { summary += " Overtime cost {crowns(held.overtime)}." }

  var lines: Lines = ["SATURDAY"]
  lines += day_screen.log(morning, held.street)
  lines.push("")
  lines + paragraph(summary)
}
