// Takes the game on to its next day, and reports what happened.
import ./day_screen
import ./fallout { Reconsidered }
import ./game { Game, friday_calls }
import ./plan_screen
import ./setbacks { Setback }
import ./town { Town }
import ./wording { Lines, crowns, hanging, paragraph, plural_name }

pub fn advance(edit game: Game) -> Lines {
  match game.phase {
    :monday => friday(edit game)
    :friday if game.town.has_no_stuck_moves() => saturday(edit game)
    :friday => reconsider_again(edit game)
  }
}

fn friday(edit game: Game) -> Lines {
  news = game.begin_friday()
  var lines: Lines = ["FRIDAY"]
  if news.setbacks.is_empty() {
    lines.push("  The telephone doesn't ring. Nobody has backed out.")
  }

  for setback in news.setbacks {
    lines += hanging("  ! ", describe_setback(game.town, setback))
  }

  lines += describe_fallout(game.town, news.fallout)
  lines.push("")
  lines += plan_screen.plan(game)
  lines.push("")
  lines + paragraph(
    "There's time tonight for {friday_calls} more approvals. Hiring now costs double, with no"
      + " refunds. Type next to begin Saturday."
  )
}

fn describe_setback(town: Town, setback: Setback) -> Text {
  match setback {
    :backed_out(id, excuse) => "The {plural_name(town, id)} are staying, because {excuse}."
    :unfinished(home) => "The builders won't finish {home.address()} until the fall."
  }
}

// Friday evening's changes have left moves stuck. The player sees the outcome before the day
// begins.
fn reconsider_again(edit game: Game) -> Lines {
  changes = game.reconsider()
  var lines = describe_fallout(game.town, changes) + plan_screen.outlook(game)
  lines.push("Type next to begin Saturday.")
  lines
}

fn describe_fallout(town: Town, changes: [Reconsidered]) -> Lines {
  changes.flat_map(change => {
    outcome = if change.instead is some(home) {
      "You find them {home.address()} instead."
    } else {
      "They stay in {town.households[change.household].home.address()}."
    }

    name = plural_name(town, change.household)
    hanging("  - ", "The {name} can't have {change.lost.address()}. {outcome}")
  })
}

fn saturday(edit game: Game) -> Lines {
  morning = copy game.town
  held = game.hold_moving_day()
  var summary = "{morning.movers().size.with_noun("household")} moved, and the town went from"
    + " {morning.grumbles().with_noun("grumble")} to {game.town.grumbles()}."
  if held.overtime > 0 { summary += " Overtime cost {crowns(held.overtime)}." }

  var lines: Lines = ["SATURDAY"]
  lines += day_screen.log(morning, held.street)
  lines.push("")
  lines + paragraph(summary)
}
