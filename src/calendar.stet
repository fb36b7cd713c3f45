// Takes the game on to its next day, and reports what happened.
import ./day_screen
import ./fallout { Reconsidered }
import ./game { Game, friday_approvals }
import ./plan_screen
import ./score { Record, departure_penalty, years_in_office }
import ./screens
import ./seasons { LifeEvent, News }
import ./setbacks { Setback }
import ./town { Town }
import ./wording { Lines, crowns, describe_size, hanging, paragraph, plural_name }

pub fn advance(edit game: Game) -> Lines {
  match game.phase {
    :monday => friday(edit game)
    :friday if game.town.has_no_stuck_moves() => saturday(edit game)
    :friday => reconsider_again(edit game)
    :sunday => pass_year(edit game)
  }
}

pub fn monday(game: Game) -> Lines {
  vacancies = game.town.empty_homes().map(home => "{home.address()} ({describe_size(home)})")
  var lines: Lines = ["YEAR {game.year} OF {years_in_office}, MONDAY"]
  lines += screens.requests(game)
  lines.push("")
  lines += hanging("Standing empty: ", vacancies.join(", "))
  lines.push(
    "The town has {game.town.grumbles().with_noun("grumble")}, and you have {crowns(game.cash)}."
  )
  lines
}

fn friday(edit game: Game) -> Lines {
  news = game.begin_friday()
  var lines: Lines = ["FRIDAY"]
  if news.setbacks.is_empty() {
    lines.push("  The telephone doesn't ring. Nobody has backed out.")
  }

  for setback in news.setbacks {
    lines += hanging("  ! ", describe_setback(game.town, setback))
  }

  lines += describe_fallout(game.town, news.fallout)
  lines.push("")
  lines += plan_screen.plan(game)
  lines.push("")
  lines + paragraph(
    "There's time tonight for {friday_approvals} more approvals. Hiring now costs double, with no"
      + " refunds. Type next to begin Saturday."
  )
}

fn describe_setback(town: Town, setback: Setback) -> Text {
  match setback {
    :backed_out(id, excuse) => "The {plural_name(town, id)} are staying, because {excuse}."
    :unfinished(home) => "The builders won't finish {home.address()} until the fall."
  }
}

// Friday evening's changes have left moves stuck. The player sees the outcome before the day
// begins.
fn reconsider_again(edit game: Game) -> Lines {
  changes = game.reconsider()
  var lines = describe_fallout(game.town, changes) + plan_screen.outlook(game)
  lines.push("Type next to begin Saturday.")
  lines
}

fn describe_fallout(town: Town, changes: [Reconsidered]) -> Lines {
  fallout.outcomes(changes).flat_map(change => {
    outcome = if change.instead is some(home) {
      "You find them {home.address()} instead."
    } else {
      "They stay in {town.households[change.household].home.address()}."
    }

    name = plural_name(town, change.household)
    hanging("  - ", "The {name} can't have {change.lost.address()}. {outcome}")
  })
}

fn saturday(edit game: Game) -> Lines {
  morning = copy game.town
  held = game.hold_moving_day()
  var summary = "{morning.movers().size.with_noun("household")} moved, and the town went from"
    + " {morning.grumbles().with_noun("grumble")} to {game.town.grumbles()}."
  if held.overtime > 0 { summary += " Overtime cost {crowns(held.overtime)}." }

  var lines: Lines = ["SATURDAY"]
  lines += day_screen.log(morning, held.street)
  lines.push("")
  lines += paragraph(summary)
  if game.record.is_complete() { return lines + verdict(game.record) }
  lines.push("Your score so far is {game.record.score()}. Type next for next year.")
  lines
}

fn verdict(record: Record) -> Lines {
  [
    "",
    "THE COUNCIL'S VERDICT",
    "  Grumbles on each Saturday night: {record.grumbles.map(count => "{count}").join(", ")}",
    "  Households that left town, at {departure_penalty} each: {record.departures}",
    "  Score: {record.score()}",
    "",
    record.verdict().text,
  ]
}

fn pass_year(edit game: Game) -> Lines {
  var lines: Lines = ["A YEAR GOES BY"]
  for at, item in game.begin_next_year() { lines += hanging("  ", describe_news(item, at)) }
  lines.push("")
  lines + monday(game)
}

// `turn` varies the wording from one item to the next.
fn describe_news(news: News, turn: Size) -> Text {
  match news {
    :left_town(household) => {
      "The {household.family.plural_name()} give up on the town, and leave {household.home.address()}."
    }
    :arrived(household) => {
      "The {household.family.plural_name()} come to town, and take {household.home.address()}."
    }
    :life(family, event) => "The {family.plural_name()} {describe_life_event(event, turn)}."
  }
}

const reasons_to_grow: List<Text> = [
  "have a baby",
  "take in a grandmother",
  "have a wedding",
  "get a cousin who came for a weekend",
]

const reasons_to_shrink: List<Text> = [
  "send a daughter to college",
  "lose a son to the navy",
  "finally see an uncle off",
]

fn describe_life_event(event: LifeEvent, turn: Size) -> Text {
  match event {
    :grew => "{reasons_to_grow[turn % reasons_to_grow.size]}, and need a room more"
    :shrank => "{reasons_to_shrink[turn % reasons_to_shrink.size]}, and need a room less"
    :new_job(district) => "find a new job in {district.title}"
  }
}
