// Says what an order has done. Each of these sees the game as the order left it.
import ./game { CalledOff, Game }
import ./homes { Home }
import ./plan_screen
import ./stuck { would_be_stuck }
import ./town { HouseholdId }
import ./wording { Lines, crowns, describe_size, describe_tenant, paragraph, plural_name }

pub fn approved(game: Game, id: HouseholdId, home: Home) -> Lines {
  town = game.town
  old_home = town.households[id].home
  var text = "The {plural_name(town, id)} are promised {home.address()}"
  if would_be_stuck(town, id, home) {
    text += ", where {describe_tenant(town, id, home)}"
    if not town.comes_free(home) { text += " but have no move approved" }
  }

  text += ". That frees {old_home.address()}"
  if town.next_tenant(old_home) is some(next) { text += " for the {plural_name(town, next)}" }
  paragraph("{text}.{describe_approvals_left(game)}")
}

pub fn way_taken(game: Game, number: Int) -> Lines {
  paragraph("Way {number} is approved.{describe_approvals_left(game)}") + plan_screen.plan(game)
}

// A sentence to add on Friday, with the space before it.
fn describe_approvals_left(game: Game) -> Text {
  if game.phase is not :friday { return "" }
  " You have {game.arranged.approvals_left.with_noun("approval")} left."
}

pub fn canceled(game: Game, id: HouseholdId, is_day_longer: Bool) -> Lines {
  town = game.town
  home = town.households[id].home
  var text = "The {plural_name(town, id)} will stay in {home.address()}."
  if town.next_tenant(home) is some(next) {
    text += " That leaves the {plural_name(town, next)} stuck."
  }

  if is_day_longer {
    text += " That makes the day longer. {plan_screen.forecast(game)}"
  }

  paragraph(text)
}

pub fn work_started(game: Game, home: Home) -> Lines {
  size = describe_size(home)
  ["Work starts on {home.address()}, with {size}. You have {crowns(game.cash)} left."]
}

pub fn work_stopped(game: Game, called_off: CalledOff) -> Lines {
  paragraph(
    "Work stops on {called_off.home.address()}. You get {crowns(called_off.refund)} back, and have"
      + " {game.cash.with_commas()}."
  )
}
