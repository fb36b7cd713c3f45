// Answers each line that the player types.
import ./calendar
import ./commands { Command, Mistake }
import ./day { Equipment, max_vans }
import ./game { Game, Refusal, builds_per_year }
import ./homes { Home, max_rooms }
import ./plan_screen
import ./screens
import ./stuck { would_be_stuck }
import ./town { HouseholdId, Objection, Town }
import ./wording {
  Lines, complaints, crowns, describe_size, describe_staying, describe_tenant, paragraph,
  plural_name,
}

pub data Reply { lines: Lines, is_last: Bool = false }

pub fn respond(edit game: Game, line: Str) -> Reply {
  command = commands.parse(line, game.town) catch mistake {
    return Reply { lines: paragraph(explain_mistake(mistake)) }
  }

  lines = obey(edit game, command) catch refusal { paragraph(explain_refusal(game, refusal)) }
  Reply { lines, is_last: command is :quit or game.record.is_complete() }
}

fn obey(edit game: Game, command: Command) -> Lines {
  match command {
    :requests => screens.requests(game)
    :homes => screens.homes(game.town)
    :suggested_offers => screens.suggested_offers(game)
    :offers_to_household(id) => screens.offers_to_household(game, id)
    :offers_of_home(home) => screens.offers_of_home(game, home)
    :ways(first) => {
      game.list_ways(first)
      plan_screen.way_list(game, first)
    }
    :take_way(number) => {
      game.take_way(number)
      paragraph("Way {number} is approved.{describe_approvals_left(game)}") + plan_screen.plan(game)
    }
    :approve(id, home) => {
      game.approve(id, home)
      paragraph(confirm_approval(game, id, home) + describe_approvals_left(game))
    }
    :cancel(id) => {
      is_day_longer = game.cancel(id)
      var text = confirm_cancellation(game.town, id)
      if is_day_longer {
        text += " That makes the day longer. {plan_screen.forecast(game)}"
      }

      paragraph(text)
    }
    :build(district, rooms) => {
      home = game.build(district, rooms)
      [
        "Work starts on {home.address()}, with {describe_size(home)}. You have {crowns(game.cash)} left.",
      ]
    }
    :unbuild => {
      stopped = game.unbuild()
      paragraph(
        "Work stops on {stopped.home.address()}. You get {crowns(stopped.refund)} back, and have"
          + " {game.cash.with_commas()}."
      )
    }
    :vans(vans) => {
      game.hire(Equipment { ..game.arranged.equipment, vans })
      plan_screen.outlook(game)
    }
    :storage(has_storage) => {
      game.hire(Equipment { ..game.arranged.equipment, has_storage })
      plan_screen.outlook(game)
    }
    :plan => plan_screen.plan(game)
    :next => calendar.advance(edit game)
    :help => screens.help()
    :quit => ["You leave the keys on the desk."]
  }
}

fn confirm_approval(game: Game, id: HouseholdId, home: Home) -> Text {
  town = game.town
  old_home = town.households[id].home
  var text = "The {plural_name(town, id)} are promised {home.address()}"
  if would_be_stuck(town, id, home) {
    text += ", where {describe_tenant(town, id, home)}"
    if not town.comes_free(home) { text += " but have no move approved" }
  }

  text += ". That frees {old_home.address()}"
  if town.next_tenant(old_home) is some(next) { text += " for the {plural_name(town, next)}" }
  text + "."
}

// A sentence to add on Friday, with the space before it.
fn describe_approvals_left(game: Game) -> Text {
  if game.phase is not :friday { return "" }
  " You have {game.arranged.approvals_left.with_noun("approval")} left."
}

fn confirm_cancellation(town: Town, id: HouseholdId) -> Text {
  home = town.households[id].home
  text = "The {plural_name(town, id)} will stay in {home.address()}."
  next = town.next_tenant(home) else return text
  "{text} That leaves the {plural_name(town, next)} stuck."
}

fn explain_mistake(mistake: Mistake) -> Text {
  match mistake {
    :unknown_verb => "That isn't a command. Type help for the list."
    :usage(verb) => "Type it like this: {verb.usage()}"
    :unknown_household => "No household has that name. Type homes for the list."
    :unknown_home => "No home has that address. Type homes for the list."
    :unknown_district => "The districts are Harbor, Market and Orchard."
    :bad_rooms => "An apartment has from 1 to {max_rooms} rooms."
    :bad_van_count => "You can hire from 0 to {max_vans} vans."
  }
}

fn explain_refusal(game: Game, refusal: Refusal) -> Text {
  match refusal {
    :bad_offer(id, home, objection) => explain_objection(game.town, id, home, objection)
    :not_moving(id) => "The {plural_name(game.town, id)} have no move to cancel."
    :cannot_afford(price) => "That takes {crowns(price)}, and you have {game.cash.with_commas()}."
    :office_closed => "The office is closed on Sunday. Type next to go on."
    :builders_busy => "The builders can only finish {builds_per_year} apartments a year."
    :too_late_to_build => "Nobody can build an apartment overnight."
    :nothing_being_built => "No apartment is being built."
    :too_late_to_unbuild => "It's too late to call off the builders."
    :apartment_promised(id, home) => {
      "{home.address()} is promised to the {plural_name(game.town, id)}. Cancel their move first."
    }
    :backed_out(id) => "The {plural_name(game.town, id)} have made up their minds for this year."
    :already_promised(id, home) => {
      "The {plural_name(game.town, id)} are already promised {home.address()}."
    }
    :tenant_staying(tenant) => describe_staying(game.town, tenant)
    :no_approvals_left => "It's too late at night to call anyone else."
    :no_list => "There's no list to take from. Type ways for one."
    :no_such_way => "The list has no such way."
    :cannot_begin(obstacle) => "Saturday can't begin. {plan_screen.explain_obstacle(obstacle)}"
    :cannot_afford_overtime(price) => {
      "Saturday can't begin. Overtime would take {crowns(price)}, and you have {game.cash.with_commas()}."
        + " Cancel a move to shorten the day."
    }
  }
}

fn explain_objection(town: Town, id: HouseholdId, home: Home, objection: Objection) -> Text {
  match objection {
    :lives_there => "The {plural_name(town, id)} already live in {home.address()}."
    :unfinished => "{home.address()} won't be finished in time."
    :suits_worse => {
      reasons = complaints(town.households[id].family, home)
      "The {plural_name(town, id)} would rather stay than take {home.address()}: {reasons}."
    }
    :promised_to(other) => "{home.address()} is promised to the {plural_name(town, other)}."
  }
}
