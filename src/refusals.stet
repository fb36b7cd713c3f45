// Says why a line wasn't understood, or why an order can't be carried out.
import ./commands { Mistake }
import ./day { max_vans }
import ./game { Game, Refusal, builds_per_year }
import ./homes { Home, max_rooms }
import ./plan_screen
import ./town { HouseholdId, Objection, Town }
import ./wording {
  complaints, crowns, describe_promised, describe_staying, describe_unfinished, plural_name,
}

pub fn explain_mistake(mistake: Mistake) -> Text {
  match mistake {
    :unknown_verb => "That isn't a command. Type help for the list."
    :usage(verb) => "Type it like this: {verb.usage()}"
    :unknown_household => "No household has that name. Type homes for the list."
    :unknown_home => "No home has that address. Type homes for the list."
    :unknown_district => "The districts are Harbor, Market and Orchard."
    :bad_rooms => "An apartment has from 1 to {max_rooms} rooms."
    :bad_van_count => "You can hire from 0 to {max_vans} vans."
  }
}

pub fn explain_refusal(game: Game, refusal: Refusal) -> Text {
  match refusal {
    :bad_offer(id, home, objection) => explain_objection(game.town, id, home, objection)
    :not_moving(id) => "The {plural_name(game.town, id)} have no move to cancel."
    :cannot_afford(price) => "That takes {crowns(price)}, and you have {game.cash.with_commas()}."
    :office_closed => "The office is closed on Sunday. Type next to go on."
    :builders_busy => "The builders can only finish {builds_per_year} apartments a year."
    :too_late_to_build => "Nobody can build an apartment overnight."
    :nothing_being_built => "No apartment is being built."
    :too_late_to_unbuild => "It's too late to call off the builders."
    :apartment_promised(id, home) => {
      "{describe_promised(game.town, id, home)} Cancel their move first."
    }
    :backed_out(id) => "The {plural_name(game.town, id)} have made up their minds for this year."
    :already_promised(id, home) => {
      "The {plural_name(game.town, id)} are already promised {home.address()}."
    }
    :tenant_staying(tenant) => describe_staying(game.town, tenant)
    :no_approvals_left => "It's too late at night to call anyone else."
    :no_list => "There's no list to take from. Type ways for one."
    :no_such_way => "The list has no such way."
    :cannot_begin(obstacle) => "Saturday can't begin. {plan_screen.explain_obstacle(obstacle)}"
    :cannot_afford_overtime(price) => {
      "Saturday can't begin. Overtime would take {crowns(price)}, and you have {game.cash.with_commas()}."
        + " Cancel a move to shorten the day."
    }
  }
}

fn explain_objection(town: Town, id: HouseholdId, home: Home, objection: Objection) -> Text {
  match objection {
    :lives_there => "The {plural_name(town, id)} already live in {home.address()}."
    :unfinished => describe_unfinished(home)
    :suits_worse => {
      reasons = complaints(town.households[id].family, home)
      "The {plural_name(town, id)} would rather stay than take {home.address()}: {reasons}."
    }
    :promised_to(other) => describe_promised(town, other, home)
  }
}
