// What the player can look at while planning.
import ./commands { Verb }
import ./game { Game, builds_per_year }
import ./homes { Home, max_rooms }
import ./prices
import ./score { Verdict, departure_penalty, years_in_office }
import ./setbacks { mood }
import ./town { Household, HouseholdId, Town }
import ./ways
import ./wording {
  Lines, clock, columns, complaints, describe_needs, describe_promised, describe_size,
  describe_staying, describe_tenant, describe_unfinished, paragraph, paragraphs, plural_name,
}

pub fn welcome(seed: Int) -> Lines {
  paragraphs([
    "EVERYBODY MOVES ON SATURDAY (town {seed})",
    "Every lease in town ends on the same Saturday, and you run the housing office for the next"
      + " {years_in_office} years. Nobody can unload until the people before them are out, so one"
      + " empty home can set a whole chain moving, and one change of heart can stop it.",
    "Leave as few grumbles as you can. Start with offers, and type help for the rest.",
  ])
}

pub fn farewell() -> Lines { ["You leave the keys on the desk."] }

pub fn help() -> Lines {
  var lines = columns(Verb.all.map(verb => [verb.usage(), verb.summary]))
  lines.push("")
  lines + paragraphs([
    "Harbor, Market and Orchard lie along one road. A household grumbles twice for each missing"
      + " room, once for each spare room, and once for each district between home and work. It"
      + " will take any home that's no worse, but the less it gains, the likelier it is to back"
      + " out on Friday. Two Saturdays in a row with 2 grumbles or more, and it leaves town.",
    "A way is a whole chain or circle of up to {ways.max_moves} new moves. Its worth is the grumbles"
      + " that it ends, plus {departure_penalty} for each starred household that it keeps in town,"
      + " all times its chance of getting through Friday. Type ways for the best {ways.list_size},"
      + " and take to approve one. The list lasts until a promise changes, you build, you call off"
      + " an apartment that it needs, or the day ends.",
    "You get {prices.yearly_grant} crowns a year, and keep what you don't spend. A van costs"
      + " {prices.van_price} and storage {prices.storage_price}. You can build {builds_per_year}"
      + " apartments a year, from {prices.building_price(1)} for 1 room to"
      + " {prices.building_price(max_rooms)} for {max_rooms}. Overtime is"
      + " {prices.overtime_per_half_hour} a half hour from {clock(prices.overtime_start)}, and"
      + " everyone has to be in by midnight.",
    "Your score is the grumbles left on each Saturday night, plus {departure_penalty} for each"
      + " household that leaves. Finish on {Verdict.statue.worst_score} or less, and you get a statue.",
  ])
}

pub fn homes(town: Town) -> Lines {
  var rows: List<List<Text>> = [["Home", "Size", "Tenant", "Wants", "Grumbles"]]
  for home in town.homes {
    var row: List<Text> = [home.address(), describe_size(home)]
    if town.tenant(home) is some(id) {
      household = town.households[id]
      row += [household.family.name, describe_needs(household.family), "{household.grumbles()}"]
    } else {
      row.push(if town.unfinished.has(home) { "(unfinished)" } else { "(empty)" })
    }

    rows.push(row)
  }

  columns(rows)
}

pub fn requests(game: Game) -> Lines {
  waiting = game.town.households.filter(household => household.grumbles() > 0)
  if waiting.is_empty() { return ["Nobody has asked to move."] }

  var rows: List<List<Text>> = [["Household", "Home", "Wants", "Grumbles", "Offer"]]
  for household in waiting.sorted_by(each => (-each.grumbles(), each.home.number)) {
    rows.push([
      household.family.name + if game.might_leave(household) { " *" } else { "" },
      household.home.address(),
      describe_needs(household.family),
      "{household.grumbles()}: {complaints(household.family, household.home)}",
      describe_offer(game, household),
    ])
  }

  var lines = columns(rows)
  if waiting.any(household => game.might_leave(household)) {
    var warning = "  * will leave town"
    if game.phase is not :sunday {
      warning += ", unless Saturday brings them down to 1 grumble or none"
    }

    lines.push(warning)
  }

  lines
}

fn describe_offer(game: Game, household: Household) -> Text {
  if game.has_staying_tenant(household.home) {
    "staying"
  } else {
    household.offer?.address() else ""
  }
}

data Offer { id: HouseholdId, home: Home, gain: Int }

// Every offer that a household would accept, of a finished home that isn't promised and has no
// tenant who's staying. The most helpful come first.
fn open_offers(game: Game) -> List<Offer> {
  town = game.town
  var offers = List<Offer>()
  for home in town.homes {
    if game.has_staying_tenant(home) { continue }
    for id, household in town.households {
      if game.has_backed_out(id) { continue }
      if household.offer != home and town.objection(id, home) is none {
        offers.push(Offer { id, home, gain: household.gain(home) })
      }
    }
  }

  offers.sorted_by(offer => -offer.gain)
}

fn offer_table(town: Town, offers: [Offer]) -> Lines {
  var rows: List<List<Text>> = [["Household", "From", "To", "Grumbles", "Mood", "Where"]]
  for offer in offers {
    household = town.households[offer.id]
    rows.push([
      household.family.name,
      household.home.address(),
      offer.home.address(),
      "{household.grumbles()} -> {household.family.grumbles(offer.home)}",
      mood(household, offer.home).name,
      describe_tenant(town, offer.id, offer.home),
    ])
  }

  columns(rows)
}

// The moves that would start a chain or lengthen one, and the swaps that would help both sides.
pub fn suggested_offers(game: Game) -> Lines {
  game.check_can_approve()
  town = game.town
  helpful =
    open_offers(game).filter(offer => offer.gain > 0 and town.households[offer.id].offer is none)
  into_free_homes = helpful.filter(offer => town.comes_free(offer.home))
  var lines = if into_free_homes.is_empty() {
    paragraph(
      "No free home would help anyone who's still waiting. Try ways to look for a circle, or"
        + " offers HOME to see who'd move as a favor."
    )
  } else {
    offer_table(town, into_free_homes)
  }

  if game.has_approvals_for(moves: 2) { lines += suggest_swaps(town, helpful) }
  lines
}

fn suggest_swaps(town: Town, helpful: [Offer]) -> Lines {
  var lines = Lines()
  for at, first in helpful {
    for second in helpful[at + 1..] {
      if town.tenant(first.home) == second.id and town.tenant(second.home) == first.id {
        lines.push(
          "The {plural_name(town, first.id)} in {second.home.address()} and the"
            + " {plural_name(town, second.id)} in {first.home.address()} would both gain by a swap."
        )
      }
    }
  }

  lines
}

pub fn offers_to_household(game: Game, id: HouseholdId) -> Lines {
  game.check_can_approve()
  town = game.town
  offers = open_offers(game).filter(offer => offer.id == id)
  if not offers.is_empty() { return offer_table(town, offers) }

  household = town.households[id]
  name = plural_name(town, id)
  out_of_reach = town.homes.filter(home => {
    home != household.home and household.offer != home and household.gain(home) >= 0
  })

  if out_of_reach.is_empty() or game.has_backed_out(id) {
    return ["There's no other home that the {name} would take."]
  }

  addresses = out_of_reach.map(home => home.address()).join(", ")
  reasons = if out_of_reach.any(home => game.has_staying_tenant(home)) {
    "promised, unfinished or kept by a household that's staying"
  } else {
    "promised or unfinished"
  }

  paragraph("Every other home that the {name} would take is {reasons}: {addresses}.")
}

pub fn offers_of_home(game: Game, home: Home) -> Lines {
  game.check_can_approve()
  town = game.town
  if town.unfinished.has(home) { return [describe_unfinished(home)] }
  if game.staying_tenant(home) is some(id) { return [describe_staying(town, id)] }
  if town.next_tenant(home) is some(id) { return [describe_promised(town, id, home)] }

  offers = open_offers(game).filter(offer => offer.home == home)
  if offers.is_empty() { return ["Nobody would move to {home.address()}."] }
  offer_table(town, offers)
}
