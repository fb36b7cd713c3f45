// A slow model of `ways`. It tries every move through `approve`, and reads the outcome off the
// plan. It shares none of the real search, odds or ranking.
import big { Integer }
import /src/chains { Chain, find_chains }
import /src/game { Game }
import /src/screens
import /src/town { HouseholdId }

// `moves` has a "NAME HOME" for each move, and `figures` is the heading from "a chain" on.
// `worth` is a fraction's numerator, whose denominator is the same for every way in the town.
pub data Found {
  first: HouseholdId,
  moves: List<Text>,
  figures: Text,
  worth: Integer,
  numbers: List<Size>,
}

// Every way there is, best first. A circle is here once for each household that can begin it.
pub fn every_way(game: Game) -> List<Found> {
  var found = List<Found>()
  requests = screens.requests(game).join("\n")
  for id, household in game.town.households {
    if household.offer is none { try_homes(game, [id], requests, edit found) }
  }

  found.sort_by(way => (way.moves.size, copy way.numbers))
  found.sort_with((a, b) => a.worth.compare(b.worth) > 0)
  found
}

// All of the movers but the last are approved already.
fn try_homes(game: Game, movers: [HouseholdId], requests: Str, edit found: List<Found>) {
  id = movers[movers.size - 1]
  for home in game.town.homes {
    if game.town.households[id].gain(home) < if movers.size == 1 { 1 } else { 0 } { continue }
    var after = copy game
    after.approve(id, home) catch _ { continue }

    if after.town.tenant(home) is some(next) and after.town.households[next].offer is none {
      if movers.size < 4 { try_homes(after, movers + [next], requests, edit found) }
    } else {
      chain = find_chains(after.town).first_where(each => each.movers.has(id))
        else panic("every mover is in a chain")
      if chain.kind is not :stuck { found.push(judge(after, movers, chain, requests)) }
    }
  }
}

fn judge(after: Game, movers: [HouseholdId], chain: Chain, requests: Str) -> Found {
  households = after.town.households
  var fewer = 0, kept = 0
  for id in movers {
    mover = households[id]
    left = mover.family.grumbles(mover.destination())
    fewer += mover.grumbles() - left
    if requests.contains(" {mover.family.name} *") and left <= 1 { kept += 1 }
  }

  (wins, out_of) = odds(after, movers[0], chain)
  var percent = 100
  while wins.mul_int(200).compare(out_of.mul_int(2 * percent - 1)) < 0 { percent -= 1 }

  var figures: Text = if chain.kind is :circle { "a circle: " } else { "a chain: " }
  figures += if fewer == 1 { "1 grumble fewer, " } else { "{fewer} grumbles fewer, " }
  if kept == 1 { figures += "1 household kept, " }
  if kept > 1 { figures += "{kept} households kept, " }
  Found {
    first: movers[0],
    moves: movers.map(id => {
      "{households[id].family.name} {households[id].destination().address()}"
    }),
    figures: "{figures}{percent}% sure.",
    worth: wins.mul_int(fewer + 10 * kept),
    numbers: [households[movers[0]].home.number]
      + movers.map(id => households[id].destination().number),
  }
}

// The first household's move takes all of its circle, or all that the plan shows before it.
fn odds(after: Game, first: HouseholdId, chain: Chain) -> (Integer, Integer) {
  place = chain.movers.find(first) else panic("a way is all in one chain")
  needed = if chain.kind is :circle { chain.movers[..] } else { chain.movers[..place + 1] }
  var wins = Integer.from_int(1), out_of = Integer.from_int(1)
  if after.phase is :friday { return (wins, out_of) }

  for id, household in after.town.households {
    home = household.destination()
    in_120 = if needed.has(id) { [80, 105, 114][min(household.gain(home), 2)] } else { 120 }
    in_6 = if needed.has(id) and after.arranged.new_homes.has(home) { 5 } else { 6 }
    wins = wins.mul_int(in_120 * in_6)
    out_of = out_of.mul_int(120 * 6)
  }

  (wins, out_of)
}

// The five that a list should have, out of these.
pub fn top_five(found: [Found]) -> List<Found> {
  var seen = Set<List<Text>>()
  found.filter(way => seen.add(way.moves.sorted())).first_items(5)
}
