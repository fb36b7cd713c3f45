// Finds whole chains and circles of new moves, and ranks them.
part proofs/stuck, proofs/ways

import ./chains { Chain, find_chains, is_chain }
import ./chance { Chance }
import ./game { Game }
import ./homes { Home }
import ./plans { plan_of }
import ./score { departure_penalty }
import ./seasons { is_badly_housed }
import ./setbacks { builders_late_one_in, mood }
import ./town { Household, HouseholdId, Town }
import ./way_rules { are_same_moves, is_worth_more, leaves_off_no_better, prize_of }

pub const max_moves = 4
pub const list_size = 5

pub data Move { household: HouseholdId, home: Home }

// Each move is into the home of the household that moves next.
pub data Way {
  moves: List<Move>,
  wait: Wait,
  grumbles_fewer: Int,
  households_kept: Int,
  chance: Chance,
}

// What a way's last move waits for: the approved moves of the households `ahead`, nearest first,
// and then a vacancy. With no vacancy, they close a circle.
pub data Wait { ahead: List<HouseholdId>, vacancy: Home? }

pub fn Way.is_circle(self) -> Bool { @wait.vacancy is none }

// The most moves that a way can have just now.
pub fn move_limit(game: Game) -> Int {
  if game.phase is :friday { min(max_moves, game.arranged.approvals_left) } else { max_moves }
}

// The ways of greatest worth, best first. With `first`, only those that begin with that household.
pub fn best(game: Game, first: HouseholdId?) -> List<Way> {
  claim are_ways(game, result)
  claim leaves_off_no_better(find_all(game, first), result)

  pick(find_all(game, first), game.town)
}

// A circle is found once for each household that it helps.
fn find_all(game: Game, first: HouseholdId?) -> List<Way> {
  claim are_ways(game, result)

  // No way is missed.
  claim every moves: List<Move>, ahead: List<HouseholdId> {
    if game.desk().is_way(moves, ahead) and (first is none or first == moves[0].household) {
      has_way(result, moves)
    }
  }

  var found = List<Way>()
  for id, household in game.town.households {
    invariant every moves: List<Move>, ahead: List<HouseholdId> {
      if game.desk().is_way(moves, ahead)
          and (first is none or first == moves[0].household)
          and moves[0].household < id {
        has_way(found, moves)
      }
    }

    if (first is none or first == id) and household.offer is none and not game.has_backed_out(id) {
      search(game, [], id, edit found)
    }
  }

  found
}

// Adds every way that begins with `earlier`, and goes on with a move of this household's.
fn search(game: Game, earlier: [Move], id: HouseholdId, edit found: List<Way>) {
  proved require game.desk().goes_next(earlier, id)
  proved require are_ways(game, found)
  claim are_ways(game, found) and loses_none(old found, found)
  claim every home in game.town.homes { covers(game, found, earlier, Move { household: id, home }) }

  if earlier.size >= move_limit(game) { return }
  town = game.town
  for at, home in town.homes {
    invariant are_ways(game, found) and loses_none(old found, found)
    invariant every done in town.homes[..at] {
      covers(game, found, earlier, Move { household: id, home: done })
    }

    if earlier.is_empty() and town.households[id].gain(home) <= 0 { continue }
    if town.objection(id, home) is not none or game.has_staying_tenant(home) { continue }
    if earlier.any(move => move.home == home) { continue }

    moves = earlier + [Move { household: id, home }]
    first = moves[0].household
    spec before = found
    prove game.desk().accepts(Move { household: id, home })
    prove game.desk().begins_way(moves)
    if town.tenant(home) is some(next) and next != first and town.households[next].offer is none {
      search(game, moves, next, edit found)
    } else if wait_for(game, home, first) is some(wait) {
      found.push(weigh(game, moves, wait))
      prove found[found.size - 1].moves == moves
      prove has_way(found, moves)
    }

    prove loses_none(before, found)
    proof move_is_covered(game, found, earlier, Move { household: id, home })
  }
}

// Whether the move is stuck once it's approved, in place of any other that its household has.
pub fn would_be_stuck(game: Game, id: HouseholdId, home: Home) -> Bool {
  // Another household's promise could lead round a circle forever.
  require (game.town.next_tenant(home) else id) == id

  wait_for(game, home, id) is none
}

// `after` is the game's town, with just this one promise made.
pub spec fn is_approved(game: Game, id: HouseholdId, home: Home, after: Town) -> Bool {
  id < game.town.households.size and plan_of(after) == plan_of(game.town).with_offer(id, home)
}

// A move is called stuck exactly when approving it would put it in one of the plan's stuck chains.
pub proof fn stuck_agrees_with_plan(game: Game, id: HouseholdId, home: Home, after: Town) {
  require is_approved(game, id, home, after)
  claim would_be_stuck(game, id, home)
    == any chain in find_chains(after) { chain.kind is :stuck and chain.movers.has(id) }

  prove every chain in find_chains(after) {
    if chain.movers.has(id) { (chain.kind is :stuck) == has_no_way_out(game, id, home) }
  } by {
    if chain.movers.find(id) is some(at) {
      if chain.kind is :stuck {
        prove every ahead: List<HouseholdId> { not game.desk().leads_out(home, ahead, id) } by {
          stuck_chain_has_no_way_out(game, home, after, chain, at, ahead)
        }
      } else {
        other_chain_leads_out(game, home, after, chain, at)
      }
    }
  }
}

// Follows the approved moves from a way's last home. Returns none if they're stuck.
fn wait_for(game: Game, last_home: Home, first: HouseholdId) -> Wait? {
  claim if result is some(wait) { game.desk().leads_out(last_home, wait.ahead, first) }
  claim every others: List<HouseholdId> {
    if game.desk().leads_out(last_home, others, first) { result is not none }
  }

  town = game.town
  var ahead = List<HouseholdId>(), home = last_home
  while town.tenant(home) is some(id) {
    invariant game.desk().are_ahead(last_home, ahead)
    invariant home == game.desk().home_after(last_home, ahead, ahead.size)
    invariant every others: List<HouseholdId> {
      if game.desk().leads_out(last_home, others, first) {
        ahead.size <= others.size and home == game.desk().home_after(last_home, others, ahead.size)
      }
    }

    if id == first { return Wait { ahead, vacancy: none } }
    home = try town.households[id].offer
    ahead.push(id)
  }

  if town.unfinished.has(home) { none } else { Wait { ahead, vacancy: home } }
}

fn weigh(game: Game, moves: [Move], wait: Wait) -> Way {
  households = game.town.households
  Way {
    moves,
    wait,
    grumbles_fewer: moves.sum(move => households[move.household].gain(move.home)),
    households_kept: moves.count(move => {
      mover = households[move.household]
      game.might_leave(mover) and not is_badly_housed(Household { ..mover, home: move.home })
    }),
    chance: chance.of_avoiding(risks(game, moves, wait)),
  }
}

// Each setback that would upset the moves, as once in how many Fridays it comes.
fn risks(game: Game, moves: [Move], wait: Wait) -> List<Int> {
  if game.phase is :friday { return [] }
  households = game.town.households
  moods = moves.map(move => mood(households[move.household], move.home))
    + wait.ahead.map(id => mood(households[id], households[id].destination()))
  var odds = moods.map(each => each.backs_out_one_in)
  if wait.vacancy is some(home) and game.arranged.new_homes.has(home) {
    odds.push(builders_late_one_in)
  }

  odds
}

// Makes a list of the best of them, each with different moves.
fn pick(take left: List<Way>, town: Town) -> List<Way> {
  claim result.size <= 5 and every way in result { (old left).has(way) }
  claim leaves_off_no_better(old left, result)

  var listed = List<Way>()
  while listed.size < list_size and not left.is_empty() {
    invariant every way in old left {
      left.has(way) or any other in listed { are_same_moves(way.moves, other.moves) }
    }

    invariant every way in left {
      every other in listed { not is_worth_more(way, other) }
    }

    top = copy left[first_in_rank(left, town)]
    left.retain(way => not way.has_same_moves(top))
    listed.push(top)
  }

  listed
}

fn first_in_rank(found: [Way], town: Town) -> Size {
  proved require not found.is_empty()
  claim result < found.size and every way in found { not is_worth_more(way, found[result]) }

  var top: Size = 0
  for at, way in found {
    if way.ranks_above(found[top], town) {
      prove every seen in found[..at] { not is_worth_more(seen, way) } by {
        worth_is_ordered(seen, found[top], way)
      }

      top = at
    }
  }

  top
}

// What the way is worth if it comes off.
fn Way.prize(self) -> Int { @grumbles_fewer + departure_penalty * @households_kept }

fn Way.ranks_above(self, other: Way, town: Town) -> Bool {
  claim if result { not is_worth_more(other, self) } else { not is_worth_more(self, other) }

  order = @chance.compare_worth(@prize(), other.chance, other.prize())
  if order != 0 { return order > 0 }
  (@moves.size, @home_numbers(town)) < (other.moves.size, other.home_numbers(town))
}

// The first household's own home, and then each new home in turn.
fn Way.home_numbers(self, town: Town) -> List<Size> {
  [town.households[@moves[0].household].home.number] + @moves.map(move => move.home.number)
}

fn Way.has_same_moves(self, other: Way) -> Bool {
  claim result == are_same_moves(@moves, other.moves)

  @moves.size == other.moves.size and @moves.all(move => other.moves.has(move))
}
