// Finds whole chains and circles of new moves, and ranks them.
part proofs/ways

import ./chance { Chance }
import ./game { Game }
import ./homes { Home }
import ./plans { plan_of }
import ./score { departure_penalty }
import ./seasons { is_badly_housed }
import ./setbacks { builders_late_one_in, mood }
import ./stuck { Wait, wait_for }
import ./town { Household, HouseholdId, Town }
import ./way_rules { are_same_moves, is_worth_more, leaves_off_no_better, prize_of }

pub const max_moves = 4
pub const list_size = 5

pub data Move { household: HouseholdId, home: Home }

// Each move is into the home of the household that moves next, and `wait` is the last move's.
pub data Way {
  moves: List<Move>,
  wait: Wait,
  grumbles_fewer: Int,
  households_kept: Int,
  chance: Chance,
}

pub fn Way.is_circle(self) -> Bool { @wait.vacancy is none }

// The most moves that a way can have just now.
pub fn move_limit(game: Game) -> Int {
  if game.phase is :friday { min(max_moves, game.arranged.approvals_left) } else { max_moves }
}

// The ways of greatest worth, best first. With `first`, only those that begin with that household.
pub fn best(game: Game, first: HouseholdId?) -> List<Way> {
  claim are_ways(game, result)
  claim leaves_off_no_better(find_all(game, first), result)

  pick(find_all(game, first), game.town)
}

// A circle is found once for each household that it helps.
fn find_all(game: Game, first: HouseholdId?) -> List<Way> {
  claim are_ways(game, result)

  // No way is missed.
  claim every moves: List<Move>, ahead: List<HouseholdId> {
    if game.desk().is_way(moves, ahead) and (first is none or first == moves[0].household) {
      has_way(result, moves)
    }
  }

  var found = List<Way>()
  for id, household in game.town.households {
    invariant every moves: List<Move>, ahead: List<HouseholdId> {
      if game.desk().is_way(moves, ahead)
          and (first is none or first == moves[0].household)
          and moves[0].household < id {
        has_way(found, moves)
      }
    }

    if (first is none or first == id) and household.offer is none and not game.has_backed_out(id) {
      search(game, [], id, edit found)
    }
  }

  found
}

// Adds every way that begins with `earlier`, and goes on with a move of this household's.
fn search(game: Game, earlier: [Move], id: HouseholdId, edit found: List<Way>) {
  proved require game.desk().goes_next(earlier, id)
  proved require are_ways(game, found)
  claim are_ways(game, found) and loses_none(old found, found)
  claim every home in game.town.homes { covers(game, found, earlier, Move { household: id, home }) }

  if earlier.size >= move_limit(game) { return }
  town = game.town
  for at, home in town.homes {
    invariant are_ways(game, found) and loses_none(old found, found)
    invariant every done in town.homes[..at] {
      covers(game, found, earlier, Move { household: id, home: done })
    }

    if earlier.is_empty() and town.households[id].gain(home) <= 0 { continue }
    if town.objection(id, home) is not none or game.has_staying_tenant(home) { continue }
    if earlier.any(move => move.home == home) { continue }

    moves = earlier + [Move { household: id, home }]
    first = moves[0].household
    spec before = found
    prove game.desk().accepts(Move { household: id, home })
    prove game.desk().begins_way(moves)
    if town.tenant(home) is some(next) and next != first and town.households[next].offer is none {
      search(game, moves, next, edit found)
    } else if wait_for(town, home, first) is some(wait) {
      found.push(weigh(game, moves, wait))
      prove found[found.size - 1].moves == moves
      prove has_way(found, moves)
    }

    prove loses_none(before, found)
    proof move_is_covered(game, found, earlier, Move { household: id, home })
  }
}

fn weigh(game: Game, moves: [Move], wait: Wait) -> Way {
  households = game.town.households
  Way {
    moves,
    wait,
    grumbles_fewer: moves.sum(move => households[move.household].gain(move.home)),
    households_kept: moves.count(move => {
      mover = households[move.household]
      game.might_leave(mover) and not is_badly_housed(Household { ..mover, home: move.home })
    }),
    chance: chance.of_avoiding(risks(game, moves, wait)),
  }
}

// Each setback that would upset the moves, as once in how many Fridays it comes.
fn risks(game: Game, moves: [Move], wait: Wait) -> List<Int> {
  if game.phase is :friday { return [] }
  households = game.town.households
  moods = moves.map(move => mood(households[move.household], move.home))
    + wait.ahead.map(id => mood(households[id], households[id].destination()))
  var odds = moods.map(each => each.backs_out_one_in)
  if wait.vacancy is some(home) and game.arranged.new_homes.has(home) {
    odds.push(builders_late_one_in)
  }

  odds
}

// Makes a list of the best of them, each with different moves.
fn pick(take left: List<Way>, town: Town) -> List<Way> {
  claim result.size <= 5 and every way in result { (old left).has(way) }
  claim leaves_off_no_better(old left, result)

  var listed = List<Way>()
  while listed.size < list_size and not left.is_empty() {
    invariant every way in old left {
      left.has(way) or any other in listed { are_same_moves(way.moves, other.moves) }
    }

    invariant every way in left {
      every other in listed { not is_worth_more(way, other) }
    }

    top = copy left[first_in_rank(left, town)]
    left.retain(way => not way.has_same_moves(top))
    listed.push(top)
  }

  listed
}

fn first_in_rank(found: [Way], town: Town) -> Size {
  proved require not found.is_empty()
  claim result < found.size and every way in found { not is_worth_more(way, found[result]) }

  var top: Size = 0
  for at, way in found {
    if way.ranks_above(found[top], town) {
      prove every seen in found[..at] { not is_worth_more(seen, way) } by {
        worth_is_ordered(seen, found[top], way)
      }

      top = at
    }
  }

  top
}

// What the way is worth if it comes off.
fn Way.prize(self) -> Int { @grumbles_fewer + departure_penalty * @households_kept }

fn Way.ranks_above(self, other: Way, town: Town) -> Bool {
  claim if result { not is_worth_more(other, self) } else { not is_worth_more(self, other) }

  order = @chance.compare_worth(@prize(), other.chance, other.prize())
  if order != 0 { return order > 0 }
  (@moves.size, @home_numbers(town)) < (other.moves.size, other.home_numbers(town))
}

// The first household's own home, and then each new home in turn.
fn Way.home_numbers(self, town: Town) -> List<Size> {
  [town.households[@moves[0].household].home.number] + @moves.map(move => move.home.number)
}

fn Way.has_same_moves(self, other: Way) -> Bool {
  claim result == are_same_moves(@moves, other.moves)

  @moves.size == other.moves.size and @moves.all(move => other.moves.has(move))
}
