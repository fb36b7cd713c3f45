// Why the search misses no way, and why one pass finds the way of greatest worth.
part of ways

spec fn has_way(found: [Way], moves: [Move]) -> Bool {
  any way in found { way.moves == moves }
}

spec fn are_ways(game: Game, found: [Way]) -> Bool {
  every way in found { game.desk().is_way(way.moves, way.wait.ahead) }
}

spec fn loses_none(before: [Way], after: [Way]) -> Bool {
  every moves: List<Move> {
    if has_way(before, moves) { has_way(after, moves) }
  }
}

// Every way that begins with `earlier` and then this move has been found.
spec fn covers(game: Game, found: [Way], earlier: [Move], move: Move) -> Bool {
  every whole: List<Move>, ahead: List<HouseholdId> {
    if game.desk().is_way(whole, ahead)
        and goes_on(whole, earlier, move.household)
        and whole[earlier.size].home == move.home {
      has_way(found, whole)
    }
  }
}

proof fn move_is_covered(game: Game, found: [Way], earlier: [Move], move: Move) {
  spec moves = earlier + [move]

  require if game.town.tenant(move.home) is some(next)
      and next != moves[0].household
      and game.town.households[next].offer is none {
    every home in game.town.homes { covers(game, found, moves, Move { household: next, home }) }
  } else {
    every ahead: List<HouseholdId> {
      if plan_of(game.town).leads_out(move.home, ahead, moves[0].household) {
        has_way(found, moves)
      }
    }
  }

  claim covers(game, found, earlier, move)

  prove every whole: List<Move>, ahead: List<HouseholdId> {
    if game.desk().is_way(whole, ahead)
        and goes_on(whole, earlier, move.household)
        and whole[earlier.size].home == move.home {
      has_way(found, whole)
    }
  } by {
    way_goes_on_or_ends(game, whole, ahead, earlier, move)
  }
}

// The moves begin with `earlier`, and go on with one of this household's.
spec fn goes_on(moves: [Move], earlier: [Move], id: HouseholdId) -> Bool {
  earlier.size < moves.size
    and moves[..earlier.size] == earlier
    and moves[earlier.size].household == id
}

// A way that begins with `moves` goes on with the last home's tenant if that needs a move, and
// otherwise ends there.
proof fn way_goes_on_or_ends(
  game: Game,
  whole: [Move],
  ahead: [HouseholdId],
  earlier: [Move],
  move: Move,
) {
  require game.desk().is_way(whole, ahead), goes_on(whole, earlier, move.household)
  require whole[earlier.size].home == move.home

  spec moves = earlier + [move]
  claim whole[0] == moves[0]
  claim if game.town.tenant(move.home) is some(next)
      and next != moves[0].household
      and game.town.households[next].offer is none {
    goes_on(whole, moves, next)
  } else {
    whole == moves and plan_of(game.town).leads_out(move.home, ahead, moves[0].household)
  }

  if whole.size == moves.size {
    if ahead.size > 0 {
      prove game.desk().lives_in(ahead[0], move.home)
        and game.town.households[ahead[0]].offer is not none
    }
  }
}

proof fn worth_is_ordered(low: Way, middle: Way, high: Way) {
  require not is_worth_more(low, middle), not is_worth_more(middle, high)
  claim not is_worth_more(low, high)

  chance.worth_is_ordered(
    low.chance,
    prize_of(low),
    middle.chance,
    prize_of(middle),
    high.chance,
    prize_of(high),
  )
}
