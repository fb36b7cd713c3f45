// Why the search misses no way, and why one pass finds the way of greatest worth.
part of ways

spec fn has_way(found: [Way], moves: [Move]) -> Bool {
  any way in found { way.moves == moves }
}

// The moves begin with `earlier`, and go on with one of this household's.
spec fn goes_on(moves: [Move], earlier: [Move], id: HouseholdId) -> Bool {
  earlier.size < moves.size
    and moves[..earlier.size] == earlier
    and moves[earlier.size].household == id
}

// A way that begins with `moves` goes on with the last home's tenant if that needs a move, and
// otherwise ends there.
proof fn way_goes_on_or_ends(
  game: Game,
  whole: [Move],
  ahead: [HouseholdId],
  earlier: [Move],
  move: Move,
) {
  require game.desk().is_way(whole, ahead), goes_on(whole, earlier, move.household)
  require whole[earlier.size].home == move.home

  spec moves = earlier + [move]
  claim whole[0] == moves[0]
  claim if game.town.tenant(move.home) is some(next)
      and next != moves[0].household
      and game.town.households[next].offer is none {
    goes_on(whole, moves, next)
  } else {
    whole == moves and game.desk().leads_out(move.home, ahead, moves[0].household)
  }

  if whole.size == moves.size {
    prove whole == moves
    if ahead.size > 0 {
      prove game.desk().lives_in(ahead[0], move.home)
        and game.town.households[ahead[0]].offer is not none
    }
  } else {
    prove game.desk().lives_in(whole[moves.size].household, move.home)
  }
}

proof fn worth_is_ordered(low: Way, middle: Way, high: Way) {
  require not is_worth_more(low, middle), not is_worth_more(middle, high)
  claim not is_worth_more(low, high)

  chance.worth_is_ordered(
    low.chance,
    prize_of(low),
    middle.chance,
    prize_of(middle),
    high.chance,
    prize_of(high),
  )
}
