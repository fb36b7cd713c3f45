// What counts as a way, which the claims in ways.stet and game.stet are stated in. None of this
// runs, and it doesn't use the town's own tests, so that a slip in one of those shows.
import ./game { Arrangements, Phase }
import ./homes { Home }
import ./plans { Plan }
import ./town { Household, HouseholdId }
import ./ways { Move, Way }

// All that decides which moves can be approved.
pub spec data Desk { plan: Plan, backed_out: List<HouseholdId>, move_limit: Int }

pub spec fn desk_of(plan: Plan, phase: Phase, arranged: Arrangements) -> Desk {
  move_limit = if phase is :friday { min(4, arranged.approvals_left) } else { 4 }
  Desk { plan, backed_out: arranged.backed_out, move_limit }
}

// The household has no move yet, and `approve` would accept this one.
pub spec fn Desk.accepts(self, move: Move) -> Bool {
  mover = @plan.households.get(move.household) else return false
  mover.offer is none
    and @plan.homes.has(move.home)
    and move.home != mover.home
    and not @plan.unfinished.has(move.home)
    and mover.family.grumbles(move.home) <= mover.family.grumbles(mover.home)
    and every other in @plan.households { other.offer != move.home }
    and every id in @backed_out { id != move.household and not @lives_in(id, move.home) }
}

pub spec fn Desk.lives_in(self, id: Int, home: Home) -> Bool {
  @plan.households.get(id) is some(tenant) and tenant.home == home
}

pub spec fn Desk.helps(self, move: Move) -> Bool {
  @plan.households.get(move.household) is some(mover)
    and mover.family.grumbles(move.home) < mover.family.grumbles(mover.home)
}

// The moves can all be approved, the first one helps, and each home's tenant moves next.
pub spec fn Desk.begins_way(self, moves: [Move]) -> Bool {
  moves.size <= @move_limit
    and moves.all_distinct(move => move.household)
    and moves.all_distinct(move => move.home)
    and every move in moves { @accepts(move) }
    and (moves.size == 0 or @helps(moves[0]))
    and every at in 1..moves.size { @lives_in(moves[at].household, moves[at - 1].home) }
}

// The household can make the move that follows these.
pub spec fn Desk.goes_next(self, moves: [Move], id: HouseholdId) -> Bool {
  (moves.size == 0 or @begins_way(moves) and @lives_in(id, moves[moves.size - 1].home))
    and @plan.households.get(id) is some(mover)
    and mover.offer is none
    and not @backed_out.has(id)
    and every move in moves { move.household != id }
}

// The moves are a way, which waits for the approved moves of the households ahead.
pub spec fn Desk.is_way(self, moves: [Move], ahead: [HouseholdId]) -> Bool {
  moves.size > 0
    and @begins_way(moves)
    and @plan.leads_out(moves[moves.size - 1].home, ahead, moves[0].household)
}

pub spec fn prize_of(way: Way) -> Int { way.grumbles_fewer + 10 * way.households_kept }

pub spec fn is_worth_more(way: Way, other: Way) -> Bool {
  way.chance.gives_more(prize_of(way), other.chance, prize_of(other))
}

pub spec fn are_same_moves(moves: [Move], others: [Move]) -> Bool {
  moves.size == others.size and every move in moves { others.has(move) }
}

// A way is only left off a full list, and then it's worth no more than any that's on it.
pub spec fn leaves_off_no_better(found: [Way], listed: [Way]) -> Bool {
  every way in found {
    any other in listed { are_same_moves(way.moves, other.moves) }
      or (listed.size == 5 and every other in listed { not is_worth_more(way, other) })
  }
}

// Each mover has been promised its home, and nothing else has changed.
pub spec fn are_approved(moves: [Move], before: Plan, after: Plan) -> Bool {
  after.homes == before.homes
    and after.unfinished == before.unfinished
    and after.households.size == before.households.size
    and every move in moves {
      before.households.get(move.household) is some(was)
        and after.households.get(move.household) == Household { ..was, offer: move.home }
    }
    and every id, was in before.households {
      after.households[id] == was or any move in moves { move.household == id }
    }
}

// Once a way is approved, its movers and those ahead of them wait only for each other.
pub proof fn taken_way_is_independent(
  desk: Desk,
  moves: [Move],
  ahead: [HouseholdId],
  after: Plan,
) {
  require desk.is_way(moves, ahead), are_approved(moves, desk.plan, after)
  require desk.plan.households.all_distinct(each => each.home)
  require every tenant in desk.plan.households { not desk.plan.unfinished.has(tenant.home) }

  spec group = moves.map(move => move.household) + ahead
  claim after.is_independent(group)

  prove every at, id in ahead {
    group[moves.size + at] == id and after.households[id] == desk.plan.households[id]
  }

  prove every at, id in group {
    after.households.get(id) is some(mover)
      and mover.offer is some(offer)
      and not after.unfinished.has(offer)
      and every other, tenant in after.households {
        tenant.home != offer or other == group[if at + 1 < group.size { at + 1 } else { 0 }]
      }
  }
}
