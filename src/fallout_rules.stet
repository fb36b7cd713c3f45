// The rules for reconsidering moves, which the claims in fallout.stet and game.stet are stated in.
// None of this runs, and it doesn't use the town's own tests, so that a slip in one of those shows.
import ./fallout { Reconsidered }
import ./homes { Home }
import ./plans { Plan }
import ./setbacks { Setback }
import ./town { Household, HouseholdId }

// The plan once the bad news has come, and before anything is done about it.
pub spec fn after_setbacks(plan: Plan, setbacks: [Setback]) -> Plan {
  setback = setbacks.last() else return plan
  before = after_setbacks(plan, setbacks[..setbacks.size - 1])
  match setback {
    :backed_out(id, _) => before.with_offer(id, none)
    :unfinished(home) => Plan { ..before, unfinished: before.unfinished + [home] }
  }
}

// The plan as someone would have it who had only read the report.
pub spec fn after_changes(plan: Plan, changes: [Reconsidered]) -> Plan {
  change = changes.last() else return plan
  after_changes(plan, changes[..changes.size - 1]).with_offer(change.household, change.instead)
}

pub spec fn comes_free(plan: Plan, home: Home) -> Bool {
  not plan.unfinished.has(home)
    and every tenant in plan.households { tenant.home != home or tenant.offer is not none }
}

pub spec fn is_to_be_had(plan: Plan, home: Home) -> Bool {
  comes_free(plan, home) and every other in plan.households { other.offer != home }
}

// Nothing that's to be had would suit the household better than this home.
pub spec fn has_nothing_better(plan: Plan, household: Household, than: Home) -> Bool {
  every home in plan.homes {
    if is_to_be_had(plan, home) {
      household.family.grumbles(than) <= household.family.grumbles(home)
    }
  }
}

// The household was promised the home that it lost, which wasn't coming free. It gets the best home
// that's to be had, and stays only if none is better than its own.
pub spec fn calls_for(plan: Plan, change: Reconsidered) -> Bool {
  household = plan.households.get(change.household) else return false
  household.offer == change.lost
    and not comes_free(plan, change.lost)
    and has_nothing_better(plan, household, than: change.instead else household.home)
    and if change.instead is some(home) {
      is_to_be_had(plan, home)
        and household.family.grumbles(home) < household.family.grumbles(household.home)
    }
}

// The report has every change and no others, and each was called for when it was made.
pub spec fn is_true_report(changes: [Reconsidered], before: Plan, after: Plan) -> Bool {
  after == after_changes(before, changes)
    and every at, change in changes { calls_for(after_changes(before, changes[..at]), change) }
}

pub spec fn mentions(changes: [Reconsidered], id: Int) -> Bool {
  any change in changes { change.household == id }
}

// Each outcome goes from a household's offer before to its offer after, and nobody else's changed.
pub spec fn are_real_outcomes(outcomes: [Reconsidered], before: Plan, after: Plan) -> Bool {
  every outcome in outcomes {
    before.households.get(outcome.household) is some(was)
      and was.offer == outcome.lost
      and after.households.get(outcome.household) is some(now)
      and now.offer == outcome.instead
  }
    and every id: HouseholdId {
      mentions(outcomes, id) or after.households.get(id) == before.households.get(id)
    }
}

// Moves that depend only on each other, or on empty homes, are left alone.
pub spec fn keeps_independent_moves(before: Plan, after: Plan) -> Bool {
  every group: List<HouseholdId> {
    if before.is_independent(group) {
      every id in group { after.households.get(id) == before.households.get(id) }
    }
  }
}

// Nobody whose move was called off has to watch a better home stand empty.
pub spec fn wastes_no_home(before: Plan, after: Plan) -> Bool {
  every id, now in after.households {
    if now.offer is none and before.households.get(id) is some(was) and was.offer is not none {
      has_nothing_better(after, now, than: now.home)
    }
  }
}

pub proof fn report_goes_on(changes: [Reconsidered], next: Reconsidered, before: Plan, now: Plan) {
  require is_true_report(changes, before, now), calls_for(now, next)
  claim is_true_report(changes + [next], before, now.with_offer(next.household, next.instead))
}

pub proof fn report_without_last(
  changes: [Reconsidered],
  last: Reconsidered,
  before: Plan,
  after: Plan,
) {
  require is_true_report(changes + [last], before, after)

  spec middle = after_changes(before, changes)
  claim is_true_report(changes, before, middle) and calls_for(middle, last)
  claim after == middle.with_offer(last.household, last.instead)
}

pub proof fn true_report_is_fair(changes: [Reconsidered], before: Plan, after: Plan) {
  require is_true_report(changes, before, after)
  claim keeps_independent_moves(before, after) and wastes_no_home(before, after)
  claim after.unfinished == before.unfinished and after.households.size == before.households.size
  claim every id, was in before.households { after.households[id].home == was.home }
  claim every id, was in before.households {
    after.households[id] == was or any change in changes { change.household == id }
  }

  if changes.last() is some(change) {
    earlier = changes[..changes.size - 1]
    middle = after_changes(before, earlier)
    true_report_is_fair(earlier, before, middle)

    // A change never frees a home, so a household that had to stay earlier has missed nothing.
    prove every home in middle.homes {
      if is_to_be_had(after, home) { is_to_be_had(middle, home) }
    }
  }
}
