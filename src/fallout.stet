// What happens to the moves that depend on one that has fallen through.
import ./fallout_rules {
  after_changes, are_real_outcomes, is_true_report, keeps_independent_moves, mentions,
  wastes_no_home,
}
import ./homes { Home }
import ./plans { Plan, plan_of }
import ./town { Household, HouseholdId, Town }

// The household has lost its offer. It either got another home instead, or stays where it is.
pub data Reconsidered { household: HouseholdId, lost: Home, instead: Home? }

// Gives each blocked household the best other home that's coming free, or else calls its move off,
// which may block the next one. Returns the changes in the order that they were made.
pub fn reconsider(edit town: Town) -> List<Reconsidered> {
  // No move is left waiting for a home that won't come free.
  claim town.has_no_stuck_moves()

  // Only offers change, and only for households that had one.
  claim town.homes == old town.homes and town.households.size == old town.households.size
  claim every id, was in old town.households { is_same_but_for_offer(was, town.households[id]) }

  claim keeps_independent_moves(plan_of(old town), plan_of(town))
  claim wastes_no_home(plan_of(old town), plan_of(town))
  claim is_true_report(result, plan_of(old town), plan_of(town))

  claim terminates
  claim never panics

  var changes = List<Reconsidered>()
  while town.households.find_where(each => town.is_blocked(each)) is some(id) {
    decreases (
      town.households.count(each => each.offer is not none),
      town.households.count(each => town.is_blocked(each)),
    )

    invariant is_true_report(changes, plan_of(old town), plan_of(town))

    lost = town.households[id].destination()
    instead = best_free_home(town, id)
    change = Reconsidered { household: id, lost, instead }
    spec before = town
    proof fallout_rules.report_goes_on(changes, change, plan_of(old town), plan_of(town))
    if instead is some(home) {
      // allow(slow-guard): The check only visits a few dozen homes.
      town.approve(id, home) catch _ { panic("nobody objects to the best free home") }

      // The same homes come free as before, so there's one blocked household fewer.
      prove every each: Home { town.comes_free(each) == before.comes_free(each) }
      proof count_same(
        town.households,
        each => town.is_blocked(each),
        each => before.is_blocked(each),
      )
    } else {
      town.cancel(id)
    }

    prove plan_of(town) == plan_of(before).with_offer(id, instead)
    changes.push(change)
  }

  proof fallout_rules.true_report_is_fair(changes, plan_of(old town), plan_of(town))
  changes
}

pub spec fn is_same_but_for_offer(was: Household, now: Household) -> Bool {
  now.family == was.family and now.home == was.home and (was.offer is not none or now.offer is none)
}

// Joins each household's changes into one, from the home that it first lost to where it ends up.
// They come in the order that the households were last reconsidered.
pub fn outcomes(changes: [Reconsidered]) -> List<Reconsidered> {
  // Each household that was reconsidered is there exactly once, and no other.
  claim result.all_distinct(each => each.household)
  claim every id: HouseholdId { mentions(result, id) == mentions(changes, id) }

  // It's told with the promise that it had at the start, and the one that it has at the end.
  claim every before: Plan, after: Plan {
    if is_true_report(changes, before, after) { are_real_outcomes(result, before, after) }
  }

  var joined = List<Reconsidered>()
  for at, change in changes {
    invariant joined.all_distinct(each => each.household)
    invariant every id: HouseholdId { mentions(joined, id) == mentions(changes[..at], id) }
    invariant every before: Plan, after: Plan {
      if is_true_report(changes[..at], before, after) { are_real_outcomes(joined, before, after) }
    }

    spec so_far = joined
    earlier = joined.find_where(each => each.household == change.household)
    lost = if earlier is some(position) { joined.remove(position).lost } else { change.lost }
    joined.push(Reconsidered { ..change, lost })
    prove every before: Plan, after: Plan {
      if is_true_report(changes[..at + 1], before, after) {
        are_real_outcomes(joined, before, after)
      }
    } by {
      if is_true_report(changes[..at + 1], before, after) {
        spec middle = after_changes(before, changes[..at])
        fallout_rules.report_without_last(changes[..at], change, before, after)
        prove are_real_outcomes(so_far, before, middle)
      }
    }
  }

  joined
}

// Nobody is asked for a favor at the last minute, so it has to be better than the home they have.
fn best_free_home(town: Town, id: HouseholdId) -> Home? {
  household = town.households[id]
  town.homes
    .filter(home => {
      household.gain(home) > 0 and town.comes_free(home) and town.objection(id, home) is none
    })
    .max_by(home => household.gain(home))
}
