// The bad news that comes on the Friday before moving day.
import random { Rng }
import ./homes { Home }
import ./town { Household, HouseholdId, Town }

// A household backs out once in this many times.
pub table Mood | backs_out_one_in: Int {
  keen         | 20
  willing      | 8
  wary         | 3
}

pub const builders_late_one_in = 6

// Each of these follows "The Okafors are staying, because".
const excuses: List<Text> = [
  "the cat has gone under the floorboards",
  "they've just papered the hall",
  "they measured the new kitchen and wept",
  "they've met the new neighbors",
  "the tomatoes are about to ripen",
  "a fortune teller warned them against stairs",
  "swallows are nesting over the door",
  "they started packing, and it brought back memories",
  "someone has put their back out lifting a box",
  "they're in the middle of a very large jigsaw",
]

pub type Setback = backed_out(HouseholdId, excuse: Text) | unfinished(Home)

pub spec fn who_backed_out(setbacks: [Setback]) -> List<HouseholdId> {
  setbacks.filter_map(setback => if setback is :backed_out(id, _) { id } else { none })
}

// The less a household gains by a move, the likelier it is to back out.
pub fn mood(household: Household, home: Home) -> Mood {
  gain = household.gain(home)
  if gain >= 2 { :keen } else if gain == 1 { :willing } else { :wary }
}

pub fn draw(town: Town, new_homes: [Home], edit rng: Rng) -> List<Setback> {
  // Only this year's apartments are ever late, and only the town's households back out.
  claim every setback in result {
    match setback {
      :unfinished(home) => new_homes.has(home)
      :backed_out(id, _) => id < town.households.size
    }
  }

  var setbacks = List<Setback>()
  for home in new_homes {
    if rng.below(builders_late_one_in) == 0 { setbacks.push(:unfinished(home)) }
  }

  first_excuse = rng.below(excuses.size)
  for id, household in town.households {
    offer = household.offer else continue
    if rng.below(mood(household, offer).backs_out_one_in) == 0 {
      setbacks.push(:backed_out(id, excuses[(first_excuse + setbacks.size) % excuses.size]))
    }
  }

  setbacks
}
