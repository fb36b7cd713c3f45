// The state of a game, and the orders that the housing office can give.
import random { Rng }
import ./homes { Home }
import ./seasons
import ./town { HouseholdId, Objection, Town }

pub type Game { pub readonly town: Town, rng: Rng }

// Why an order can't be carried out.
pub type Refusal = bad_offer(HouseholdId, Home, Objection) | not_moving(HouseholdId)

pub fn Game.new(seed: Int) -> Game {
  var rng = random.new(seed)
  town = seasons.found_town(edit rng)
  Game { town, rng }
}

pub fn Game.approve(edit self, id: HouseholdId, home: Home) {
  claim if fails { identical(self, old self) }

  @town.approve(id, home) catch objection { fail Refusal.bad_offer(id, home, objection) }
}

pub fn Game.cancel(edit self, id: HouseholdId) {
  claim if fails { identical(self, old self) }

  if @town.households[id].offer is none { fail Refusal.not_moving(id) }
  @town.cancel(id)
}
