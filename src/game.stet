// The state of a game, and the orders that the housing office can give.
import random { Rng }
import ./seasons
import ./town { Town }

pub type Game { pub readonly town: Town, rng: Rng }

pub fn Game.new(seed: Int) -> Game {
  var rng = random.new(seed)
  town = seasons.found_town(edit rng)
  Game { town, rng }
}
