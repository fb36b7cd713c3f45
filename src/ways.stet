// Finds whole chains and circles of new moves, and ranks them.
import ./chance { Chance }
import ./game { Game }
import ./homes { Home }
import ./score { departure_penalty }
import ./seasons { is_badly_housed }
import ./setbacks { builders_late_one_in, mood }
import ./town { Household, HouseholdId, Town }

pub const max_moves = 4
pub const list_size = 5

pub data Move { household: HouseholdId, home: Home }

// Each move is into the home of the household that moves next.
pub data Way {
  moves: List<Move>,
  is_circle: Bool,
  grumbles_fewer: Int,
  households_kept: Int,
  chance: Chance,
}

// What a way's last move waits for: the approved moves of the households `ahead`, nearest first,
// and then a vacancy. With no vacancy, they close a circle.
data Wait { ahead: List<HouseholdId>, vacancy: Home? }

// The most moves that a way can have just now.
pub fn move_limit(game: Game) -> Int {
  if game.phase is :friday { min(max_moves, game.arranged.calls_left) } else { max_moves }
}

// The ways of greatest worth, best first. With `first`, only those that begin with that household.
pub fn best(game: Game, first: HouseholdId?) -> List<Way> {
  var found = List<Way>()
  for id, household in game.town.households {
    if (first is none or first == id) and household.offer is none and not game.has_backed_out(id) {
      search(game, [], id, edit found)
    }
  }

  // A circle is found once for each household that it helps.
  found.sort_with((a, b) => a.ranks_above(b, game.town))
  var listed = List<Way>()
  for way in found {
    if listed.size == list_size { break }
    if not listed.any(other => other.has_same_moves(way)) { listed.push(way) }
  }

  listed
}

// Adds every way that begins with `earlier`, and goes on with a move of this household's.
fn search(game: Game, earlier: [Move], id: HouseholdId, edit found: List<Way>) {
  if earlier.size >= move_limit(game) { return }
  town = game.town
  for home in town.homes {
    if earlier.is_empty() and town.households[id].gain(home) <= 0 { continue }
    if town.objection(id, home) is not none or game.is_kept(home) { continue }
    if earlier.any(move => move.home == home) { continue }

    moves = earlier + [Move { household: id, home }]
    first = moves[0].household
    if town.tenant(home) is some(next) and next != first and town.households[next].offer is none {
      search(game, moves, next, edit found)
    } else if wait_for(town, home, first) is some(wait) {
      found.push(weigh(game, moves, wait))
    }
  }
}

// Follows the approved moves from a way's last home. Returns none if they're stuck.
fn wait_for(town: Town, last_home: Home, first: HouseholdId) -> Wait? {
  var ahead = List<HouseholdId>(), home = last_home
  while town.tenant(home) is some(id) {
    if id == first { return Wait { ahead, vacancy: none } }
    home = try town.households[id].offer
    ahead.push(id)
  }

  if town.unfinished.has(home) { none } else { Wait { ahead, vacancy: home } }
}

fn weigh(game: Game, moves: [Move], wait: Wait) -> Way {
  households = game.town.households
  Way {
    moves,
    is_circle: wait.vacancy is none,
    grumbles_fewer: moves.sum(move => households[move.household].gain(move.home)),
    households_kept: moves.count(move => {
      mover = households[move.household]
      game.might_leave(mover) and not is_badly_housed(Household { ..mover, home: move.home })
    }),
    chance: chance.of_avoiding(risks(game, moves, wait)),
  }
}

// Each setback that would upset the moves, as once in how many Fridays it comes.
fn risks(game: Game, moves: [Move], wait: Wait) -> List<Int> {
  if game.phase is :friday { return [] }
  households = game.town.households
  moods = moves.map(move => mood(households[move.household], move.home))
    + wait.ahead.map(id => mood(households[id], households[id].destination()))
  var odds = moods.map(each => each.backs_out_one_in)
  if wait.vacancy is some(home) and game.arranged.new_homes.has(home) {
    odds.push(builders_late_one_in)
  }

  odds
}

// What the way is worth if it comes off.
fn Way.prize(self) -> Int { @grumbles_fewer + departure_penalty * @households_kept }

fn Way.ranks_above(self, other: Way, town: Town) -> Bool {
  order = @chance.compare_worth(@prize(), other.chance, other.prize())
  if order != 0 { return order > 0 }
  (@moves.size, @home_numbers(town)) < (other.moves.size, other.home_numbers(town))
}

// The first household's own home, and then each new home in turn.
fn Way.home_numbers(self, town: Town) -> List<Size> {
  [town.households[@moves[0].household].home.number] + @moves.map(move => move.home.number)
}

fn Way.has_same_moves(self, other: Way) -> Bool {
  @moves.size == other.moves.size and @moves.all(move => other.moves.has(move))
}
