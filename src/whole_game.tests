// Plays whole games through the player's own commands, and judges them by what's printed.
import random
import ./chains { find_chains }
import ./game { Game }
import ./play/helpers/player { future, say, would_say }
import ./play/helpers/random_player { play_at_random, random_order }

test "listing changes nothing, and taking any listed way is the same as approving it by hand" (
  seed: Int,
) {
  play_at_random(seed, game => {
    var listing = copy game
    if not say(edit listing, "ways")[0].starts_with("Way 1") { return }
    expect future(listing) == future(game)

    for at, way in listing.listed {
      var taken = copy listing, by_hand = copy game
      expect say(edit taken, "take {at + 1}")[0].starts_with("Way {at + 1} is approved.")
      for move in way.moves {
        _ = say(
          edit by_hand,
          "approve {game.town.households[move.household].family.name} {move.home.number}",
        )
      }

      expect taken.town.households == by_hand.town.households and taken.arranged == by_hand.arranged
      expect future(taken) == future(by_hand)
      for id, was in game.town.households {
        if was.offer is not none { expect taken.town.households[id].offer == was.offer }
      }

      for chain in find_chains(taken.town) {
        if chain.kind is :stuck {
          expect way.moves.all(move => not chain.movers.has(move.household))
        }
      }
    }
  })
}

test "a list lasts exactly until a promise, the day or a listed home changes, a build, or no ways" (
  seed: Int,
) {
  var game = Game.new(seed), rng = random.stream(seed, 3), has_list = false, list = ""
  for _ in 0..200 {
    before = copy game
    line = match rng.below(10) {
      0 => "next"
      1 | 2 => "ways"
      3 => "unbuild"
      else => random_order(game.town, edit rng)
    }

    said = say(edit game, line).join(" ")
    if game.record.is_complete() { return }
    if said.starts_with("Way 1, ") {
      has_list = true
      list = said
    }

    if said.starts_with("No way")
        or game.phase != before.phase
        or game.town.homes.any(home => not before.town.homes.has(home))
        or before.town.homes.any(home => {
          not game.town.homes.has(home) and list.contains("-> {home.address()} ")
        })
        or game.town.households != before.town.households {
      has_list = false
    }

    expect would_say(game, "take 1").starts_with("Way 1 is approved.") == has_list
  }
}
