// Taking a way from the list, and how long the list lasts.
import random
import /src/chains { find_chains }
import /src/game { Game }
import ./helpers/player { Scene, future, in_town, say, would_say }
import ./helpers/random_player { play_at_random, random_order }
import ./helpers/scenes { quills_back_out }

const no_list = "There's no list to take from. Type ways for one."

test "take needs a list, and a whole number that's on it" {
  number = each("0", "3", "-1", "99999999999999999999", "-9223372036854775808")
  expect in_town(1).answer("take {number}") == no_list
  expect in_town(1).after(["next", "ways amari"]).answer("take {number}")
    == "The list has no such way."

  mistyped = each("take", "take first", "take 1.5", "take -", "take 1 2")
  expect in_town(1).after([each("ways", "plan")]).answer(mistyped)
    == "Type it like this: take NUMBER"
}

test "on Friday a way of one move takes one approval" {
  expect in_town(1)
    .after(["next", "ways abbott"])
    .answer("take 1")
    .starts_with("Way 1 is approved. You have 1 approval left.\nA chain of 1")
}

test "a list lapses when a promise changes, a home is built, the day changes or ways finds none" {
  changes: List<List<Str>> = [
    ["approve abbott o15"],
    ["approve wren o15"],
    ["cancel wren"],
    ["take 1"],
    ["build m 1"],
    ["next"],
    ["approve abbott o15", "cancel abbott"],
    ["ways varga"],
  ]
  listed = in_town(1).after(["approve wren o16", "ways"])
  for change in changes { expect listed.after(change).answer("take 1") == no_list }

  // Friday's list lapses if a stuck move is reconsidered, and doesn't last into the next year.
  friday = in_town(1).after(["next"])
  expect friday.after(["approve moreno m8", "ways", "next"]).answer("take 1") == no_list
  expect friday.after(["ways", "next", "next"]).answer("take 1") == no_list
}

fn has_a_list(scene: Scene) -> Bool { scene.answer("take 1").starts_with("Way 1 is approved.") }

test "looking, hiring, mistakes and refusals leave the list" {
  listed = in_town(1).after(["approve wren o16", "ways quill"])
  between = each(
    "plan",
    "offers",
    "offers chen",
    "requests",
    "homes",
    "help",
    "vans 0",
    "storage off",
    "dance",
    "ways nobody",
    "ways wren",
    "take 6",
    "take first",
    "approve varga o18",
    "cancel chen",
    "vans 6",
    "approve wren o16",
  )
  expect listed.after([between]).answer("take 1") == listed.answer("take 1")
  expect has_a_list(listed.after(["vans 2", "storage on"]))
  expect has_a_list(quills_back_out().after(["ways", "ways quill"]))

  // Saturday can't begin without a van.
  expect has_a_list(in_town(1).after(["approve wren o16", "next", "ways", "next", "build m 1"]))
}

test "mistakes, hiring and refusals leave the list, and canceling ends it" {
  in_town(1).expect_session("""
    > take 1
    There's no list to take from. Type ways for one.
    > ways quill
    Way 1, a chain: 4 grumbles fewer, 73% sure.
      Quill    O17 -> O14  grumbles 1 -> 0  willing
      Nguyen   O14 -> O13  grumbles 1 -> 0  willing
      Chen     O13 -> O15  grumbles 2 -> 0  keen
    Way 2, a chain: 4 grumbles fewer, 59% sure.
      Quill    O17 -> O14  grumbles 1 -> 0  willing
      Nguyen   O14 -> O13  grumbles 1 -> 0  willing
      Chen     O13 -> M9   grumbles 2 -> 1  willing
      Ueda     M9  -> O16  grumbles 2 -> 1  willing
    Way 3, a circle: 4 grumbles fewer, 59% sure.
      Quill    O17 -> O14  grumbles 1 -> 0  willing
      Nguyen   O14 -> O13  grumbles 1 -> 0  willing
      Chen     O13 -> M9   grumbles 2 -> 1  willing
      Ueda     M9  -> O17  grumbles 2 -> 1  willing
    Way 4, a chain: 3 grumbles fewer, 67% sure.
      Quill    O17 -> O14  grumbles 1 -> 0  willing
      Nguyen   O14 -> O13  grumbles 1 -> 0  willing
      Chen     O13 -> O16  grumbles 2 -> 1  willing
    Way 5, a circle: 3 grumbles fewer, 67% sure.
      Quill    O17 -> O14  grumbles 1 -> 0  willing
      Nguyen   O14 -> O13  grumbles 1 -> 0  willing
      Chen     O13 -> O17  grumbles 2 -> 1  willing
    Type take and a number to approve one.
    > take 6
    The list has no such way.
    > take 0
    The list has no such way.
    > take first
    Type it like this: take NUMBER
    > ways nobody
    No household has that name. Type homes for the list.
    > vans 2
    You have 2 vans, with 300 crowns left. No moves are approved.
    > approve varga o18
    The Vargas would rather stay than take O18: 3 rooms spare, a long commute.
    > take 1
    Way 1 is approved.
    A chain of 3, from the vacancy at O15:
      Chen     O13 -> O15  grumbles 2 -> 0  keen
      Nguyen   O14 -> O13  grumbles 1 -> 0  willing
      Quill    O17 -> O14  grumbles 1 -> 0  willing
    You have 2 vans, with 300 crowns left. The day would end at 12:35.
    > ways moreno
    Way 1, a chain: 5 grumbles fewer, 79% sure.
      Moreno   M7  -> M9   grumbles 2 -> 0  keen
      Ueda     M9  -> H5   grumbles 2 -> 1  willing
      Wren     H5  -> O16  grumbles 2 -> 0  keen
    Way 2, a chain: 5 grumbles fewer, 64% sure.
      Moreno   M7  -> H3   grumbles 2 -> 1  willing
      Abbott   H3  -> M9   grumbles 2 -> 1  willing
      Ueda     M9  -> H5   grumbles 2 -> 1  willing
      Wren     H5  -> O16  grumbles 2 -> 0  keen
    Way 3, a chain: 5 grumbles fewer, 64% sure.
      Moreno   M7  -> M10  grumbles 2 -> 1  willing
      Bello    M10 -> H6   grumbles 2 -> 1  willing
      Amari    H6  -> H5   grumbles 1 -> 0  willing
      Wren     H5  -> O16  grumbles 2 -> 0  keen
    Way 4, a chain: 5 grumbles fewer, 57% sure.
      Moreno   M7  -> M9   grumbles 2 -> 0  keen
      Ueda     M9  -> H5   grumbles 2 -> 1  willing
      Wren     H5  -> O17  grumbles 2 -> 0  keen
    Way 5, a chain: 5 grumbles fewer, 53% sure.
      Moreno   M7  -> M8   grumbles 2 -> 0  keen
      Eriksen  M8  -> M9   grumbles 0 -> 0  wary
      Ueda     M9  -> H5   grumbles 2 -> 1  willing
      Wren     H5  -> O16  grumbles 2 -> 0  keen
    Type take and a number to approve one.
    > cancel quill
    The Quills will stay in O17.
    > take 1
    There's no list to take from. Type ways for one.
    """)
}

test "calling off an apartment that no listed way needs is as if it had never been ordered" {
  plain = in_town(1).after(["ways quill"])
  listed = in_town(1).after(["build h 1", "ways quill"])
  expect listed.last_answer == plain.last_answer

  called_off = listed.after(["unbuild"])
  expect called_off.last_answer == "Work stops on H19. You get 150 crowns back, and have 500."
  expect called_off.answer("take 1") == plain.answer("take 1")
  expect called_off.answer("take 1")
    .ends_with("You have no vans, with 500 crowns left. Nobody can move without a van.")
}

test "calling off an apartment ends the list only if a listed way needs it" {
  listed = in_town(1).after(["build o 3", "build h 1", "ways bello"])
  expect listed.last_answer.contains("-> O19") and not listed.last_answer.contains("-> H20")

  number = each(1..=5)
  expect listed.after(["unbuild"]).answer("take {number}").starts_with("Way {number} is approved.")
  expect listed.after(["unbuild", "unbuild"]).answer("take {number}") == no_list
}

test "listing changes nothing, and taking any listed way is the same as approving it by hand" (
  seed: Int,
) {
  play_at_random(seed, game => {
    var listing = copy game
    if not say(edit listing, "ways")[0].starts_with("Way 1") { return }
    expect future(listing) == future(game)

    for at, way in listing.listed {
      var taken = copy listing, by_hand = copy game
      expect say(edit taken, "take {at + 1}")[0].starts_with("Way {at + 1} is approved.")
      for move in way.moves {
        _ = say(
          edit by_hand,
          "approve {game.town.households[move.household].family.name} {move.home.number}",
        )
      }

      expect taken.town.households == by_hand.town.households and taken.arranged == by_hand.arranged
      expect future(taken) == future(by_hand)
      for id, was in game.town.households {
        if was.offer is not none { expect taken.town.households[id].offer == was.offer }
      }

      for chain in find_chains(taken.town) {
        if chain.kind is :stuck {
          expect way.moves.all(move => not chain.movers.has(move.household))
        }
      }
    }
  })
}

test "a list lasts exactly until a promise, the day or a listed home changes, a build, or no ways" (
  seed: Int,
) {
  var game = Game.new(seed), rng = random.stream(seed, 3), has_list = false, list = ""
  for _ in 0..200 {
    before = copy game
    line = match rng.below(10) {
      0 => "next"
      1 | 2 => "ways"
      3 => "unbuild"
      else => random_order(game.town, edit rng)
    }

    said = say(edit game, line).join(" ")
    if game.record.is_complete() { return }
    if said.starts_with("Way 1, ") {
      has_list = true
      list = said
    }

    if said.starts_with("No way")
        or game.phase != before.phase
        or game.town.homes.any(home => not before.town.homes.has(home))
        or before.town.homes.any(home => {
          not game.town.homes.has(home) and list.contains("-> {home.address()} ")
        })
        or game.town.households != before.town.households {
      has_list = false
    }

    expect would_say(game, "take 1").starts_with("Way 1 is approved.") == has_list
  }
}
