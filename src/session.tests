// These tests play town 1 unless they give another seed. Its requests are in the first test.

// Plays the lines in order, and returns the answer to the last.
fn answer(lines: [Str], seed: Int = 1) -> Text {
  var game = Game.new(seed), last = ""
  for line in lines { last = respond(edit game, line).lines.join("\n") }
  last
}

const chain_of_two: List<Str> = ["approve wren o16", "approve amari h5"]
const swap: List<Str> = ["approve chen o14", "approve nguyen o13"]

// In town 4, this leads to a Friday when the Quills back out and stay in O18.
const quills_back_out: List<Str> = [
  "approve quill o16", "approve tembo o18", "approve zeller o17", "approve ito m8", "vans 2",
  "next",
]

test "ways are listed best first, each with its figures and its moves" {
  expect answer(["ways"]) == """
    Way 1, a chain: 6 grumbles fewer, 69% sure.
      Wren     H5  -> O17  grumbles 2 -> 0  keen
      Quill    O17 -> O14  grumbles 1 -> 0  willing
      Nguyen   O14 -> O13  grumbles 1 -> 0  willing
      Chen     O13 -> O15  grumbles 2 -> 0  keen
    Way 2, a chain: 6 grumbles fewer, 69% sure.
      Moreno   M7  -> H3   grumbles 2 -> 1  willing
      Abbott   H3  -> O14  grumbles 2 -> 0  keen
      Nguyen   O14 -> O13  grumbles 1 -> 0  willing
      Chen     O13 -> O15  grumbles 2 -> 0  keen
    Way 3, a chain: 6 grumbles fewer, 69% sure.
      Moreno   M7  -> M9   grumbles 2 -> 0  keen
      Ueda     M9  -> H5   grumbles 2 -> 1  willing
      Wren     H5  -> O17  grumbles 2 -> 0  keen
      Quill    O17 -> O15  grumbles 1 -> 0  willing
    Way 4, a chain: 6 grumbles fewer, 69% sure.
      Ueda     M9  -> M10  grumbles 2 -> 0  keen
      Bello    M10 -> H6   grumbles 2 -> 1  willing
      Amari    H6  -> H5   grumbles 1 -> 0  willing
      Wren     H5  -> O16  grumbles 2 -> 0  keen
    Way 5, a chain: 6 grumbles fewer, 69% sure.
      Bello    M10 -> M12  grumbles 2 -> 0  keen
      Patel    M12 -> H6   grumbles 1 -> 0  willing
      Amari    H6  -> H5   grumbles 1 -> 0  willing
      Wren     H5  -> O16  grumbles 2 -> 0  keen
    Type take and a number to approve one.
    """
}

test "a way counts the starred households that it brings down to 1 grumble or none" {
  first_year = chain_of_two + swap + ["vans 2", "next", "next", "next"]
  listed = answer(first_year + ["ways ueda"])
  expect listed.starts_with("Way 1, a chain: 8 grumbles fewer, 2 households kept, 69% sure.")

  // All but the Quills are starred, and the Uedas would still leave.
  expect listed.contains("""
    Way 4, a chain: 5 grumbles fewer, 2 households kept, 64% sure.
      Ueda     M9  -> O17  grumbles 4 -> 3  willing
      Quill    O17 -> M7   grumbles 2 -> 1  willing
      Moreno   M7  -> H3   grumbles 2 -> 1  willing
      Abbott   H3  -> O15  grumbles 2 -> 0  keen
    """)
}

test "ways says so when there are none, with the limit on their moves" {
  expect answer(["ways varga"]) == "No way of up to 4 moves helps the Vargas."
  expect answer(["next", "ways vargas"]) == "No way of up to 2 moves helps the Vargas."
  expect answer(["next", "approve wren o16", "ways ito"])
    == "No way of up to 1 move helps the Itos."
}

test "ways is refused for a household that has a move, has backed out or doesn't exist" {
  expect answer(["approve wren o16", "ways wren"]) == "The Wrens are already promised O16."
  expect answer(quills_back_out + ["ways quill"], seed: 4)
    == "The Quills have made up their minds for this year."
  expect answer([each("ways nobody", "ways o16")])
    == "No household has that name. Type homes for the list."
  expect answer(["ways wren chen"]) == "Type it like this: ways [NAME]"
}

test "ways finds none once nobody is left to help" {
  week: List<Str> = [
    "approve wren o16", "approve chen o15", "approve nguyen o13", "approve amari h5",
    "approve bello h6", "approve ueda m10", "approve abbott o14", "approve moreno m9",
  ]
  expect answer(week + ["ways"]) == "No way of up to 4 moves helps anyone."
}

test "taking a way approves all of its moves, and shows the plan" {
  expect answer(["ways", "take 4"]) == """
    Way 4 is approved.
    A chain of 4, from the vacancy at O16:
      Wren     H5  -> O16  grumbles 2 -> 0  keen
      Amari    H6  -> H5   grumbles 1 -> 0  willing
      Bello    M10 -> H6   grumbles 2 -> 1  willing
      Ueda     M9  -> M10  grumbles 2 -> 0  keen
    You have no vans, with 500 crowns left. Nobody can move without a van.
    """
}

test "on Friday each move of a way takes an approval" {
  expect answer(quills_back_out + ["ways", "take 1"], seed: 4)
    .starts_with("Way 1 is approved. You have 0 approvals left.\nA circle of 2")
  expect answer(["next", "ways abbott", "take 1"])
    .starts_with("Way 1 is approved. You have 1 approval left.\nA chain of 1")
}

const no_list = "There's no list to take from. Type ways for one."

test "take needs a list, and a whole number that's on it" {
  number = each("0", "3", "-1", "99999999999999999999", "-9223372036854775808")
  expect answer(["take {number}"]) == no_list
  expect answer(["next", "ways amari", "take {number}"]) == "The list has no such way."
  expect answer([
    each("ways", "plan"),
    each("take", "take first", "take 1.5", "take -", "take 1 2"),
  ]) == "Type it like this: take NUMBER"
}

test "a list lapses when a promise changes, a home is built, the day changes or ways finds none" {
  changes: List<List<Str>> = [
    ["approve abbott o15"],
    ["approve wren o15"],
    ["cancel wren"],
    ["take 1"],
    ["build m 1"],
    ["next"],
    ["approve abbott o15", "cancel abbott"],
    ["ways varga"],
  ]
  for change in changes {
    expect answer(["approve wren o16", "ways"] + change + ["take 1"]) == no_list
  }

  // Friday's list lapses if a stuck move is reconsidered, and doesn't last into the next year.
  expect answer(["next", "approve moreno m8", "ways", "next", "take 1"]) == no_list
  expect answer(["next", "ways", "next", "next", "take 1"]) == no_list
}

test "looking, hiring, mistakes and refusals leave the list" {
  week: List<Str> = ["approve wren o16", "ways quill"]
  between = each(
    "plan",
    "offers",
    "offers chen",
    "requests",
    "homes",
    "help",
    "vans 0",
    "storage off",
    "dance",
    "ways nobody",
    "ways wren",
    "take 6",
    "take first",
    "approve varga o18",
    "cancel chen",
    "vans 6",
    "approve wren o16",
  )
  expect answer(week + [between, "take 1"]) == answer(week + ["take 1"])
  expect answer(week + ["vans 2", "storage on", "take 1"]).starts_with("Way 1 is approved.")

  // Saturday can't begin without a van.
  expect answer(["approve wren o16", "next", "ways", "next", "build m 1", "take 1"])
    .starts_with("Way 1 is approved.")
  expect answer(quills_back_out + ["ways", "ways quill", "take 1"], seed: 4)
    .starts_with("Way 1 is approved.")
}

test "calling off an apartment ends the list only if a listed way needs it" {
  week: List<Str> = ["build o 3", "build h 1", "ways bello"]
  expect answer(week).contains("-> O19") and not answer(week).contains("-> H20")

  number = each(1..=5)
  expect answer(week + ["unbuild", "take {number}"]).starts_with("Way {number} is approved.")
  expect answer(week + ["unbuild", "unbuild", "take {number}"]) == no_list
}
