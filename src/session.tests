// These tests play town 1 unless they give another seed. Its requests are in the first test.

// Plays the lines in order, and returns the answer to the last.
fn answer(lines: [Str], seed: Int = 1) -> Text {
  var game = Game.new(seed), last = ""
  for line in lines { last = respond(edit game, line).lines.join("\n") }
  last
}

const chain_of_two: List<Str> = ["approve wren o16", "approve amari h5"]
const swap: List<Str> = ["approve chen o14", "approve nguyen o13"]

// In town 4, this leads to a Friday when the Quills back out and stay in O18.
const quills_back_out: List<Str> = [
  "approve quill o16", "approve tembo o18", "approve zeller o17", "approve ito m8", "vans 2",
  "next",
]

test "on Friday each move of a way takes an approval" {
  expect answer(quills_back_out + ["ways", "take 1"], seed: 4)
    .starts_with("Way 1 is approved. You have 0 approvals left.\nA circle of 2")
  expect answer(["next", "ways abbott", "take 1"])
    .starts_with("Way 1 is approved. You have 1 approval left.\nA chain of 1")
}

const no_list = "There's no list to take from. Type ways for one."

test "take needs a list, and a whole number that's on it" {
  number = each("0", "3", "-1", "99999999999999999999", "-9223372036854775808")
  expect answer(["take {number}"]) == no_list
  expect answer(["next", "ways amari", "take {number}"]) == "The list has no such way."
  expect answer([
    each("ways", "plan"),
    each("take", "take first", "take 1.5", "take -", "take 1 2"),
  ]) == "Type it like this: take NUMBER"
}

test "a list lapses when a promise changes, a home is built, the day changes or ways finds none" {
  changes: List<List<Str>> = [
    ["approve abbott o15"],
    ["approve wren o15"],
    ["cancel wren"],
    ["take 1"],
    ["build m 1"],
    ["next"],
    ["approve abbott o15", "cancel abbott"],
    ["ways varga"],
  ]
  for change in changes {
    expect answer(["approve wren o16", "ways"] + change + ["take 1"]) == no_list
  }

  // Friday's list lapses if a stuck move is reconsidered, and doesn't last into the next year.
  expect answer(["next", "approve moreno m8", "ways", "next", "take 1"]) == no_list
  expect answer(["next", "ways", "next", "next", "take 1"]) == no_list
}

test "looking, hiring, mistakes and refusals leave the list" {
  week: List<Str> = ["approve wren o16", "ways quill"]
  between = each(
    "plan",
    "offers",
    "offers chen",
    "requests",
    "homes",
    "help",
    "vans 0",
    "storage off",
    "dance",
    "ways nobody",
    "ways wren",
    "take 6",
    "take first",
    "approve varga o18",
    "cancel chen",
    "vans 6",
    "approve wren o16",
  )
  expect answer(week + [between, "take 1"]) == answer(week + ["take 1"])
  expect answer(week + ["vans 2", "storage on", "take 1"]).starts_with("Way 1 is approved.")

  // Saturday can't begin without a van.
  expect answer(["approve wren o16", "next", "ways", "next", "build m 1", "take 1"])
    .starts_with("Way 1 is approved.")
  expect answer(quills_back_out + ["ways", "ways quill", "take 1"], seed: 4)
    .starts_with("Way 1 is approved.")
}

test "calling off an apartment ends the list only if a listed way needs it" {
  week: List<Str> = ["build o 3", "build h 1", "ways bello"]
  expect answer(week).contains("-> O19") and not answer(week).contains("-> H20")

  number = each(1..=5)
  expect answer(week + ["unbuild", "take {number}"]).starts_with("Way {number} is approved.")
  expect answer(week + ["unbuild", "unbuild", "take {number}"]) == no_list
}
