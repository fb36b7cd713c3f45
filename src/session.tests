// These tests play town 1 unless they give another seed. Its requests are in the first test.

// Plays the lines in order, and returns the answer to the last.
fn answer(lines: [Str], seed: Int = 1) -> Text {
  var game = Game.new(seed), last = ""
  for line in lines { last = respond(edit game, line).lines.join("\n") }
  last
}

test "requests are listed with the loudest first, and with what has been approved" {
  expect answer(["approve abbott o15", "requests"]) == """
      Household  Home  Wants               Grumbles           Offer
      Abbott     H3    2 rooms in Orchard  2: a long commute  O15
      Wren       H5    3 rooms in Orchard  2: a long commute
      Moreno     M7    2 rooms in Market   2: 1 room short
      Ueda       M9    3 rooms in Market   2: 1 room short
      Bello      M10   4 rooms in Market   2: 1 room short
      Chen       O13   2 rooms in Orchard  2: 1 room short
      Amari      H6    3 rooms in Harbor   1: 1 room spare
      Patel      M12   4 rooms in Harbor   1: a commute
      Nguyen     O14   1 room in Orchard   1: 1 room spare
      Quill      O17   2 rooms in Orchard  1: 1 room spare
    """
}

const chain_of_two: List<Str> = ["approve wren o16", "approve amari h5"]
const swap: List<Str> = ["approve chen o14", "approve nguyen o13"]

test "a new apartment is paid for, and can be offered at once" {
  expect answer(["build market 2"]) == "Work starts on M19, with 2 rooms. You have 300 crowns left."
  expect answer(["build m 2", "approve moreno m19"])
    == "The Morenos are promised M19. That frees M7."
  expect answer(["build harbor 4", "build harbor 3"]) == "That takes 250 crowns, and you have 200."
  expect answer(["build h 1", "build h 1", "build h 1"])
    == "The builders can only finish 2 apartments a year."
  expect answer([each("build harbor 0", "build harbor 5", "build harbor big")])
    == "An apartment has from 1 to 4 rooms."
  expect answer(["build moon 1"]) == "The districts are Harbor, Market and Orchard."
}

test "Saturday plays out in a log" {
  expect answer(swap + ["vans 1", "storage on", "next", "next"]) == """
    SATURDAY
      08:00  Every lease in town ends. The yard opens its gates.
      09:10  Van 1 has emptied O14 of the Nguyens' bed, table and grandfather clock.
      09:35  Van 1 puts the Nguyens' things into storage. They wait in the cafe.
      11:50  Van 1 has emptied O13 of the Chens' 2 beds, table and fish tank.
      12:00  Van 1 unloads the Chens into O14. The fish ride in last, in a soup
             tureen.
      14:15  Van 1 has the Nguyens' things back out of storage.
      14:40  Van 1 unloads the Nguyens into O13. The grandfather clock strikes
             thirteen in the hall.
      15:25  The last bed is in, and every household has its key.

    2 households moved, and the town went from 16 grumbles to 13.
    Your score so far is 13. Type next for next year.
    """
  expect answer(swap + ["vans 2", "next", "next"])
    .contains("Van 1 parks outside O13 with the Nguyens'")
}

test "storage is left unused if parking a van is quicker, and still costs its rent" {
  week = swap + ["vans 2", "storage on"]
  expect answer(week)
    == "You have 2 vans and storage, with 260 crowns left. The day would end at 10:45."
  expect answer(week + ["next", "next"]) == answer(swap + ["vans 2", "next", "next"])
}

test "storage is used if that's quicker than parking a van" {
  week: List<Str> = ["approve kowal m9", "approve farrow m11", "approve ito h4", "vans 2"]
  expect answer(week, seed: 45).ends_with("The day would end at 14:20.")
  expect answer(week + ["storage on"], seed: 45).ends_with("The day would end at 13:20.")
}

test "a van that would make the day longer stays in the yard, and is still paid for" {
  week: List<Str> = ["ways", "take 5", "vans 2"]
  expect answer(week, seed: 8)
    == "You have 2 vans, with 300 crowns left. The day would end at 12:55."
  expect answer(week + ["vans 3"], seed: 8)
    == "You have 3 vans, with 200 crowns left. The day would end at 12:55."
}

// In town 4, a chain of five and two swaps.
const busy_day: List<Str> = [
  "approve zeller o16", "approve ito m8", "approve chen m10", "approve eriksen m9",
  "approve wren o13", "approve yoon m12", "approve varga h6", "approve tembo o18",
  "approve quill o17", "vans 2",
]

test "renting storage doesn't push a day with two circles past midnight" {
  expect answer(busy_day + ["storage on"], seed: 4)
    .ends_with("260 crowns left. The day would end at 21:15,\nand cost 140 crowns in overtime.")
}

test "the forecast warns if the rent for storage leaves too little for the overtime" {
  week = busy_day + ["build harbor 1", "storage on"]
  expect answer(week, seed: 4).ends_with("140 crowns in overtime, which you can't pay.")
  expect answer(week + ["storage off"], seed: 4).ends_with("crowns in overtime.")
}

test "Saturday waits until there are vans for it, and money for the overtime" {
  expect answer(swap + ["next", "next"]) == "Saturday can't begin. Nobody can move without a van."

  long_day = chain_of_two + swap + ["vans 1", "storage on"]
  expect answer(long_day + ["next", "next"]).contains("Overtime cost 140\ncrowns.")
  expect answer(long_day + ["next", "next", "next"]).ends_with("you have 720 crowns.")
  expect answer(long_day + ["build harbor 4", "plan"]).ends_with("which you can't pay.")
  expect answer(long_day + ["build harbor 4", "next", "next"])
    .starts_with("Saturday can't begin. Overtime")
}

test "the forecast doesn't warn of overtime that takes exactly the last crown" {
  week = swap + ["build harbor 4", "approve patel h19", "vans 1", "storage on"]
  expect answer(week + ["plan"]).ends_with("60 crowns in overtime.")
  expect answer(week + ["next", "next", "plan"]).contains("with 0 crowns left")
}

test "the forecast says how far past midnight the day would run, rounded up to the hour" {
  expect plan_screen.explain_obstacle(:ends_too_late(24 * 60 + each(5, 60)))
    .contains("about 1 hour past")
  expect plan_screen.explain_obstacle(:ends_too_late(27 * 60)).contains("about 3 hours past")
}

// In town 4, this leads to a Friday when the Quills back out and stay in O18.
const quills_back_out: List<Str> = [
  "approve quill o16", "approve tembo o18", "approve zeller o17", "approve ito m8", "vans 2",
  "next",
]

test "Friday evening allows no building" {
  expect answer(["next", "build m 1"]) == "Nobody can build an apartment overnight."
}

test "the office is closed on Sunday, and opens again with a grant and the requests it left" {
  expect answer(["next", "next", each("approve wren o16", "vans 1", "build m 1")])
    == "The office is closed on Sunday. Type next to go on."

  next_year = answer(["next", "next", "next"])
  expect next_year.contains("YEAR 2 OF 6, MONDAY") and next_year.contains("you have 1,000 crowns")
  expect next_year.contains("* will leave town")
}

test "on Sunday it's too late to keep a household that's leaving town" {
  expect answer(List.filled(5, "next") + ["requests"]).ends_with("  * will leave town")
}

test "nobody threatens to leave in the last year, when it's too late to count" {
  expect answer(List.filled(12, "next")).contains("* will leave town")
  last_year = answer(List.filled(15, "next"))
  expect last_year.contains("YEAR 6 OF 6") and not last_year.contains("*")
}

test "the year's news says how each household's needs have changed" {
  news = answer(["next", "next", "next"])
  expect news.contains("The Itos lose a son to the navy, and need a room less.")
  expect news.contains("The Vargas have a baby, and need a room more.")
  expect news.contains("The Chens find a new job in Harbor.")
}

test "the verdict adds up each Saturday's grumbles, and the households that were seen to leave" {
  var game = Game.new(1), lines = List<Text>()
  for _ in 0..17 { lines += respond(edit game, "next").lines }
  expect lines.count(line => line.contains("give up on the town")) == 9
  expect lines.join("\n").contains("""
    THE COUNCIL'S VERDICT
      Grumbles on each Saturday night: 16, 22, 7, 15, 17, 19
      Households that left town, at 10 each: 9
      Score: 186
    """)
}

test "ways are listed best first, each with its figures and its moves" {
  expect answer(["ways"]) == """
    Way 1, a chain: 6 grumbles fewer, 69% sure.
      Wren     H5  -> O17  grumbles 2 -> 0  keen
      Quill    O17 -> O14  grumbles 1 -> 0  willing
      Nguyen   O14 -> O13  grumbles 1 -> 0  willing
      Chen     O13 -> O15  grumbles 2 -> 0  keen
    Way 2, a chain: 6 grumbles fewer, 69% sure.
      Moreno   M7  -> H3   grumbles 2 -> 1  willing
      Abbott   H3  -> O14  grumbles 2 -> 0  keen
      Nguyen   O14 -> O13  grumbles 1 -> 0  willing
      Chen     O13 -> O15  grumbles 2 -> 0  keen
    Way 3, a chain: 6 grumbles fewer, 69% sure.
      Moreno   M7  -> M9   grumbles 2 -> 0  keen
      Ueda     M9  -> H5   grumbles 2 -> 1  willing
      Wren     H5  -> O17  grumbles 2 -> 0  keen
      Quill    O17 -> O15  grumbles 1 -> 0  willing
    Way 4, a chain: 6 grumbles fewer, 69% sure.
      Ueda     M9  -> M10  grumbles 2 -> 0  keen
      Bello    M10 -> H6   grumbles 2 -> 1  willing
      Amari    H6  -> H5   grumbles 1 -> 0  willing
      Wren     H5  -> O16  grumbles 2 -> 0  keen
    Way 5, a chain: 6 grumbles fewer, 69% sure.
      Bello    M10 -> M12  grumbles 2 -> 0  keen
      Patel    M12 -> H6   grumbles 1 -> 0  willing
      Amari    H6  -> H5   grumbles 1 -> 0  willing
      Wren     H5  -> O16  grumbles 2 -> 0  keen
    Type take and a number to approve one.
    """
}

test "a way counts the starred households that it brings down to 1 grumble or none" {
  first_year = chain_of_two + swap + ["vans 2", "next", "next", "next"]
  listed = answer(first_year + ["ways ueda"])
  expect listed.starts_with("Way 1, a chain: 8 grumbles fewer, 2 households kept, 69% sure.")

  // All but the Quills are starred, and the Uedas would still leave.
  expect listed.contains("""
    Way 4, a chain: 5 grumbles fewer, 2 households kept, 64% sure.
      Ueda     M9  -> O17  grumbles 4 -> 3  willing
      Quill    O17 -> M7   grumbles 2 -> 1  willing
      Moreno   M7  -> H3   grumbles 2 -> 1  willing
      Abbott   H3  -> O15  grumbles 2 -> 0  keen
    """)
}

test "ways says so when there are none, with the limit on their moves" {
  expect answer(["ways varga"]) == "No way of up to 4 moves helps the Vargas."
  expect answer(["next", "ways vargas"]) == "No way of up to 2 moves helps the Vargas."
  expect answer(["next", "approve wren o16", "ways ito"])
    == "No way of up to 1 move helps the Itos."
}

test "ways is refused for a household that has a move, has backed out or doesn't exist" {
  expect answer(["approve wren o16", "ways wren"]) == "The Wrens are already promised O16."
  expect answer(quills_back_out + ["ways quill"], seed: 4)
    == "The Quills have made up their minds for this year."
  expect answer([each("ways nobody", "ways o16")])
    == "No household has that name. Type homes for the list."
  expect answer(["ways wren chen"]) == "Type it like this: ways [NAME]"
}

test "ways finds none once nobody is left to help" {
  week: List<Str> = [
    "approve wren o16", "approve chen o15", "approve nguyen o13", "approve amari h5",
    "approve bello h6", "approve ueda m10", "approve abbott o14", "approve moreno m9",
  ]
  expect answer(week + ["ways"]) == "No way of up to 4 moves helps anyone."
}

test "taking a way approves all of its moves, and shows the plan" {
  expect answer(["ways", "take 4"]) == """
    Way 4 is approved.
    A chain of 4, from the vacancy at O16:
      Wren     H5  -> O16  grumbles 2 -> 0  keen
      Amari    H6  -> H5   grumbles 1 -> 0  willing
      Bello    M10 -> H6   grumbles 2 -> 1  willing
      Ueda     M9  -> M10  grumbles 2 -> 0  keen
    You have no vans, with 500 crowns left. Nobody can move without a van.
    """
}

test "on Friday each move of a way takes an approval" {
  expect answer(quills_back_out + ["ways", "take 1"], seed: 4)
    .starts_with("Way 1 is approved. You have 0 approvals left.\nA circle of 2")
  expect answer(["next", "ways abbott", "take 1"])
    .starts_with("Way 1 is approved. You have 1 approval left.\nA chain of 1")
}

const no_list = "There's no list to take from. Type ways for one."

test "take needs a list, and a whole number that's on it" {
  number = each("0", "3", "-1", "99999999999999999999", "-9223372036854775808")
  expect answer(["take {number}"]) == no_list
  expect answer(["next", "ways amari", "take {number}"]) == "The list has no such way."
  expect answer([
    each("ways", "plan"),
    each("take", "take first", "take 1.5", "take -", "take 1 2"),
  ]) == "Type it like this: take NUMBER"
}

test "a list lapses when a promise changes, a home is built, the day changes or ways finds none" {
  changes: List<List<Str>> = [
    ["approve abbott o15"],
    ["approve wren o15"],
    ["cancel wren"],
    ["take 1"],
    ["build m 1"],
    ["next"],
    ["approve abbott o15", "cancel abbott"],
    ["ways varga"],
  ]
  for change in changes {
    expect answer(["approve wren o16", "ways"] + change + ["take 1"]) == no_list
  }

  // Friday's list lapses if a stuck move is reconsidered, and doesn't last into the next year.
  expect answer(["next", "approve moreno m8", "ways", "next", "take 1"]) == no_list
  expect answer(["next", "ways", "next", "next", "take 1"]) == no_list
}

test "looking, hiring, mistakes and refusals leave the list" {
  week: List<Str> = ["approve wren o16", "ways quill"]
  between = each(
    "plan",
    "offers",
    "offers chen",
    "requests",
    "homes",
    "help",
    "vans 0",
    "storage off",
    "dance",
    "ways nobody",
    "ways wren",
    "take 6",
    "take first",
    "approve varga o18",
    "cancel chen",
    "vans 6",
    "approve wren o16",
  )
  expect answer(week + [between, "take 1"]) == answer(week + ["take 1"])
  expect answer(week + ["vans 2", "storage on", "take 1"]).starts_with("Way 1 is approved.")

  // Saturday can't begin without a van.
  expect answer(["approve wren o16", "next", "ways", "next", "build m 1", "take 1"])
    .starts_with("Way 1 is approved.")
  expect answer(quills_back_out + ["ways", "ways quill", "take 1"], seed: 4)
    .starts_with("Way 1 is approved.")
}

test "unbuild gives back the price of an apartment of any size" {
  (rooms, price) = each((1, 150), (2, 200), (3, 250), (4, 300))
  expect answer(["build h {rooms}", "unbuild"])
    == "Work stops on H19. You get {price} crowns back, and have 500."
}

test "an apartment can't be called off while it's promised" {
  week: List<Str> = ["build h 1", "build m 4", "approve bello m20", "unbuild"]
  expect answer(week) == "M20 is promised to the Bellos. Cancel their move first."
  expect answer(week + ["plan"]) == answer(week[..3] + ["plan"])
  expect answer(week + [each("cancel bello", "approve bello h6"), "unbuild"])
    == "Work stops on M20. You get 300 crowns back, and have 350."
}

test "calling off an apartment ends the list only if a listed way needs it" {
  week: List<Str> = ["build o 3", "build h 1", "ways bello"]
  expect answer(week).contains("-> O19") and not answer(week).contains("-> H20")

  number = each(1..=5)
  expect answer(week + ["unbuild", "take {number}"]).starts_with("Way {number} is approved.")
  expect answer(week + ["unbuild", "unbuild", "take {number}"]) == no_list
}

test "unbuild takes no other words, on any day" {
  week: List<Str> = ["build h 1", "next", "next"]
  expect answer(week[..each(0..=3)] + ["unbuild h19"]) == "Type it like this: unbuild"
}
