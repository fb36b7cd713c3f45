// The forecast, the crews' choice of vans and storage, when Saturday can begin, and its log.
import /src/plan_screen
import /src/town { Town }
import ./helpers/player { Scene, in_town }
import ./helpers/random_player { Week, random_weeks }
import ./helpers/readers { LogEntry, log_entries, plural }
import ./helpers/scenes { chain_of_two, swap }

test "Saturday plays out in a log" {
  in_town(1).after(swap + ["vans 1", "storage on", "next"]).expect_session("""
    > next
    SATURDAY
      08:00  Every lease in town ends. The yard opens its gates.
      09:10  Van 1 has emptied O14 of the Nguyens' bed, table and grandfather clock.
      09:35  Van 1 puts the Nguyens' things into storage. They wait in the cafe.
      11:50  Van 1 has emptied O13 of the Chens' 2 beds, table and fish tank.
      12:00  Van 1 unloads the Chens into O14. The fish ride in last, in a soup
             tureen.
      14:15  Van 1 has the Nguyens' things back out of storage.
      14:40  Van 1 unloads the Nguyens into O13. The grandfather clock strikes
             thirteen in the hall.
      15:25  The last bed is in, and every household has its key.

    2 households moved, and the town went from 16 grumbles to 13.
    Your score so far is 13. Type next for next year.
    """)
}

test "storage is left unused if parking a van is quicker, and still costs its rent" {
  without = in_town(1).after(swap + ["vans 2"])
  log = without.after(["next"]).answer("next")
  expect log.contains("Van 1 parks outside O13 with the Nguyens'")

  rented = without.after(["storage on"])
  expect rented.last_answer
    == "You have 2 vans and storage, with 260 crowns left. The day would end at 10:45."
  expect rented.after(["next"]).answer("next") == log
}

test "storage is used if that's quicker than parking a van" {
  monday = in_town(45).after(["approve kowal m9", "approve farrow m11", "approve ito h4", "vans 2"])
  expect monday.last_answer.ends_with("The day would end at 14:20.")
  expect monday.answer("storage on").ends_with("The day would end at 13:20.")
}

test "a third van doesn't make the day longer, and a fourth shortens it" {
  in_town(8).after(["ways", "take 5"]).expect_session("""
    > vans 2
    You have 2 vans, with 300 crowns left. The day would end at 12:55.
    > vans 3
    You have 3 vans, with 200 crowns left. The day would end at 12:55.
    > storage on
    You have 3 vans and storage, with 160 crowns left. The day would end at 12:55.
    > vans 4
    You have 4 vans and storage, with 60 crowns left. The day would end at 10:45.
    """)
}

test "the log leaves out a van that stays in the yard" {
  in_town(860).after(["ways", "take 1", "ways", "take 3"]).expect_session("""
    > vans 3
    You have 3 vans, with 200 crowns left. The day would end at 13:05.
    > next
    FRIDAY
      The telephone doesn't ring. Nobody has backed out.

    A chain of 2, from the vacancy at O14:
      Quill    M9  -> O14  grumbles 1 -> 0  willing
      Tembo    O13 -> M9   grumbles 2 -> 1  willing
    A circle of 2, where the first load has to wait somewhere:
      Costa    H4  -> H3   grumbles 1 -> 0  willing
      Doyle    H3  -> H4   grumbles 2 -> 0  keen
    You have 3 vans, with 200 crowns left. The day would end at 13:05.

    There's time tonight for 2 more approvals. Hiring now costs double, with no
    refunds. Type next to begin Saturday.
    > next
    SATURDAY
      08:00  Every lease in town ends. The yard opens its gates.
      09:15  Van 1 has emptied M9 of the Quills' 2 beds, table and fish tank.
      09:25  Van 2 has emptied O13 of the Tembos' 2 beds, table and canoe.
      09:40  Van 1 unloads the Quills into O14. The fish ride in last, in a soup
             tureen.
      09:50  Van 2 unloads the Tembos into M9. The canoe goes in by the kitchen
             window.
      12:05  Van 2 has emptied H3 of the Doyles' 3 beds, table and stuffed pike.
      12:10  Van 1 has emptied H4 of the Costas' 2 beds, table and lemon tree.
      12:15  Van 2 unloads the Doyles into H4. The stuffed pike is hung before
             anyone finds the kettle.
      12:20  Van 1 unloads the Costas into H3. The lemon tree leaves a lemon on
             every landing.
      13:05  The last bed is in, and every household has its key.

    4 households moved, and the town went from 13 grumbles to 8.
    Your score so far is 8. Type next for next year.
    """)
}

// A chain of five and two swaps.
fn busy_day() -> Scene {
  in_town(4).after([
    "approve zeller o16", "approve ito m8", "approve chen m10", "approve eriksen m9",
    "approve wren o13", "approve yoon m12", "approve varga h6", "approve tembo o18",
    "approve quill o17", "vans 2",
  ])
}

test "renting storage doesn't push a day with two circles past midnight" {
  expect busy_day()
    .answer("storage on")
    .ends_with("260 crowns left. The day would end at 21:15,\nand cost 140 crowns in overtime.")
}

test "the forecast warns if the rent for storage leaves too little for the overtime" {
  rented = busy_day().after(["build harbor 1", "storage on"])
  expect rented.last_answer.ends_with("140 crowns in overtime, which you can't pay.")
  expect rented.answer("storage off").ends_with("crowns in overtime.")
}

test "the forecast doesn't warn of overtime that takes exactly the last crown" {
  monday = in_town(1).after(swap + ["build harbor 4", "approve patel h19", "vans 1", "storage on"])
  expect monday.answer("plan").ends_with("60 crowns in overtime.")
  expect monday.after(["next", "next"]).answer("plan").contains("with 0 crowns left")
}

test "the forecast says how far past midnight the day would run, rounded up to the hour" {
  expect plan_screen.explain_obstacle(:ends_too_late(24 * 60 + each(5, 60)))
    .contains("about 1 hour past")
  expect plan_screen.explain_obstacle(:ends_too_late(27 * 60)).contains("about 3 hours past")
}

test "Saturday waits until there are vans for it" {
  expect in_town(1).after(swap + ["next"]).answer("next")
    == "Saturday can't begin. Nobody can move without a van."
}

fn long_day() -> Scene {
  in_town(1).after(chain_of_two + swap + ["vans 1", "storage on"])
}

test "a long day's overtime comes out of the cash" {
  friday = long_day().after(["next"])
  friday.expect_session("""
    > next
    SATURDAY
      08:00  Every lease in town ends. The yard opens its gates.
      09:30  Van 1 has emptied H5 of the Wrens' 3 beds, table and grandfather clock.
      10:10  Van 1 unloads the Wrens into O16. The grandfather clock strikes
             thirteen in the hall.
      12:45  Van 1 has emptied H6 of the Amaris' 3 beds, table and parrot cage.
      12:55  Van 1 unloads the Amaris into H5. The parrot has picked up a new word
             from the crew.
      15:10  Van 1 has emptied O14 of the Nguyens' bed, table and grandfather clock.
      15:35  Van 1 puts the Nguyens' things into storage. They wait in the cafe.
      17:50  Van 1 has emptied O13 of the Chens' 2 beds, table and fish tank.
      18:00  Van 1 unloads the Chens into O14. The fish ride in last, in a soup
             tureen.
      20:15  Van 1 has the Nguyens' things back out of storage.
      20:40  Van 1 unloads the Nguyens into O13.
      21:25  The last bed is in, and every household has its key.

    4 households moved, and the town went from 16 grumbles to 10. Overtime cost 140
    crowns.
    Your score so far is 10. Type next for next year.
    > plan
    You have no vans, with 220 crowns left. No moves are approved.
    """)
  expect friday.after(["next"]).answer("next").ends_with("you have 720 crowns.")
}

test "Saturday waits until the overtime can be paid" {
  monday = long_day().after(["build harbor 4"])
  expect monday.answer("plan").ends_with("which you can't pay.")
  monday.after(["next"]).expect_session("""
    > next
    Saturday can't begin. Overtime would take 140 crowns, and you have 60. Cancel a
    move to shorten the day.
    > cancel amari
    The Amaris will stay in H6.
    > plan
    A chain of 1, from the vacancy at O16:
      Wren     H5  -> O16  grumbles 2 -> 0  keen
    A circle of 2, where the first load has to wait somewhere:
      Nguyen   O14 -> O13  grumbles 1 -> 0  willing
      Chen     O13 -> O14  grumbles 2 -> 0  keen
    You have 1 van and storage, with 60 crowns left. The day would end at 18:25, and
    cost 20 crowns in overtime.
    """)
}

fn tenants(town: Town) -> Map<Text, Text> {
  Map.of(town.households, each => (each.home.address(), plural(each.family.name)))
}

// Follows the log as a reader would, and returns who it leaves at each address.
fn tenants_by_log(morning: Town, log: [Text]) -> Map<Text, Text> {
  var living = tenants(morning), aboard = Map<Text, Text>(), stored = Set<Text>()
  for entry in log_entries(log) {
    LogEntry { van, name, deed } = entry
    match deed {
      :emptied(address) =>
        expect living.swap_remove(address) == name and aboard.put(van, name) is none
      :took_from_storage => expect stored.swap_remove(name) and aboard.put(van, name) is none
      :put_in_storage => expect aboard.swap_remove(van) == name and stored.add(name)
      :parked(address, tenant) => expect aboard.get(van) == name and living.get(address) == tenant
      :unloaded(address) =>
        expect aboard.swap_remove(van) == name and living.put(address, name) is none
    }
  }

  expect aboard.is_empty() and stored.is_empty()
  living
}

fn check_log(week: Week) {
  expect tenants_by_log(week.morning, week.log) == tenants(week.night)
  expect tenants(week.night).size == week.morning.households.size
  expect Set.of(tenants(week.night).values()).size == week.morning.households.size
}

test "whatever the player orders, each log takes every household to one home" (seed: Int) {
  for week in random_weeks(seed, games: 14) { check_log(week) }
}

test "random play is busy enough to reach parked vans, storage and overtime" {
  weeks = random_weeks(0, games: 20)
  for week in weeks { check_log(week) }

  lines = weeks.flat_map(week => week.log)
  expect ["parks outside", "into storage", "Overtime"].all(
    words => lines.any(line => line.contains(words))
  )
}
