// Building apartments, and calling them off. What that does to a list is in taking_ways.tests.
import random
import /src/game { Game }
import ./helpers/player { future, in_town, say }
import ./helpers/random_player { play_at_random, random_order, reach_saturday }

test "a new apartment is paid for, and can be offered at once" {
  in_town(1).expect_session("""
    > build market 2
    Work starts on M19, with 2 rooms. You have 300 crowns left.
    > approve moreno m19
    The Morenos are promised M19. That frees M7.
    """)
}

test "building is refused beyond the cash or the year's limit, and on Friday" {
  expect in_town(1).after(["build harbor 4"]).answer("build harbor 3")
    == "That takes 250 crowns, and you have 200."
  expect in_town(1).after(["build h 1", "build h 1"]).answer("build h 1")
    == "The builders can only finish 2 apartments a year."
  expect in_town(1).after(["next"]).answer("build m 1")
    == "Nobody can build an apartment overnight."
}

test "an apartment needs a district, and from 1 to 4 rooms" {
  expect in_town(1).answer(each("build harbor 0", "build harbor 5", "build harbor big"))
    == "An apartment has from 1 to 4 rooms."
  expect in_town(1).answer("build moon 1") == "The districts are Harbor, Market and Orchard."
}

test "unbuild gives back the price of an apartment of any size" {
  (rooms, price) = each((1, 150), (2, 200), (3, 250), (4, 300))
  expect in_town(1).after(["build h {rooms}"]).answer("unbuild")
    == "Work stops on H19. You get {price} crowns back, and have 500."
}

test "unbuild takes no other words, on any day" {
  week: List<Str> = ["build h 1", "next", "next"]
  expect in_town(1).after(week[..each(0..=3)]).answer("unbuild h19") == "Type it like this: unbuild"
}

test "an apartment can't be called off while it's promised" {
  promised = in_town(1).after(["build h 1", "build m 4", "approve bello m20"])
  refused = promised.after(["unbuild"])
  expect refused.last_answer == "M20 is promised to the Bellos. Cancel their move first."
  expect refused.answer("plan") == promised.answer("plan")
  expect refused.after([each("cancel bello", "approve bello h6")]).answer("unbuild")
    == "Work stops on M20. You get 300 crowns back, and have 350."
}

test "an apartment that's called off is gone, and the next one gets its number" {
  in_town(1).expect_session("""
    > unbuild
    No apartment is being built.
    > build h 4
    Work starts on H19, with 4 rooms. You have 200 crowns left.
    > unbuild h19
    Type it like this: unbuild
    > unbuild
    Work stops on H19. You get 300 crowns back, and have 500.
    > unbuild
    No apartment is being built.
    > homes
      Home  Size     Tenant   Wants               Grumbles
      H1    1 room   Varga    1 room in Harbor    0
      H2    2 rooms  Kowal    2 rooms in Harbor   0
      H3    2 rooms  Abbott   2 rooms in Orchard  2
      H4    3 rooms  Tembo    3 rooms in Harbor   0
      H5    3 rooms  Wren     3 rooms in Orchard  2
      H6    4 rooms  Amari    3 rooms in Harbor   1
      M7    1 room   Moreno   2 rooms in Market   2
      M8    2 rooms  Eriksen  2 rooms in Market   0
      M9    2 rooms  Ueda     3 rooms in Market   2
      M10   3 rooms  Bello    4 rooms in Market   2
      M11   3 rooms  Okafor   3 rooms in Market   0
      M12   4 rooms  Patel    4 rooms in Harbor   1
      O13   1 room   Chen     2 rooms in Orchard  2
      O14   2 rooms  Nguyen   1 room in Orchard   1
      O15   2 rooms  (empty)
      O16   3 rooms  (empty)
      O17   3 rooms  Quill    2 rooms in Orchard  1
      O18   4 rooms  Ito      4 rooms in Orchard  0
    > approve patel h19
    No home has that address. Type homes for the list.
    > build m 4
    Work starts on M19, with 4 rooms. You have 200 crowns left.
    > approve bello m19
    The Bellos are promised M19. That frees M10.
    """)
}

test "both of the year's apartments can be called off, newest first, and built again" {
  in_town(1).expect_session("""
    > build h 1
    Work starts on H19, with 1 room. You have 350 crowns left.
    > build o 2
    Work starts on O20, with 2 rooms. You have 150 crowns left.
    > build m 1
    The builders can only finish 2 apartments a year.
    > unbuild
    Work stops on O20. You get 200 crowns back, and have 350.
    > build m 1
    Work starts on M20, with 1 room. You have 200 crowns left.
    > unbuild
    Work stops on M20. You get 150 crowns back, and have 350.
    > unbuild
    Work stops on H19. You get 150 crowns back, and have 500.
    > unbuild
    No apartment is being built.
    > build o 1
    Work starts on O19, with 1 room. You have 350 crowns left.
    > build o 1
    Work starts on O20, with 1 room. You have 200 crowns left.
    > build o 1
    The builders can only finish 2 apartments a year.
    """)
}

test "promises and hiring stay, and the refund can be spent" {
  in_town(1).expect_session("""
    > approve wren o16
    The Wrens are promised O16. That frees H5.
    > approve amari h5
    The Amaris are promised H5. That frees H6.
    > approve chen o14
    The Chens are promised O14, where the Nguyens want to leave but have no move
    approved. That frees O13.
    > approve nguyen o13
    The Nguyens are promised O13. That frees O14 for the Chens.
    > vans 1
    You have 1 van, with 400 crowns left. A circle needs storage, or a second van to
    park.
    > storage on
    You have 1 van and storage, with 360 crowns left. The day would end at 21:25,
    and cost 140 crowns in overtime.
    > build m 4
    Work starts on M19, with 4 rooms. You have 60 crowns left.
    > vans 2
    That takes 100 crowns, and you have 60.
    > unbuild
    Work stops on M19. You get 300 crowns back, and have 360.
    > vans 2
    You have 2 vans and storage, with 260 crowns left. The day would end at 13:45.
    > plan
    A chain of 2, from the vacancy at O16:
      Wren     H5  -> O16  grumbles 2 -> 0  keen
      Amari    H6  -> H5   grumbles 1 -> 0  willing
    A circle of 2, where the first load has to wait somewhere:
      Nguyen   O14 -> O13  grumbles 1 -> 0  willing
      Chen     O13 -> O14  grumbles 2 -> 0  keen
    You have 2 vans and storage, with 260 crowns left. The day would end at 13:45.
    > next
    FRIDAY
      The telephone doesn't ring. Nobody has backed out.

    A chain of 2, from the vacancy at O16:
      Wren     H5  -> O16  grumbles 2 -> 0  keen
      Amari    H6  -> H5   grumbles 1 -> 0  willing
    A circle of 2, where the first load has to wait somewhere:
      Nguyen   O14 -> O13  grumbles 1 -> 0  willing
      Chen     O13 -> O14  grumbles 2 -> 0  keen
    You have 2 vans and storage, with 260 crowns left. The day would end at 13:45.

    There's time tonight for 2 more approvals. Hiring now costs double, with no
    refunds. Type next to begin Saturday.
    > next
    SATURDAY
      08:00  Every lease in town ends. The yard opens its gates.
      09:15  Van 2 has emptied H6 of the Amaris' 3 beds, table and parrot cage.
      09:25  Van 2 parks outside H5 with the Amaris' things, until the Wrens are
             out.
      09:30  Van 1 has emptied H5 of the Wrens' 3 beds, table and grandfather clock.
      09:30  Van 2 unloads the Amaris into H5. The parrot has picked up a new word
             from the crew.
      10:10  Van 1 unloads the Wrens into O16. The grandfather clock strikes
             thirteen in the hall.
      11:45  Van 2 has emptied O14 of the Nguyens' bed, table and grandfather clock.
      11:55  Van 2 parks outside O13 with the Nguyens' things, until the Chens are
             out.
      12:30  Van 1 has emptied O13 of the Chens' 2 beds, table and fish tank.
      12:30  Van 2 unloads the Nguyens into O13.
      12:40  Van 1 unloads the Chens into O14. The fish ride in last, in a soup
             tureen.
      13:45  The last bed is in, and every household has its key.

    4 households moved, and the town went from 16 grumbles to 10.
    Your score so far is 10. Type next for next year.
    """)
}

test "the other apartment keeps its promise, and Friday and Sunday are too late" {
  in_town(1).expect_session("""
    > build m 4
    Work starts on M19, with 4 rooms. You have 200 crowns left.
    > approve bello m19
    The Bellos are promised M19. That frees M10.
    > build h 1
    Work starts on H20, with 1 room. You have 50 crowns left.
    > unbuild
    Work stops on H20. You get 150 crowns back, and have 200.
    > vans 1
    You have 1 van, with 100 crowns left. The day would end at 11:30.
    > plan
    A chain of 1, from the vacancy at M19:
      Bello    M10 -> M19  grumbles 2 -> 0  keen
    You have 1 van, with 100 crowns left. The day would end at 11:30.
    > next
    FRIDAY
      The telephone doesn't ring. Nobody has backed out.

    A chain of 1, from the vacancy at M19:
      Bello    M10 -> M19  grumbles 2 -> 0  keen
    You have 1 van, with 100 crowns left. The day would end at 11:30.

    There's time tonight for 2 more approvals. Hiring now costs double, with no
    refunds. Type next to begin Saturday.
    > unbuild
    It's too late to call off the builders.
    > unbuild now
    Type it like this: unbuild
    > next
    SATURDAY
      08:00  Every lease in town ends. The yard opens its gates.
      09:45  Van 1 has emptied M10 of the Bellos' 4 beds, table and piano.
      09:55  Van 1 unloads the Bellos into M19. The piano goes up the stairs on its
             side, groaning.
      11:30  The last bed is in, and every household has its key.

    1 household moved, and the town went from 16 grumbles to 14.
    Your score so far is 14. Type next for next year.
    > unbuild
    The office is closed on Sunday. Type next to go on.
    """)
}

test "last year's apartment can't be called off, though it came late and stands empty" {
  in_town(6).expect_session("""
    > build m 2
    Work starts on M19, with 2 rooms. You have 300 crowns left.
    > next
    FRIDAY
      ! The builders won't finish M19 until the fall.

    You have no vans, with 300 crowns left. No moves are approved.

    There's time tonight for 2 more approvals. Hiring now costs double, with no
    refunds. Type next to begin Saturday.
    > unbuild
    It's too late to call off the builders.
    > next
    SATURDAY
    Nobody moves. The curtains twitch all day for nothing.

    0 households moved, and the town went from 18 grumbles to 18.
    Your score so far is 18. Type next for next year.
    > next
    A YEAR GOES BY
      The Vargas have a baby, and need a room more.
      The Satos lose a son to the navy, and need a room less.
      The Kowals find a new job in Orchard.
      The Holts get a cousin who came for a weekend, and need a room more.
      The Abbotts lose a son to the navy, and need a room less.
      The Quills find a new job in Harbor.
      The Itos send a daughter to college, and need a room less.
      The Amaris lose a son to the navy, and need a room less.

    YEAR 2 OF 6, MONDAY
      Household  Home  Wants               Grumbles           Offer
      Costa *    H2    2 rooms in Orchard  2: a long commute
      Kowal      H3    2 rooms in Orchard  2: a long commute
      Zeller *   H4    4 rooms in Harbor   2: 1 room short
      Gupta *    H5    4 rooms in Harbor   2: 1 room short
      Goodall *  M7    2 rooms in Market   2: 1 room short
      Lund *     M9    3 rooms in Market   2: 1 room short
      Varga      M11   4 rooms in Market   2: 1 room short
      Quill      O13   1 room in Harbor    2: a long commute
      Dubek *    O18   4 rooms in Harbor   2: a long commute
      Bello      H6    4 rooms in Market   1: a commute
      Ito        M8    1 room in Market    1: 1 room spare
      Amari      M10   2 rooms in Market   1: 1 room spare
      * will leave town, unless Saturday brings them down to 1 grumble or none

    Standing empty: H1 (1 room), O15 (2 rooms), M19 (2 rooms)
    The town has 21 grumbles, and you have 800 crowns.
    > unbuild
    No apartment is being built.
    > build o 3
    Work starts on O20, with 3 rooms. You have 550 crowns left.
    > unbuild
    Work stops on O20. You get 250 crowns back, and have 800.
    > unbuild
    No apartment is being built.
    > homes
      Home  Size     Tenant   Wants               Grumbles
      H1    1 room   (empty)
      H2    2 rooms  Costa    2 rooms in Orchard  2
      H3    2 rooms  Kowal    2 rooms in Orchard  2
      H4    3 rooms  Zeller   4 rooms in Harbor   2
      H5    3 rooms  Gupta    4 rooms in Harbor   2
      H6    4 rooms  Bello    4 rooms in Market   1
      M7    1 room   Goodall  2 rooms in Market   2
      M8    2 rooms  Ito      1 room in Market    1
      M9    2 rooms  Lund     3 rooms in Market   2
      M10   3 rooms  Amari    2 rooms in Market   1
      M11   3 rooms  Varga    4 rooms in Market   2
      M12   4 rooms  Moreno   4 rooms in Market   0
      O13   1 room   Quill    1 room in Harbor    2
      O14   2 rooms  Holt     2 rooms in Orchard  0
      O15   2 rooms  (empty)
      O16   3 rooms  Abbott   3 rooms in Orchard  0
      O17   3 rooms  Sato     3 rooms in Orchard  0
      O18   4 rooms  Dubek    4 rooms in Harbor   2
      M19   2 rooms  (empty)
    """)
}

test "Friday is too late with nothing ordered, and a later year's refund adds to its savings" {
  friday = in_town(1).after(["next", "unbuild"])
  expect friday.last_answer == "It's too late to call off the builders."

  monday = friday.after(["next", "next"])
  monday.expect_session("""
    > build o 3
    Work starts on O19, with 3 rooms. You have 750 crowns left.
    > unbuild
    Work stops on O19. You get 250 crowns back, and have 1,000.
    """)
  expect monday.after(["build o 3", "unbuild"]).answer("requests")
    == in_town(1).after(["next", "next", "next"]).answer("requests")
}

test "building an apartment and calling it straight off is as if it had never been ordered" (
  seed: Int,
) {
  var rng = random.stream(seed, 4)
  play_at_random(seed, game => {
    var undone = copy game
    if not say(edit undone, "build m {1 + rng.below(4)}")[0].starts_with("Work starts") { return }

    expect say(edit undone, "unbuild")[0].starts_with("Work stops")
    expect undone.cash == game.cash and undone.town == game.town
    expect undone.arranged == game.arranged and future(undone) == future(game)
  })
}

data Receipt { address: Text, paid: Int }

test "unbuild refunds what was paid for this year's newest apartment, once, unless it's promised" (
  seed: Int,
) {
  var game = Game.new(seed), rng = random.stream(seed, 5)
  for _ in 1..=5 {
    var receipts = List<Receipt>()
    for _ in 0..rng.below(30) {
      before = copy game
      line = match rng.below(4) {
        0 => "build m {1 + rng.below(4)}"
        1 => "unbuild"
        else => random_order(game.town, edit rng)
      }

      said = say(edit game, line).join(" ")
      if said.starts_with("Work starts") {
        address = game.town.homes[before.town.homes.size].address()
        receipts.push(Receipt { address, paid: before.cash - game.cash })
      }

      if line != "unbuild" { continue }
      expect game.town.households == before.town.households
      expect game.arranged.equipment == before.arranged.equipment
      newest = receipts.pop() else {
        expect said == "No apartment is being built." and game.cash == before.cash
        continue
      }

      if before.town.households.any(household => household.offer?.address() == newest.address) {
        expect said.starts_with("{newest.address} is promised") and game.cash == before.cash
        receipts.push(newest)
      } else {
        expect said.starts_with("Work stops on {newest.address}. You get {newest.paid} crowns")
        expect game.cash == before.cash + newest.paid
      }
    }

    _ = reach_saturday(edit game)
    _ = say(edit game, "next")
  }
}
