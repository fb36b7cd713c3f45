// Reading what the player types, the households' names, and `help`.
import /src/game { Game }
import ./helpers/player { in_town, say, would_print }
import ./helpers/random_player { play_at_random }
import ./helpers/readers { bare_words, plural }

test "help lists the commands, and gives the rules, the prices and the scoring" {
  monday = in_town(1)
  friday = monday.after(["vans 2", "next", "approve wren o16"])
  each(monday, friday).expect_session("""
    > help
      requests               list who wants to move, and why
      homes                  list every home and who lives in it
      offers [NAME or HOME]  list helpful moves, or all for one household or home
      ways [NAME]            list the best chains and circles, or one household's
      take NUMBER            approve every move of a way on the latest list
      approve NAME HOME      promise a home to a household
      cancel NAME            take a promise back
      build DISTRICT ROOMS   build an apartment, in time for Saturday
      unbuild                call off this year's newest apartment, on Monday
      vans COUNT             hire this many vans in all
      storage on or off      rent storage, so that a circle needs no parked van
      plan                   show the chains and circles that are approved
      next                   go on to the next day
      help                   show this list
      quit                   leave the game

    Harbor, Market and Orchard lie along one road. A household grumbles twice for
    each missing room, once for each spare room, and once for each district between
    home and work. It will take any home that's no worse, but the less it gains, the
    likelier it is to back out on Friday. Two Saturdays in a row with 2 grumbles or
    more, and it leaves town.

    A way is a whole chain or circle of up to 4 new moves. Its worth is the grumbles
    that it ends, plus 10 for each starred household that it keeps in town, all
    times its chance of getting through Friday. Type ways for the best 5, and take
    to approve one. The list lasts until a promise changes, you build, you call off
    an apartment that it needs, or the day ends.

    You get 500 crowns a year, and keep what you don't spend. A van costs 100 and
    storage 40. You can build 2 apartments a year, from 150 for 1 room to 300 for 4.
    Overtime is 20 a half hour from 18:00, and everyone has to be in by midnight.

    Your score is the grumbles left on each Saturday night, plus 10 for each
    household that leaves. Finish on 30 or less, and you get a statue.
    """)
}

test "a mistyped line is explained" {
  in_town(1).expect_session("""
    > dance
    That isn't a command. Type help for the list.
    > approve wren
    Type it like this: approve NAME HOME
    > storage maybe
    Type it like this: storage on or off
    > approve nobody h1
    No household has that name. Type homes for the list.
    > approve wren m16
    No home has that address. Type homes for the list.
    > approve wren 0
    No home has that address. Type homes for the list.
    > offers 99999999999999999999
    No home has that address. Type homes for the list.
    """)
}

test "an order may be typed in any case, with a name in the plural and an address by its number" {
  expect in_town(1).answer(each("approve Wren O16", "APPROVE Wrens 16"))
    == in_town(1).answer("approve wren o16")
}

test "the Finches are called that, and can be typed with three spellings" {
  name = each("finch", "finches", "finchs")
  expect in_town(3).answer("approve {name} m12").starts_with("The Finches are promised M12")
  expect in_town(3)
    .after(["approve finch m12"])
    .answer("cancel {name}")
    .starts_with("The Finches will stay")
  expect in_town(3).answer(each("offers {name}", "ways {name}")).contains("\n  Finch ")
}

test "the Finches are named rightly in answers, the log and the news" {
  in_town(0).expect_session("""
    > offers finches
      Household  From  To   Grumbles  Mood     Where
      Finch      H6    H4   1 -> 0    willing  the Jansens want to leave
      Finch      H6    H5   1 -> 0    willing  the Guptas are content
      Finch      H6    M10  1 -> 1    wary     the Kowals want to leave
      Finch      H6    M11  1 -> 1    wary     the Wrens want to leave
    > approve finch h4
    The Finches are promised H4, where the Jansens want to leave but have no move
    approved. That frees H6.
    > cancel finchs
    The Finches will stay in H6.
    > approve finches h4
    The Finches are promised H4, where the Jansens want to leave but have no move
    approved. That frees H6.
    > approve jansen h6
    The Jansens are promised H6. That frees H4 for the Finches.
    > vans 2
    You have 2 vans, with 300 crowns left. The day would end at 11:25.
    > next
    FRIDAY
      The telephone doesn't ring. Nobody has backed out.

    A circle of 2, where the first load has to wait somewhere:
      Finch    H6  -> H4   grumbles 1 -> 0  willing
      Jansen   H4  -> H6   grumbles 2 -> 0  keen
    You have 2 vans, with 300 crowns left. The day would end at 11:25.

    There's time tonight for 2 more approvals. Hiring now costs double, with no
    refunds. Type next to begin Saturday.
    > next
    SATURDAY
      08:00  Every lease in town ends. The yard opens its gates.
      09:15  Van 1 has emptied H6 of the Finches' 3 beds, table and parrot cage.
      09:25  Van 1 parks outside H4 with the Finches' things, until the Jansens are
             out.
      09:50  Van 2 has emptied H4 of the Jansens' 4 beds, table and fish tank.
      09:50  Van 1 unloads the Finches into H4. The parrot has picked up a new word
             from the crew.
      10:00  Van 2 unloads the Jansens into H6. The fish ride in last, in a soup
             tureen.
      11:25  The last bed is in, and every household has its key.

    2 households moved, and the town went from 13 grumbles to 10.
    Your score so far is 10. Type next for next year.
    > next
    A YEAR GOES BY
      The Kowals have a baby, and need a room more.
      The Finches find a new job in Market.
      The Jansens find a new job in Orchard.
      The Guptas find a new job in Orchard.
      The Abbotts have a baby, and need a room more.
      The Holts take in a grandmother, and need a room more.
      The Tembos find a new job in Orchard.
      The Farrows get a cousin who came for a weekend, and need a room more.

    YEAR 2 OF 6, MONDAY
      Household  Home  Wants               Grumbles           Offer
      Gupta      H5    3 rooms in Orchard  2: a long commute
      Jansen     H6    4 rooms in Orchard  2: a long commute
      Farrow     M7    2 rooms in Market   2: 1 room short
      Abbott     M9    3 rooms in Market   2: 1 room short
      Dubek *    O13   1 room in Harbor    2: a long commute
      Zeller *   O17   4 rooms in Orchard  2: 1 room short
      Finch      H4    3 rooms in Market   1: a commute
      Tembo      M8    2 rooms in Orchard  1: a commute
      Wren       M11   2 rooms in Market   1: 1 room spare
      Goodall    M12   4 rooms in Harbor   1: a commute
      Rossi      O14   1 room in Orchard   1: 1 room spare
      Ueda       O18   3 rooms in Orchard  1: 1 room spare
      * will leave town, unless Saturday brings them down to 1 grumble or none

    Standing empty: H2 (2 rooms), H3 (2 rooms)
    The town has 18 grumbles, and you have 800 crowns.
    """)
}

test "every screen spells each name's plural rightly, and every command accepts it" (seed: Int) {
  play_at_random(seed, game => {
    var later = copy game
    var said = ["plan", "offers", "next"].flat_map(line => say(edit later, line))
    for household in game.town.households {
      name = household.family.name
      for order in ["offers NAME", "ways NAME", "cancel NAME", "approve NAME 9"] {
        reply = would_print(game, order.replace("NAME", name))
        expect would_print(game, order.replace("NAME", plural(name))) == reply
        said += reply
      }
    }

    words = Set.of(bare_words(said.join(" ")))
    for household in game.town.households + later.town.households {
      name = household.family.name
      for word in words {
        if word.starts_with(name) and word != name { expect word == plural(name) }
      }
    }
  })
}

test "any line at all gets an answer" (line: Text) {
  var game = Game.new(1)
  _ = say(edit game, line)
}
