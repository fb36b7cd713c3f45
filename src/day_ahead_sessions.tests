// Whole sessions about what the player is told of the day ahead, as the owner wrote them out.
import ./play/helpers/player { in_town }

test "a third van doesn't make the day longer, and a fourth shortens it" {
  in_town(8).after(["ways", "take 5"]).expect_session("""
    > vans 2
    You have 2 vans, with 300 crowns left. The day would end at 12:55.
    > vans 3
    You have 3 vans, with 200 crowns left. The day would end at 12:55.
    > storage on
    You have 3 vans and storage, with 160 crowns left. The day would end at 12:55.
    > vans 4
    You have 4 vans and storage, with 60 crowns left. The day would end at 10:45.
    """)
}

test "the log leaves out a van that stays in the yard" {
  in_town(860).after(["ways", "take 1", "ways", "take 3"]).expect_session("""
    > vans 3
    You have 3 vans, with 200 crowns left. The day would end at 13:05.
    > next
    FRIDAY
      The telephone doesn't ring. Nobody has backed out.

    A chain of 2, from the vacancy at O14:
      Quill    M9  -> O14  grumbles 1 -> 0  willing
      Tembo    O13 -> M9   grumbles 2 -> 1  willing
    A circle of 2, where the first load has to wait somewhere:
      Costa    H4  -> H3   grumbles 1 -> 0  willing
      Doyle    H3  -> H4   grumbles 2 -> 0  keen
    You have 3 vans, with 200 crowns left. The day would end at 13:05.

    There's time tonight for 2 more approvals. Hiring now costs double, with no
    refunds. Type next to begin Saturday.
    > next
    SATURDAY
      08:00  Every lease in town ends. The yard opens its gates.
      09:15  Van 1 has emptied M9 of the Quills' 2 beds, table and fish tank.
      09:25  Van 2 has emptied O13 of the Tembos' 2 beds, table and canoe.
      09:40  Van 1 unloads the Quills into O14. The fish ride in last, in a soup
             tureen.
      09:50  Van 2 unloads the Tembos into M9. The canoe goes in by the kitchen
             window.
      12:05  Van 2 has emptied H3 of the Doyles' 3 beds, table and stuffed pike.
      12:10  Van 1 has emptied H4 of the Costas' 2 beds, table and lemon tree.
      12:15  Van 2 unloads the Doyles into H4. The stuffed pike is hung before
             anyone finds the kettle.
      12:20  Van 1 unloads the Costas into H3. The lemon tree leaves a lemon on
             every landing.
      13:05  The last bed is in, and every household has its key.

    4 households moved, and the town went from 13 grumbles to 8.
    Your score so far is 8. Type next for next year.
    """)
}

test "a way frees two moves that were stuck behind it" {
  in_town(1).expect_session("""
    > approve amari h5
    The Amaris are promised H5, where the Wrens want to leave but have no move
    approved. That frees H6.
    > approve patel h6
    The Patels are promised H6, where the Amaris are stuck. That frees M12.
    """)

  week = in_town(1).after(["approve amari h5", "approve patel h6", "ways bello", "ways wren"])
  week.expect_session("""
    > take 2
    Way 2 is approved.
    A chain of 6, from the vacancy at O16:
      Chen     O13 -> O16  grumbles 2 -> 1  willing
      Nguyen   O14 -> O13  grumbles 1 -> 0  willing
      Quill    O17 -> O14  grumbles 1 -> 0  willing
      Wren     H5  -> O17  grumbles 2 -> 0  keen
      Amari    H6  -> H5   grumbles 1 -> 0  willing
      Patel    M12 -> H6   grumbles 1 -> 0  willing
    You have no vans, with 500 crowns left. Nobody can move without a van.
    """)
}
