// Whole sessions about what the player is told of the day ahead, as the owner wrote them out.
import ./play/helpers/player { in_town }

test "a way frees two moves that were stuck behind it" {
  in_town(1).expect_session("""
    > approve amari h5
    The Amaris are promised H5, where the Wrens want to leave but have no move
    approved. That frees H6.
    > approve patel h6
    The Patels are promised H6, where the Amaris are stuck. That frees M12.
    """)

  week = in_town(1).after(["approve amari h5", "approve patel h6", "ways bello", "ways wren"])
  week.expect_session("""
    > take 2
    Way 2 is approved.
    A chain of 6, from the vacancy at O16:
      Chen     O13 -> O16  grumbles 2 -> 1  willing
      Nguyen   O14 -> O13  grumbles 1 -> 0  willing
      Quill    O17 -> O14  grumbles 1 -> 0  willing
      Wren     H5  -> O17  grumbles 2 -> 0  keen
      Amari    H6  -> H5   grumbles 1 -> 0  willing
      Patel    M12 -> H6   grumbles 1 -> 0  willing
    You have no vans, with 500 crowns left. Nobody can move without a van.
    """)
}
