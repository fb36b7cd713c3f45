// Whole sessions with `unbuild`, as the owner wrote them out.
import ./play/helpers/player { in_town }

test "a list that doesn't need the apartment stays" {
  in_town(1).expect_session("""
    > build h 1
    Work starts on H19, with 1 room. You have 350 crowns left.
    > ways quill
    Way 1, a chain: 4 grumbles fewer, 73% sure.
      Quill    O17 -> O14  grumbles 1 -> 0  willing
      Nguyen   O14 -> O13  grumbles 1 -> 0  willing
      Chen     O13 -> O15  grumbles 2 -> 0  keen
    Way 2, a chain: 4 grumbles fewer, 59% sure.
      Quill    O17 -> O14  grumbles 1 -> 0  willing
      Nguyen   O14 -> O13  grumbles 1 -> 0  willing
      Chen     O13 -> M9   grumbles 2 -> 1  willing
      Ueda     M9  -> O16  grumbles 2 -> 1  willing
    Way 3, a circle: 4 grumbles fewer, 59% sure.
      Quill    O17 -> O14  grumbles 1 -> 0  willing
      Nguyen   O14 -> O13  grumbles 1 -> 0  willing
      Chen     O13 -> M9   grumbles 2 -> 1  willing
      Ueda     M9  -> O17  grumbles 2 -> 1  willing
    Way 4, a chain: 3 grumbles fewer, 67% sure.
      Quill    O17 -> O14  grumbles 1 -> 0  willing
      Nguyen   O14 -> O13  grumbles 1 -> 0  willing
      Chen     O13 -> O16  grumbles 2 -> 1  willing
    Way 5, a circle: 3 grumbles fewer, 67% sure.
      Quill    O17 -> O14  grumbles 1 -> 0  willing
      Nguyen   O14 -> O13  grumbles 1 -> 0  willing
      Chen     O13 -> O17  grumbles 2 -> 1  willing
    Type take and a number to approve one.
    > unbuild
    Work stops on H19. You get 150 crowns back, and have 500.
    > take 1
    Way 1 is approved.
    A chain of 3, from the vacancy at O15:
      Chen     O13 -> O15  grumbles 2 -> 0  keen
      Nguyen   O14 -> O13  grumbles 1 -> 0  willing
      Quill    O17 -> O14  grumbles 1 -> 0  willing
    You have no vans, with 500 crowns left. Nobody can move without a van.
    """)
}
