// Whole sessions with `ways` and `take`, as the owner wrote them out.
import ./play/helpers/player { in_town }

test "mistakes, hiring and refusals leave the list, and canceling ends it" {
  in_town(1).expect_session("""
    > take 1
    There's no list to take from. Type ways for one.
    > ways quill
    Way 1, a chain: 4 grumbles fewer, 73% sure.
      Quill    O17 -> O14  grumbles 1 -> 0  willing
      Nguyen   O14 -> O13  grumbles 1 -> 0  willing
      Chen     O13 -> O15  grumbles 2 -> 0  keen
    Way 2, a chain: 4 grumbles fewer, 59% sure.
      Quill    O17 -> O14  grumbles 1 -> 0  willing
      Nguyen   O14 -> O13  grumbles 1 -> 0  willing
      Chen     O13 -> M9   grumbles 2 -> 1  willing
      Ueda     M9  -> O16  grumbles 2 -> 1  willing
    Way 3, a circle: 4 grumbles fewer, 59% sure.
      Quill    O17 -> O14  grumbles 1 -> 0  willing
      Nguyen   O14 -> O13  grumbles 1 -> 0  willing
      Chen     O13 -> M9   grumbles 2 -> 1  willing
      Ueda     M9  -> O17  grumbles 2 -> 1  willing
    Way 4, a chain: 3 grumbles fewer, 67% sure.
      Quill    O17 -> O14  grumbles 1 -> 0  willing
      Nguyen   O14 -> O13  grumbles 1 -> 0  willing
      Chen     O13 -> O16  grumbles 2 -> 1  willing
    Way 5, a circle: 3 grumbles fewer, 67% sure.
      Quill    O17 -> O14  grumbles 1 -> 0  willing
      Nguyen   O14 -> O13  grumbles 1 -> 0  willing
      Chen     O13 -> O17  grumbles 2 -> 1  willing
    Type take and a number to approve one.
    > take 6
    The list has no such way.
    > take 0
    The list has no such way.
    > take first
    Type it like this: take NUMBER
    > ways nobody
    No household has that name. Type homes for the list.
    > vans 2
    You have 2 vans, with 300 crowns left. No moves are approved.
    > approve varga o18
    The Vargas would rather stay than take O18: 3 rooms spare, a long commute.
    > take 1
    Way 1 is approved.
    A chain of 3, from the vacancy at O15:
      Chen     O13 -> O15  grumbles 2 -> 0  keen
      Nguyen   O14 -> O13  grumbles 1 -> 0  willing
      Quill    O17 -> O14  grumbles 1 -> 0  willing
    You have 2 vans, with 300 crowns left. The day would end at 12:35.
    > ways moreno
    Way 1, a chain: 5 grumbles fewer, 79% sure.
      Moreno   M7  -> M9   grumbles 2 -> 0  keen
      Ueda     M9  -> H5   grumbles 2 -> 1  willing
      Wren     H5  -> O16  grumbles 2 -> 0  keen
    Way 2, a chain: 5 grumbles fewer, 64% sure.
      Moreno   M7  -> H3   grumbles 2 -> 1  willing
      Abbott   H3  -> M9   grumbles 2 -> 1  willing
      Ueda     M9  -> H5   grumbles 2 -> 1  willing
      Wren     H5  -> O16  grumbles 2 -> 0  keen
    Way 3, a chain: 5 grumbles fewer, 64% sure.
      Moreno   M7  -> M10  grumbles 2 -> 1  willing
      Bello    M10 -> H6   grumbles 2 -> 1  willing
      Amari    H6  -> H5   grumbles 1 -> 0  willing
      Wren     H5  -> O16  grumbles 2 -> 0  keen
    Way 4, a chain: 5 grumbles fewer, 57% sure.
      Moreno   M7  -> M9   grumbles 2 -> 0  keen
      Ueda     M9  -> H5   grumbles 2 -> 1  willing
      Wren     H5  -> O17  grumbles 2 -> 0  keen
    Way 5, a chain: 5 grumbles fewer, 53% sure.
      Moreno   M7  -> M8   grumbles 2 -> 0  keen
      Eriksen  M8  -> M9   grumbles 0 -> 0  wary
      Ueda     M9  -> H5   grumbles 2 -> 1  willing
      Wren     H5  -> O16  grumbles 2 -> 0  keen
    Type take and a number to approve one.
    > cancel quill
    The Quills will stay in O17.
    > take 1
    There's no list to take from. Type ways for one.
    """)
}
