// Which ways are listed, in what order, and with what figures.
import ./helpers/player { in_town }
import ./helpers/random_player { play_at_random }
import ./helpers/readers { listed_ways }
import ./helpers/scenes { chain_of_two, nobody_left_to_help, quills_back_out, swap }
import ./helpers/ways_by_hand { Found, every_way, top_five }

test "ways are listed best first, with their figures and moves, and taking one shows the plan" {
  in_town(1).expect_session("""
    > ways
    Way 1, a chain: 6 grumbles fewer, 69% sure.
      Wren     H5  -> O17  grumbles 2 -> 0  keen
      Quill    O17 -> O14  grumbles 1 -> 0  willing
      Nguyen   O14 -> O13  grumbles 1 -> 0  willing
      Chen     O13 -> O15  grumbles 2 -> 0  keen
    Way 2, a chain: 6 grumbles fewer, 69% sure.
      Moreno   M7  -> H3   grumbles 2 -> 1  willing
      Abbott   H3  -> O14  grumbles 2 -> 0  keen
      Nguyen   O14 -> O13  grumbles 1 -> 0  willing
      Chen     O13 -> O15  grumbles 2 -> 0  keen
    Way 3, a chain: 6 grumbles fewer, 69% sure.
      Moreno   M7  -> M9   grumbles 2 -> 0  keen
      Ueda     M9  -> H5   grumbles 2 -> 1  willing
      Wren     H5  -> O17  grumbles 2 -> 0  keen
      Quill    O17 -> O15  grumbles 1 -> 0  willing
    Way 4, a chain: 6 grumbles fewer, 69% sure.
      Ueda     M9  -> M10  grumbles 2 -> 0  keen
      Bello    M10 -> H6   grumbles 2 -> 1  willing
      Amari    H6  -> H5   grumbles 1 -> 0  willing
      Wren     H5  -> O16  grumbles 2 -> 0  keen
    Way 5, a chain: 6 grumbles fewer, 69% sure.
      Bello    M10 -> M12  grumbles 2 -> 0  keen
      Patel    M12 -> H6   grumbles 1 -> 0  willing
      Amari    H6  -> H5   grumbles 1 -> 0  willing
      Wren     H5  -> O16  grumbles 2 -> 0  keen
    Type take and a number to approve one.
    > take 4
    Way 4 is approved.
    A chain of 4, from the vacancy at O16:
      Wren     H5  -> O16  grumbles 2 -> 0  keen
      Amari    H6  -> H5   grumbles 1 -> 0  willing
      Bello    M10 -> H6   grumbles 2 -> 1  willing
      Ueda     M9  -> M10  grumbles 2 -> 0  keen
    You have no vans, with 500 crowns left. Nobody can move without a van.
    > ways nguyen
    Way 1, a circle: 3 grumbles fewer, 83% sure.
      Nguyen   O14 -> O13  grumbles 1 -> 0  willing
      Chen     O13 -> O14  grumbles 2 -> 0  keen
    Way 2, a chain: 3 grumbles fewer, 83% sure.
      Nguyen   O14 -> O13  grumbles 1 -> 0  willing
      Chen     O13 -> O15  grumbles 2 -> 0  keen
    Way 3, a circle: 3 grumbles fewer, 67% sure.
      Nguyen   O14 -> O13  grumbles 1 -> 0  willing
      Chen     O13 -> O17  grumbles 2 -> 1  willing
      Quill    O17 -> O14  grumbles 1 -> 0  willing
    Way 4, a chain: 3 grumbles fewer, 67% sure.
      Nguyen   O14 -> O13  grumbles 1 -> 0  willing
      Chen     O13 -> O17  grumbles 2 -> 1  willing
      Quill    O17 -> O15  grumbles 1 -> 0  willing
    Way 5, a circle: 3 grumbles fewer, 55% sure.
      Nguyen   O14 -> O13  grumbles 1 -> 0  willing
      Chen     O13 -> H3   grumbles 2 -> 2  wary
      Abbott   H3  -> O14  grumbles 2 -> 0  keen
    Type take and a number to approve one.
    > take 2
    Way 2 is approved.
    A chain of 2, from the vacancy at O15:
      Chen     O13 -> O15  grumbles 2 -> 0  keen
      Nguyen   O14 -> O13  grumbles 1 -> 0  willing
    A chain of 4, from the vacancy at O16:
      Wren     H5  -> O16  grumbles 2 -> 0  keen
      Amari    H6  -> H5   grumbles 1 -> 0  willing
      Bello    M10 -> H6   grumbles 2 -> 1  willing
      Ueda     M9  -> M10  grumbles 2 -> 0  keen
    You have no vans, with 500 crowns left. Nobody can move without a van.
    > ways varga
    No way of up to 4 moves helps the Vargas.
    > ways wren
    The Wrens are already promised O16.
    """)
}

test "a circle is listed once, and is held on Saturday" {
  in_town(22).expect_session("""
    > ways
    Way 1, a circle: 5 grumbles fewer, 64% sure.
      Gupta    H3  -> H5   grumbles 2 -> 0  keen
      Sato     H5  -> M10  grumbles 1 -> 0  willing
      Abbott   M10 -> H4   grumbles 1 -> 0  willing
      Patel    H4  -> H3   grumbles 1 -> 0  willing
    Way 2, a chain: 5 grumbles fewer, 64% sure.
      Wren     M8  -> M7   grumbles 1 -> 0  willing
      Tembo    M7  -> H3   grumbles 2 -> 1  willing
      Gupta    H3  -> H5   grumbles 2 -> 0  keen
      Sato     H5  -> M11  grumbles 1 -> 0  willing
    Way 3, a chain: 5 grumbles fewer, 64% sure.
      Abbott   M10 -> H4   grumbles 1 -> 0  willing
      Patel    H4  -> H3   grumbles 1 -> 0  willing
      Gupta    H3  -> H5   grumbles 2 -> 0  keen
      Sato     H5  -> M11  grumbles 1 -> 0  willing
    Way 4, a chain: 5 grumbles fewer, 64% sure.
      Holt     O13 -> M7   grumbles 2 -> 1  willing
      Tembo    M7  -> H3   grumbles 2 -> 1  willing
      Gupta    H3  -> H5   grumbles 2 -> 0  keen
      Sato     H5  -> M11  grumbles 1 -> 0  willing
    Way 5, a chain: 4 grumbles fewer, 73% sure.
      Patel    H4  -> H3   grumbles 1 -> 0  willing
      Gupta    H3  -> H5   grumbles 2 -> 0  keen
      Sato     H5  -> M11  grumbles 1 -> 0  willing
    Type take and a number to approve one.
    > take 1
    Way 1 is approved.
    A circle of 4, where the first load has to wait somewhere:
      Patel    H4  -> H3   grumbles 1 -> 0  willing
      Abbott   M10 -> H4   grumbles 1 -> 0  willing
      Sato     H5  -> M10  grumbles 1 -> 0  willing
      Gupta    H3  -> H5   grumbles 2 -> 0  keen
    You have no vans, with 500 crowns left. Nobody can move without a van.
    """)

  in_town(22).after(["ways", "take 1", "vans 3", "next", "next"]).expect_session("""
    > ways
    The office is closed on Sunday. Type next to go on.
    > take 1
    The office is closed on Sunday. Type next to go on.
    """)
}

test "ways avoid stuck moves, and may free them" {
  in_town(1).expect_session("""
    > approve amari h5
    The Amaris are promised H5, where the Wrens want to leave but have no move
    approved. That frees H6.
    > approve patel h6
    The Patels are promised H6, where the Amaris are stuck. That frees M12.
    > ways bello
    No way of up to 4 moves helps the Bellos.
    > ways wren
    Way 1, a chain: 6 grumbles fewer, 69% sure.
      Wren     H5  -> O17  grumbles 2 -> 0  keen
      Quill    O17 -> O14  grumbles 1 -> 0  willing
      Nguyen   O14 -> O13  grumbles 1 -> 0  willing
      Chen     O13 -> O15  grumbles 2 -> 0  keen
    Way 2, a chain: 5 grumbles fewer, 64% sure.
      Wren     H5  -> O17  grumbles 2 -> 0  keen
      Quill    O17 -> O14  grumbles 1 -> 0  willing
      Nguyen   O14 -> O13  grumbles 1 -> 0  willing
      Chen     O13 -> O16  grumbles 2 -> 1  willing
    Way 3, a circle: 6 grumbles fewer, 44% sure.
      Wren     H5  -> O17  grumbles 2 -> 0  keen
      Quill    O17 -> M9   grumbles 1 -> 1  wary
      Ueda     M9  -> M10  grumbles 2 -> 0  keen
      Bello    M10 -> M12  grumbles 2 -> 0  keen
    Way 4, a chain: 3 grumbles fewer, 83% sure.
      Wren     H5  -> O17  grumbles 2 -> 0  keen
      Quill    O17 -> O15  grumbles 1 -> 0  willing
    Way 5, a chain: 4 grumbles fewer, 48% sure.
      Wren     H5  -> O17  grumbles 2 -> 0  keen
      Quill    O17 -> O14  grumbles 1 -> 0  willing
      Nguyen   O14 -> M7   grumbles 1 -> 1  wary
      Moreno   M7  -> O15  grumbles 2 -> 1  willing
    Type take and a number to approve one.
    > take 2
    Way 2 is approved.
    A chain of 6, from the vacancy at O16:
      Chen     O13 -> O16  grumbles 2 -> 1  willing
      Nguyen   O14 -> O13  grumbles 1 -> 0  willing
      Quill    O17 -> O14  grumbles 1 -> 0  willing
      Wren     H5  -> O17  grumbles 2 -> 0  keen
      Amari    H6  -> H5   grumbles 1 -> 0  willing
      Patel    M12 -> H6   grumbles 1 -> 0  willing
    You have no vans, with 500 crowns left. Nobody can move without a van.
    """)
}

test "a new apartment adds its risk to the ways that are listed afresh" {
  in_town(1).expect_session("""
    > ways amari
    Way 1, a circle: 5 grumbles fewer, 64% sure.
      Amari    H6  -> H5   grumbles 1 -> 0  willing
      Wren     H5  -> M10  grumbles 2 -> 1  willing
      Bello    M10 -> M12  grumbles 2 -> 0  keen
      Patel    M12 -> H6   grumbles 1 -> 0  willing
    Way 2, a chain: 4 grumbles fewer, 73% sure.
      Amari    H6  -> H5   grumbles 1 -> 0  willing
      Wren     H5  -> O17  grumbles 2 -> 0  keen
      Quill    O17 -> O15  grumbles 1 -> 0  willing
    Way 3, a chain: 3 grumbles fewer, 83% sure.
      Amari    H6  -> H5   grumbles 1 -> 0  willing
      Wren     H5  -> O16  grumbles 2 -> 0  keen
    Way 4, a circle: 3 grumbles fewer, 67% sure.
      Amari    H6  -> H5   grumbles 1 -> 0  willing
      Wren     H5  -> M10  grumbles 2 -> 1  willing
      Bello    M10 -> H6   grumbles 2 -> 1  willing
    Way 5, a chain: 4 grumbles fewer, 48% sure.
      Amari    H6  -> H4   grumbles 1 -> 0  willing
      Tembo    H4  -> H5   grumbles 0 -> 0  wary
      Wren     H5  -> O17  grumbles 2 -> 0  keen
      Quill    O17 -> O15  grumbles 1 -> 0  willing
    Type take and a number to approve one.
    > build o 3
    Work starts on O19, with 3 rooms. You have 250 crowns left.
    > take 1
    There's no list to take from. Type ways for one.
    > approve wren o19
    The Wrens are promised O19. That frees H5.
    > ways amari
    Way 1, a chain: 1 grumble fewer, 69% sure.
      Amari    H6  -> H5   grumbles 1 -> 0  willing
    Way 2, a chain: 1 grumble fewer, 46% sure.
      Amari    H6  -> H4   grumbles 1 -> 0  willing
      Tembo    H4  -> H5   grumbles 0 -> 0  wary
    Type take and a number to approve one.
    > take 1
    Way 1 is approved.
    A chain of 2, from the vacancy at O19:
      Wren     H5  -> O19  grumbles 2 -> 0  keen
      Amari    H6  -> H5   grumbles 1 -> 0  willing
    You have no vans, with 250 crowns left. Nobody can move without a van.
    """)
}

test "a way shares the risks of the moves ahead, until Friday" {
  monday = in_town(1).after([
    "approve wren o16", "approve amari h5", "approve chen o15", "approve patel h6",
    "approve bello m12", "approve ueda m10", "approve moreno m9",
  ])
  monday.expect_session("""
    > ways
    Way 1, a chain: 3 grumbles fewer, 79% sure.
      Abbott   H3  -> O14  grumbles 2 -> 0  keen
      Nguyen   O14 -> O13  grumbles 1 -> 0  willing
    Way 2, a chain: 3 grumbles fewer, 64% sure.
      Abbott   H3  -> O17  grumbles 2 -> 1  willing
      Quill    O17 -> O14  grumbles 1 -> 0  willing
      Nguyen   O14 -> O13  grumbles 1 -> 0  willing
    Way 3, a chain: 2 grumbles fewer, 73% sure.
      Quill    O17 -> O14  grumbles 1 -> 0  willing
      Nguyen   O14 -> O13  grumbles 1 -> 0  willing
    Way 4, a chain: 1 grumble fewer, 83% sure.
      Nguyen   O14 -> O13  grumbles 1 -> 0  willing
    Way 5, a chain: 2 grumbles fewer, 39% sure.
      Abbott   H3  -> O14  grumbles 2 -> 0  keen
      Nguyen   O14 -> M7   grumbles 1 -> 1  wary
    Type take and a number to approve one.
    > next
    FRIDAY
      The telephone doesn't ring. Nobody has backed out.

    A chain of 1, from the vacancy at O15:
      Chen     O13 -> O15  grumbles 2 -> 0  keen
    A chain of 6, from the vacancy at O16:
      Wren     H5  -> O16  grumbles 2 -> 0  keen
      Amari    H6  -> H5   grumbles 1 -> 0  willing
      Patel    M12 -> H6   grumbles 1 -> 0  willing
      Bello    M10 -> M12  grumbles 2 -> 0  keen
      Ueda     M9  -> M10  grumbles 2 -> 0  keen
      Moreno   M7  -> M9   grumbles 2 -> 0  keen
    You have no vans, with 500 crowns left. Nobody can move without a van.

    There's time tonight for 2 more approvals. Hiring now costs double, with no
    refunds. Type next to begin Saturday.
    > take 1
    There's no list to take from. Type ways for one.
    > approve nguyen o13
    The Nguyens are promised O13. That frees O14. You have 1 approval left.
    > ways
    Way 1, a chain: 2 grumbles fewer, 100% sure.
      Abbott   H3  -> O14  grumbles 2 -> 0  keen
    Way 2, a chain: 1 grumble fewer, 100% sure.
      Quill    O17 -> O14  grumbles 1 -> 0  willing
    Type take and a number to approve one.
    > ways quill
    Way 1, a chain: 1 grumble fewer, 100% sure.
      Quill    O17 -> O14  grumbles 1 -> 0  willing
    Type take and a number to approve one.
    > ways ito
    No way of up to 1 move helps the Itos.
    """)
}

test "on Friday ways are short and certain, and use up the approvals" {
  quills_back_out().expect_session("""
    > ways
    Way 1, a circle: 3 grumbles fewer, 100% sure.
      Eriksen  O13 -> O15  grumbles 2 -> 0  keen
      Wren     O15 -> O13  grumbles 1 -> 0  willing
    Way 2, a circle: 2 grumbles fewer, 100% sure.
      Yoon     H6  -> M12  grumbles 1 -> 0  willing
      Varga    M12 -> H6   grumbles 1 -> 0  willing
    Way 3, a chain: 2 grumbles fewer, 100% sure.
      Eriksen  O13 -> M9   grumbles 2 -> 1  willing
      Chen     M9  -> O16  grumbles 2 -> 1  willing
    Way 4, a chain: 2 grumbles fewer, 100% sure.
      Eriksen  O13 -> O15  grumbles 2 -> 0  keen
      Wren     O15 -> M7   grumbles 1 -> 1  wary
    Way 5, a chain: 2 grumbles fewer, 100% sure.
      Wren     O15 -> O13  grumbles 1 -> 0  willing
      Eriksen  O13 -> O16  grumbles 2 -> 1  willing
    Type take and a number to approve one.
    > take 1
    Way 1 is approved. You have 0 approvals left.
    A circle of 2, where the first load has to wait somewhere:
      Wren     O15 -> O13  grumbles 1 -> 0  willing
      Eriksen  O13 -> O15  grumbles 2 -> 0  keen
    A circle of 2, where the first load has to wait somewhere:
      Zeller   M8  -> M10  grumbles 2 -> 0  keen
      Ito      M10 -> M8   grumbles 1 -> 0  willing
    You have 2 vans, with 300 crowns left. The day would end at 13:00.
    > ways
    It's too late at night to call anyone else.
    > take 1
    It's too late at night to call anyone else.
    """)
}

test "a way is worth more for each starred household that it brings down to 1 grumble or none" {
  // In the first list's way 4, all but the Quills are starred, and the Uedas would still leave.
  in_town(1).after(chain_of_two + swap + ["vans 2", "next", "next", "next"]).expect_session("""
    > ways ueda
    Way 1, a chain: 8 grumbles fewer, 2 households kept, 69% sure.
      Ueda     M9  -> M12  grumbles 4 -> 0  keen
      Patel    M12 -> M10  grumbles 2 -> 1  willing
      Bello    M10 -> O18  grumbles 2 -> 1  willing
      Ito      O18 -> H6   grumbles 2 -> 0  keen
    Way 2, a chain: 6 grumbles fewer, 2 households kept, 73% sure.
      Ueda     M9  -> M12  grumbles 4 -> 0  keen
      Patel    M12 -> M10  grumbles 2 -> 1  willing
      Bello    M10 -> H6   grumbles 2 -> 1  willing
    Way 3, a chain: 6 grumbles fewer, 2 households kept, 64% sure.
      Ueda     M9  -> O18  grumbles 4 -> 1  keen
      Ito      O18 -> M12  grumbles 2 -> 1  willing
      Patel    M12 -> M10  grumbles 2 -> 1  willing
      Bello    M10 -> H6   grumbles 2 -> 1  willing
    Way 4, a chain: 5 grumbles fewer, 2 households kept, 64% sure.
      Ueda     M9  -> O17  grumbles 4 -> 3  willing
      Quill    O17 -> M7   grumbles 2 -> 1  willing
      Moreno   M7  -> H3   grumbles 2 -> 1  willing
      Abbott   H3  -> O15  grumbles 2 -> 0  keen
    Way 5, a chain: 6 grumbles fewer, 2 households kept, 60% sure.
      Ueda     M9  -> M12  grumbles 4 -> 0  keen
      Patel    M12 -> H3   grumbles 2 -> 2  wary
      Abbott   H3  -> O15  grumbles 2 -> 0  keen
    Type take and a number to approve one.
    > take 1
    Way 1 is approved.
    A chain of 4, from the vacancy at H6:
      Ito      O18 -> H6   grumbles 2 -> 0  keen
      Bello    M10 -> O18  grumbles 2 -> 1  willing
      Patel    M12 -> M10  grumbles 2 -> 1  willing
      Ueda     M9  -> M12  grumbles 4 -> 0  keen
    You have no vans, with 800 crowns left. Nobody can move without a van.
    > ways
    Way 1, a chain: 3 grumbles fewer, 2 households kept, 83% sure.
      Moreno   M7  -> H3   grumbles 2 -> 1  willing
      Abbott   H3  -> O15  grumbles 2 -> 0  keen
    Way 2, a chain: 4 grumbles fewer, 2 households kept, 73% sure.
      Quill    O17 -> M7   grumbles 2 -> 1  willing
      Moreno   M7  -> H3   grumbles 2 -> 1  willing
      Abbott   H3  -> O15  grumbles 2 -> 0  keen
    Way 3, a chain: 5 grumbles fewer, 2 households kept, 64% sure.
      Varga    H1  -> H3   grumbles 2 -> 0  keen
      Abbott   H3  -> O17  grumbles 2 -> 1  willing
      Quill    O17 -> M7   grumbles 2 -> 1  willing
      Moreno   M7  -> O15  grumbles 2 -> 1  willing
    Way 4, a chain: 5 grumbles fewer, 2 households kept, 64% sure.
      Kowal    H2  -> O17  grumbles 2 -> 1  willing
      Quill    O17 -> M7   grumbles 2 -> 1  willing
      Moreno   M7  -> H3   grumbles 2 -> 1  willing
      Abbott   H3  -> O15  grumbles 2 -> 0  keen
    Way 5, a chain: 5 grumbles fewer, 2 households kept, 64% sure.
      Abbott   H3  -> O17  grumbles 2 -> 1  willing
      Quill    O17 -> M7   grumbles 2 -> 1  willing
      Moreno   M7  -> H2   grumbles 2 -> 1  willing
      Kowal    H2  -> O15  grumbles 2 -> 0  keen
    Type take and a number to approve one.
    """)
}

test "ways says so when there are none, with the limit on their moves" {
  expect nobody_left_to_help().answer("ways") == "No way of up to 4 moves helps anyone."
  expect in_town(1).answer("ways varga") == "No way of up to 4 moves helps the Vargas."

  friday = in_town(1).after(["next"])
  expect friday.answer("ways vargas") == "No way of up to 2 moves helps the Vargas."
  expect friday.after(["approve wren o16"]).answer("ways ito")
    == "No way of up to 1 move helps the Itos."
}

test "ways is refused for a household that has a move, has backed out or doesn't exist" {
  expect in_town(1).after(["approve wren o16"]).answer("ways wren")
    == "The Wrens are already promised O16."
  expect quills_back_out().answer("ways quill")
    == "The Quills have made up their minds for this year."
  expect in_town(1).answer(each("ways nobody", "ways o16"))
    == "No household has that name. Type homes for the list."
  expect in_town(1).answer("ways wren chen") == "Type it like this: ways [NAME]"
}

fn as_listed(found: [Found]) -> List<Text> {
  var rows = List<Text>()
  for at, way in top_five(found) { rows += ["Way {at + 1}, {way.figures}"] + way.moves }
  rows
}

test "ways lists the best five of all that could be approved by hand" (seed: Int) {
  play_at_random(seed, game => {
    found = every_way(game)
    expect listed_ways(game, "ways") == as_listed(found)
    for id, household in game.town.households {
      expect listed_ways(game, "ways {household.family.name}")
        == as_listed(found.filter(way => way.first == id))
    }
  })
}
