// What `plan`, `approve` and `offers` say of a move that's stuck, however far ahead the cause is.
import random
import /src/game { Game }
import ./helpers/player { in_town, say, would_say }
import ./helpers/random_player { forms_of_offers, play_at_random }
import ./helpers/readers { OfferRow, is_shown_stuck, listed_offers }
import ./helpers/scenes { chain_of_two, swap }

test "the plan shows stuck moves apart from its chains and circles" {
  expect in_town(1).answer("plan")
    == "You have no vans, with 500 crowns left. No moves are approved."
  in_town(1).after(chain_of_two + swap + ["approve moreno m8"]).expect_session("""
    > plan
    STUCK on M8, where the Eriksens are content:
      Moreno   M7  -> M8   grumbles 2 -> 0  keen
    A chain of 2, from the vacancy at O16:
      Wren     H5  -> O16  grumbles 2 -> 0  keen
      Amari    H6  -> H5   grumbles 1 -> 0  willing
    A circle of 2, where the first load has to wait somewhere:
      Nguyen   O14 -> O13  grumbles 1 -> 0  willing
      Chen     O13 -> O14  grumbles 2 -> 0  keen
    You have no vans, with 500 crowns left. Some moves are stuck, so there's no
    timetable yet.
    """)
}

test "tenants are stuck until their chain reaches a vacancy, except to whoever closes their circle" {
  in_town(1).expect_session("""
    > approve wren o17
    The Wrens are promised O17, where the Quills want to leave but have no move
    approved. That frees H5.
    > offers
      Household  From  To   Grumbles  Mood     Where
      Chen       O13   O15  2 -> 0    keen     nobody lives
      Abbott     H3    O15  2 -> 0    keen     nobody lives
      Ueda       M9    H5   2 -> 1    willing  the Wrens are stuck
      Amari      H6    H5   1 -> 0    willing  the Wrens are stuck
      Moreno     M7    O15  2 -> 1    willing  nobody lives
      Quill      O17   O15  1 -> 0    willing  nobody lives
      Chen       O13   O16  2 -> 1    willing  nobody lives
      Ueda       M9    O16  2 -> 1    willing  nobody lives
      Abbott     H3    O16  2 -> 1    willing  nobody lives
    The Chens in O13 and the Nguyens in O14 would both gain by a swap.
    > offers amari
      Household  From  To   Grumbles  Mood     Where
      Amari      H6    H4   1 -> 0    willing  the Tembos are content
      Amari      H6    H5   1 -> 0    willing  the Wrens are stuck
      Amari      H6    M10  1 -> 1    wary     the Bellos want to leave
      Amari      H6    M11  1 -> 1    wary     the Okafors are content
    > offers h5
      Household  From  To  Grumbles  Mood     Where
      Ueda       M9    H5  2 -> 1    willing  the Wrens are stuck
      Amari      H6    H5  1 -> 0    willing  the Wrens are stuck
      Moreno     M7    H5  2 -> 2    wary     the Wrens are stuck
      Tembo      H4    H5  0 -> 0    wary     the Wrens are stuck
    > approve amari h5
    The Amaris are promised H5, where the Wrens are stuck. That frees H6.
    > offers h6
      Household  From  To  Grumbles  Mood     Where
      Bello      M10   H6  2 -> 1    willing  the Amaris are stuck
      Patel      M12   H6  1 -> 0    willing  the Amaris are stuck
      Ueda       M9    H6  2 -> 2    wary     the Amaris are stuck
    > approve quill o15
    The Quills are promised O15. That frees O17 for the Wrens.
    > offers h6
      Household  From  To  Grumbles  Mood     Where
      Bello      M10   H6  2 -> 1    willing  the Amaris are leaving
      Patel      M12   H6  1 -> 0    willing  the Amaris are leaving
      Ueda       M9    H6  2 -> 2    wary     the Amaris are leaving
    > approve patel h6
    The Patels are promised H6. That frees M12.
    > approve chen o14
    The Chens are promised O14, where the Nguyens want to leave but have no move
    approved. That frees O13.
    > offers o13
      Household  From  To   Grumbles  Mood     Where
      Nguyen     O14   O13  1 -> 0    willing  the Chens are leaving
      Abbott     H3    O13  2 -> 2    wary     the Chens are stuck
    > approve nguyen o13
    The Nguyens are promised O13. That frees O14 for the Chens.
    > plan
    A chain of 4, from the vacancy at O15:
      Quill    O17 -> O15  grumbles 1 -> 0  willing
      Wren     H5  -> O17  grumbles 2 -> 0  keen
      Amari    H6  -> H5   grumbles 1 -> 0  willing
      Patel    M12 -> H6   grumbles 1 -> 0  willing
    A circle of 2, where the first load has to wait somewhere:
      Nguyen   O14 -> O13  grumbles 1 -> 0  willing
      Chen     O13 -> O14  grumbles 2 -> 0  keen
    You have no vans, with 500 crowns left. Nobody can move without a van.
    """)
}

test "a move that closes a circle isn't stuck, even in place of one that was" {
  in_town(1).after(["approve nguyen m7", "approve chen o14"]).expect_session("""
    > offers o13
      Household  From  To   Grumbles  Mood     Where
      Nguyen     O14   O13  1 -> 0    willing  the Chens are leaving
      Abbott     H3    O13  2 -> 2    wary     the Chens are stuck
    > approve nguyen o13
    The Nguyens are promised O13. That frees O14 for the Chens.
    """)
}

// Approves the move in a row of offers, and holds the row and the answer against the plan.
fn check_warnings(game: Game, row: OfferRow) {
  OfferRow { name, address, remark } = row
  var after = copy game
  said = say(edit after, "approve {name} {address}").join(" ")
  is_stuck = is_shown_stuck(after, name)
  expect said.contains(", where ") == is_stuck
  expect would_say(after, "approve {name} {address}") == said

  tenant_has_move =
    game.town.households.any(each => each.home.address() == address and each.offer is not none)
  expect said.contains(" are stuck.") == (tenant_has_move and is_stuck)
  expect remark.ends_with(" are stuck") == (tenant_has_move and is_stuck)
  expect remark.ends_with(" are leaving") == (tenant_has_move and not is_stuck)
}

test "approve and offers warn of a move exactly when plan would show it under STUCK" (seed: Int) {
  var rng = random.stream(seed, 7)
  play_at_random(seed, game => {
    for line in rng.sample(forms_of_offers(game.town), 6) + ["offers"] {
      for row in listed_offers(game, line) { check_warnings(game, row) }
    }
  })
}
