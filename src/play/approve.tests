// Promising a home, when that's refused, and Friday evening's two approvals.
import ./helpers/player { Scene, in_town }
import ./helpers/scenes { chain_of_two, quills_back_out }

test "an approval says what it waits for and what it frees" {
  expect in_town(1).answer("approve wren o16") == "The Wrens are promised O16. That frees H5."
  in_town(1).expect_session("""
    > approve amaris 5
    The Amaris are promised H5, where the Wrens want to leave but have no move
    approved. That frees H6.
    > approve wren 16
    The Wrens are promised O16. That frees H5 for the Amaris.
    """)
}

test "a bad offer is refused with its reason" {
  in_town(1).expect_session("""
    > approve wren h5
    The Wrens already live in H5.
    > approve wren h1
    The Wrens would rather stay than take H1: 2 rooms short, a long commute.
    """)

  expect in_town(1).after(["approve wren o16"]).answer("approve ueda o16")
    == "O16 is promised to the Wrens."
}

test "the home of a household that has backed out is refused, which takes no approval" {
  // The Zellers have a promise already, and the Wrens wouldn't take O18 anyway.
  name = each("tembo", "zeller", "wren")
  refused = quills_back_out().after(["approve {name} o18"])
  expect refused.last_answer == "The Quills are staying in O18."
  expect refused.answer("plan") == quills_back_out().answer("plan")
  refused.expect_session("""
    > approve varga h6
    The Vargas are promised H6, where the Yoons want to leave but have no move
    approved. That frees M12. You have 1 approval left.
    """)
}

test "Friday evening allows two approvals, and a refusal or a repeat takes none" {
  friday = in_town(1).after(["next"])
  expect friday.after(["approve wren h5", "approve wren o16"])
    .answer("approve wren o16")
    .ends_with("You have 1 approval left.")
  expect friday.after(chain_of_two).answer("approve abbott o15")
    == "It's too late at night to call anyone else."
}

fn approvals_used_up() -> Scene {
  quills_back_out().after(["approve varga h6", "approve yoon m12"])
}

test "with no approvals left, a repeat, a household that backed out and a typo get their own answers" {
  approvals_used_up().expect_session("""
    > approve yoon m12
    The Yoons are promised M12. That frees H6 for the Vargas. You have 0 approvals
    left.
    > approve quill o16
    The Quills have made up their minds for this year.
    > approve tembo o18
    It's too late at night to call anyone else.
    > offers nobody
    No household has that name. Type homes for the list.
    > cancel yoon
    The Yoons will stay in H6. That leaves the Vargas stuck.
    > approve yoon m12
    It's too late at night to call anyone else.
    """)
}

test "when nothing can be approved, offers, ways and take say so" {
  order = each(
    "offers",
    "offers chen",
    "offers tembo",
    "offers quill",
    "offers o15",
    "offers o18",
    "ways",
    "ways chen",
    "ways quill",
    "ways zeller",
    "take 1",
  )
  expect quills_back_out().after(["next"]).answer(order)
    == "The office is closed on Sunday. Type next to go on."
  expect approvals_used_up().answer(order) == "It's too late at night to call anyone else."
}
