// What vans and storage cost, on Monday and on Friday. How they're used is in saturday.tests.
import ./helpers/player { in_town }
import ./helpers/scenes { swap }

test "hiring is paid for, refunded, and answered with a forecast" {
  planned = in_town(1).after(swap)
  expect planned.answer("vans 1").contains("400 crowns left. A circle needs storage")
  expect planned.after(["vans 1"])
    .answer("storage on")
    .starts_with("You have 1 van and storage, with 360")
  expect planned.after(["vans 5"])
    .answer("vans 2")
    .starts_with("You have 2 vans, with 300 crowns left. The day would end at")

  in_town(1).expect_session("""
    > storage on
    You have storage but no vans, with 460 crowns left. No moves are approved.
    > vans 1
    You have 1 van and storage, with 360 crowns left. No moves are approved.
    > storage off
    You have 1 van, with 400 crowns left. No moves are approved.
    """)
}

test "hiring is refused beyond the cash, or beyond six vans" {
  expect in_town(1).answer("vans 6") == "That takes 600 crowns, and you have 500."
  expect in_town(1).after(List.filled(4, "next")).answer("vans 6")
    == "That takes 1,200 crowns, and you have 1,000."
  expect in_town(1).answer(each("vans -1", "vans 7", "vans 9223372036854775808"))
    == "You can hire from 0 to 6 vans."
}

test "vans can be hired with no moves approved, and are still there on Friday" {
  in_town(1).expect_session("""
    > vans 2
    You have 2 vans, with 300 crowns left. No moves are approved.
    > next
    FRIDAY
      The telephone doesn't ring. Nobody has backed out.

    You have 2 vans, with 300 crowns left. No moves are approved.

    There's time tonight for 2 more approvals. Hiring now costs double, with no
    refunds. Type next to begin Saturday.
    """)
}

test "on Friday hiring costs double, and nothing is refunded" {
  expect in_town(1)
    .after(["vans 1", "next"])
    .answer("vans 2")
    .starts_with("You have 2 vans, with 200 crowns")
  expect in_town(1)
    .after(["vans 2", "next"])
    .answer("vans 1")
    .starts_with("You have 1 van, with 300 crowns")
}

test "on Friday, what's already paid for is free to take again, and what was refunded isn't" {
  expect in_town(1)
    .after(["vans 2", "next", "vans 1"])
    .answer("vans 2")
    .starts_with("You have 2 vans, with 300")

  in_town(1).after(["storage on", "vans 3", "vans 2", "next"]).expect_session("""
    > vans 1
    You have 1 van and storage, with 260 crowns left. No moves are approved.
    > vans 2
    You have 2 vans and storage, with 260 crowns left. No moves are approved.
    > storage off
    You have 2 vans, with 260 crowns left. No moves are approved.
    > storage on
    You have 2 vans and storage, with 260 crowns left. No moves are approved.
    > vans 3
    You have 3 vans and storage, with 60 crowns left. No moves are approved.
    > vans 0
    You have storage but no vans, with 60 crowns left. No moves are approved.
    > vans 3
    You have 3 vans and storage, with 60 crowns left. No moves are approved.
    > vans 4
    That takes 200 crowns, and you have 60.
    """)
}

test "a van that's given back on Friday doesn't pay for storage, nor storage for a van" {
  expect in_town(1)
    .after(["vans 2", "next", "vans 0"])
    .answer("storage on")
    .starts_with("You have storage but no vans, with 220 crowns")
  expect in_town(1)
    .after(["storage on", "next", "storage off"])
    .answer("vans 1")
    .starts_with("You have 1 van, with 260 crowns")
}
