// The requests, the changes from year to year, who leaves town, and the verdict.
import ./helpers/player { in_town, would_say }
import ./helpers/random_player { play_at_random }
import ./helpers/readers { plural }

test "requests are listed with the loudest first, and with what has been approved" {
  in_town(1).after(["approve abbott o15"]).expect_session("""
    > requests
      Household  Home  Wants               Grumbles           Offer
      Abbott     H3    2 rooms in Orchard  2: a long commute  O15
      Wren       H5    3 rooms in Orchard  2: a long commute
      Moreno     M7    2 rooms in Market   2: 1 room short
      Ueda       M9    3 rooms in Market   2: 1 room short
      Bello      M10   4 rooms in Market   2: 1 room short
      Chen       O13   2 rooms in Orchard  2: 1 room short
      Amari      H6    3 rooms in Harbor   1: 1 room spare
      Patel      M12   4 rooms in Harbor   1: a commute
      Nguyen     O14   1 room in Orchard   1: 1 room spare
      Quill      O17   2 rooms in Orchard  1: 1 room spare
    """)
}

test "the office is closed on Sunday" {
  expect in_town(1).after(["next", "next"]).answer(each("approve wren o16", "vans 1", "build m 1"))
    == "The office is closed on Sunday. Type next to go on."
}

test "a new year brings news of each household's needs, a grant, and the requests that were left" {
  in_town(1).expect_session("""
    > next
    FRIDAY
      The telephone doesn't ring. Nobody has backed out.

    You have no vans, with 500 crowns left. No moves are approved.

    There's time tonight for 2 more approvals. Hiring now costs double, with no
    refunds. Type next to begin Saturday.
    > next
    SATURDAY
    Nobody moves. The curtains twitch all day for nothing.

    0 households moved, and the town went from 16 grumbles to 16.
    Your score so far is 16. Type next for next year.
    > next
    A YEAR GOES BY
      The Eriksens send a daughter to college, and need a room less.
      The Itos lose a son to the navy, and need a room less.
      The Okafors finally see an uncle off, and need a room less.
      The Abbotts find a new job in Harbor.
      The Vargas have a baby, and need a room more.
      The Patels find a new job in Orchard.
      The Nguyens find a new job in Market.
      The Chens find a new job in Harbor.

    YEAR 2 OF 6, MONDAY
      Household  Home  Wants               Grumbles                         Offer
      Chen *     O13   2 rooms in Harbor   4: 1 room short, a long commute
      Varga      H1    2 rooms in Harbor   2: 1 room short
      Wren *     H5    3 rooms in Orchard  2: a long commute
      Moreno *   M7    2 rooms in Market   2: 1 room short
      Ueda *     M9    3 rooms in Market   2: 1 room short
      Bello *    M10   4 rooms in Market   2: 1 room short
      Nguyen     O14   1 room in Market    2: 1 room spare, a commute
      Amari      H6    3 rooms in Harbor   1: 1 room spare
      Eriksen    M8    1 room in Market    1: 1 room spare
      Okafor     M11   2 rooms in Market   1: 1 room spare
      Patel      M12   4 rooms in Orchard  1: a commute
      Quill      O17   2 rooms in Orchard  1: 1 room spare
      Ito        O18   3 rooms in Orchard  1: 1 room spare
      * will leave town, unless Saturday brings them down to 1 grumble or none

    Standing empty: O15 (2 rooms), O16 (3 rooms)
    The town has 22 grumbles, and you have 1,000 crowns.
    """)

  monday = in_town(1).after(["next", "next", "next"])
  expect monday.last_answer.contains("MONDAY\n{monday.answer("requests")}\n\nStanding empty")
}

test "on Sunday it's too late to keep a household that's leaving town" {
  expect in_town(1)
    .after(List.filled(5, "next"))
    .answer("requests")
    .ends_with("  * will leave town")
}

test "the news says who comes to town and who leaves it" {
  expect in_town(1).after(List.filled(12, "next")).last_answer.starts_with("""
    A YEAR GOES BY
      The Chens come to town, and take H5.
      The Kowals give up on the town, and leave H2.
      The Abbotts give up on the town, and leave H3.
    """)
}

test "nobody threatens to leave in the last year, when it's too late to count" {
  expect in_town(1).after(List.filled(12, "next")).last_answer.contains("* will leave town")
  last_year = in_town(1).after(List.filled(15, "next")).last_answer
  expect last_year.contains("YEAR 6 OF 6") and not last_year.contains("*")
}

test "the verdict adds up each Saturday's grumbles, and the households that were seen to leave" {
  var scene = in_town(1), departures = 0
  for _ in 0..17 {
    scene = scene.after(["next"])
    departures += scene.last_answer.count("give up on the town")
  }

  expect departures == 9
  expect scene.last_answer.contains("""
    THE COUNCIL'S VERDICT
      Grumbles on each Saturday night: 16, 22, 7, 15, 17, 19
      Households that left town, at 10 each: 9
      Score: 186
    """)
}

test "two bad Saturdays in a row drive a household out, and the warning is true on each day" (
  seed: Int,
) {
  var had_bad_saturday = Set<Text>()
  play_at_random(seed, game => {
    badly_housed =
      game.town.households.filter(each => each.grumbles() >= 2).map(each => each.family.name)
    at_risk = badly_housed.filter(name => had_bad_saturday.has(name) and game.year < 6)
    requests = would_say(game, "requests")
    expect at_risk.all(name => requests.contains("{name} *"))
    expect requests.count("*") - requests.count("* will leave town") == at_risk.size
    expect requests.contains("unless Saturday") == (at_risk.size > 0 and game.phase is not :sunday)

    if game.phase is :sunday {
      news = would_say(game, "next")
      expect at_risk.all(name => news.contains("The {plural(name)} give up"))
      expect news.count("give up") == at_risk.size
      had_bad_saturday = Set.of(badly_housed).difference(Set.of(at_risk))
    }
  })
}
