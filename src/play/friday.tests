// Friday's setbacks, and reconsidering the moves that depended on them.
import random
import ./helpers/player { in_town, say, would_print, would_say }
import ./helpers/random_player { play_at_random, random_weeks }
import ./helpers/readers { has_made_up_its_mind, plural }
import ./helpers/scenes { builders_are_late, quills_back_out, swap }

test "when a household backs out, the chain behind it is reconsidered on Friday" {
  friday = quills_back_out()
  expect friday.last_answer.starts_with("""
    FRIDAY
      ! The Quills are staying, because they measured the new kitchen and wept.
      - The Tembos can't have O18. They stay in O17.
      - The Zellers can't have O17. You find them M10 instead.

    A circle of 2, where the first load has to wait somewhere:
      Zeller   M8  -> M10  grumbles 2 -> 0  keen
      Ito      M10 -> M8   grumbles 1 -> 0  willing
    """)
  expect friday.answer("approve quill o16") == "The Quills have made up their minds for this year."
  expect not friday.answer("offers o16").contains("Quill")
}

test "a household that has backed out isn't said to want to leave" {
  expect quills_back_out()
    .answer("requests")
    .ends_with("Quill      O18   3 rooms in Orchard  1: 1 room spare  staying")
}

test "nobody moves into an apartment that the builders haven't finished" {
  friday = builders_are_late()
  expect friday.last_answer.starts_with("""
    FRIDAY
      ! The builders won't finish M19 until the fall.
      - The Goodalls can't have M19. You find them O15 instead.
    """)
  expect friday.answer("approve goodall m19") == "M19 won't be finished in time."
  expect friday.answer("homes").ends_with("M19   2 rooms  (unfinished)")
  expect friday.answer("plan").contains("with 300 crowns left")
}

test "stuck moves are reconsidered before the day begins" {
  stuck = in_town(1).after(swap + ["vans 2", "next", "approve moreno m8", "approve patel h6"])
  stuck.expect_session("""
    > next
      - The Patels can't have H6. They stay in M12.
      - The Morenos can't have M8. You find them O15 instead.
    You have 2 vans, with 300 crowns left. The day would end at 13:25.
    Type next to begin Saturday.
    """)
  expect stuck.after(["next"]).answer("next").starts_with("SATURDAY")
}

test "reconsidering may close a circle that one van can't do, and Saturday waits for it" {
  friday = quills_back_out(vans: 1)
  expect friday.answer("next")
    == "Saturday can't begin. A circle needs storage, or a second van to park."
  expect friday.after(["storage on"]).answer("next").starts_with("SATURDAY")
}

test "a household that's found a home and loses it again gets one line, which says it stays" {
  orders: List<Str> = ["approve yoon m7", "approve tembo h2"]
  report = """
      - The Yoons can't have M7. They stay in M9.
      - The Tembos can't have H2. They stay in M10.
    """
  expect in_town(309)
    .after(["build h 2"] + orders)
    .answer("next")
    .contains("backed out.\n{report}\n\n")
  expect in_town(309).after(["next"] + orders).answer("next").starts_with("{report}\nYou have")
}

test "a household that's found one home and then another gets one line, with the last" {
  monday = in_town(77).after(["approve jansen m11", "approve farrow h5", "vans 1"])
  expect monday.answer("next").starts_with("""
    FRIDAY
      The telephone doesn't ring. Nobody has backed out.
      - The Jansens can't have M11. They stay in M10.
      - The Farrows can't have H5. You find them O16 instead.

    A chain of 1, from the vacancy at O16:
    """)
}

test "a household never backs out of a home that reconsidering finds it" {
  expect in_town(4)
    .after(["approve zeller o16"])
    .answer("next")
    .contains("! The Zellers are staying")

  friday = in_town(4).after(["approve zeller m10", "vans 1", "next"])
  expect friday.last_answer.contains("The Zellers can't have M10. You find them O16 instead.")
  expect friday.answer("next").contains("unloads the Zellers into O16")
}

test "whatever the player orders, no move is stuck as Friday evening begins" (seed: Int) {
  for week in random_weeks(seed, games: 14) { expect week.friday.has_no_stuck_moves() }
}

test "every screen says that a household is staying exactly when it has backed out" (seed: Int) {
  var rng = random.stream(seed, 2)
  play_at_random(seed, game => {
    requests = would_print(game, "requests")
    overview = would_say(game, "plan") + would_say(game, "offers")
    for tenant in game.town.households {
      name = tenant.family.name
      is_staying = has_made_up_its_mind(game, name)
      for row in requests {
        if row.words().first() == name { expect row.ends_with("staying") == is_staying }
      }

      other = game.town.households[rng.below(game.town.households.size)].family.name
      address = tenant.home.address()
      questions: List<Text> = ["offers {address}", "offers {other}", "approve {other} {address}"]
      said = overview + questions.map(line => would_say(game, line)).join(" ")
      for phrase in ["are staying", "are leaving", "want to leave", "are content"] {
        if said.contains("the {plural(name)} {phrase}") {
          expect (phrase == "are staying") == is_staying
        }
      }
    }
  })
}

test "Friday's reports give each promise that changed one line, with its real outcome" (seed: Int) {
  play_at_random(seed, before => {
    if before.phase is :sunday { return }
    var after = copy before, expected = List<Text>()
    lines = say(edit after, "next")
    if after.phase is not :friday { return }

    for id, now in after.town.households {
      promised = before.town.households[id].offer else continue
      if now.offer == promised or after.arranged.backed_out.has(id) { continue }
      outcome = if now.offer is some(home) {
        "You find them {home.address()} instead."
      } else {
        "They stay in {now.home.address()}."
      }

      expected.push("  - The {plural(now.family.name)} can't have {promised.address()}. {outcome}")
    }

    expect lines.filter(line => line.starts_with("  - ")).sorted() == expected.sorted()
  })
}
