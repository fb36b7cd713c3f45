// Taking a promise back, and the warning when that makes the day longer.
import random
import /src/game { Game }
import ./helpers/player { in_town, say }
import ./helpers/random_player { play_at_random }
import ./helpers/readers { end_time, forecast }

test "canceling names whoever it leaves stuck" {
  expect in_town(1).after(["approve wren o16", "approve amari h5"]).answer("cancel wren")
    == "The Wrens will stay in H5. That leaves the Amaris stuck."
}

test "there's no move to cancel before it's approved, or once it's made" {
  before = in_town(1)
  sunday = before.after(["approve wren o16", "vans 1", "next", "next"])
  expect each(before, sunday).answer("cancel wren") == "The Wrens have no move to cancel."
}

test "a cancel that brings overtime warns, and those that shorten the day don't" {
  in_town(5755).after(["vans 2", "ways", "take 5", "ways", "take 5"]).expect_session("""
    > next
    FRIDAY
      ! The Eriksens are staying, because they're in the middle of a very large
        jigsaw.
      - The Wrens can't have M10. You find them O17 instead.

    A chain of 3, from the vacancy at O16:
      Nguyen   H5  -> O16  grumbles 2 -> 0  keen
      Sato     M9  -> H5   grumbles 2 -> 1  willing
      Yoon     M7  -> M9   grumbles 2 -> 0  keen
    A chain of 1, from the vacancy at H6:
      Okafor   O15 -> H6   grumbles 2 -> 2  wary
    A circle of 2, where the first load has to wait somewhere:
      Wren     O18 -> O17  grumbles 1 -> 0  willing
      Moreno   O17 -> O18  grumbles 2 -> 0  keen
    You have 2 vans, with 300 crowns left. The day would end at 17:45.

    There's time tonight for 2 more approvals. Hiring now costs double, with no
    refunds. Type next to begin Saturday.
    > cancel yoon
    The Yoons will stay in M7. That makes the day longer. The day would end at
    18:05, and cost 20 crowns in overtime.
    > cancel okafor
    The Okafors will stay in O15.
    > plan
    A chain of 2, from the vacancy at O16:
      Nguyen   H5  -> O16  grumbles 2 -> 0  keen
      Sato     M9  -> H5   grumbles 2 -> 1  willing
    A circle of 2, where the first load has to wait somewhere:
      Wren     O18 -> O17  grumbles 1 -> 0  willing
      Moreno   O17 -> O18  grumbles 2 -> 0  keen
    You have 2 vans, with 300 crowns left. The day would end at 14:15.
    > cancel nguyen
    The Nguyens will stay in H5. That leaves the Satos stuck.
    > cancel sato
    The Satos will stay in M9.
    """)
}

test "a cancel that runs past midnight warns, and Saturday waits for another" {
  monday = in_town(11972)
    .after(["vans 2", "ways", "take 3", "ways", "take 5", "ways", "take 2", "ways", "take 1"])
  monday.expect_session("""
    > next
    FRIDAY
      ! The Lunds are staying, because the tomatoes are about to ripen.
      - The Satos can't have M10. They stay in H5.
      - The Amaris can't have H5. You find them H4 instead.

    A chain of 1, from the vacancy at O18:
      Eriksen  M12 -> O18  grumbles 1 -> 0  willing
    A chain of 3, from the vacancy at H6:
      Moreno   M11 -> H6   grumbles 2 -> 1  willing
      Yoon     H4  -> M11  grumbles 1 -> 0  willing
      Amari    O16 -> H4   grumbles 2 -> 0  keen
    A circle of 4, where the first load has to wait somewhere:
      Goodall  H1  -> O15  grumbles 2 -> 1  willing
      Ito      H2  -> H1   grumbles 1 -> 0  willing
      Okafor   O14 -> H2   grumbles 2 -> 0  keen
      Holt     O15 -> O14  grumbles 0 -> 0  wary
    You have 2 vans, with 300 crowns left. The day would end at 23:55, and cost 240
    crowns in overtime.

    There's time tonight for 2 more approvals. Hiring now costs double, with no
    refunds. Type next to begin Saturday.
    > cancel amari
    The Amaris will stay in O16. That makes the day longer. The day would run about
    1 hour past midnight. It needs more vans or fewer moves.
    > next
    Saturday can't begin. The day would run about 1 hour past midnight. It needs
    more vans or fewer moves.
    > cancel eriksen
    The Eriksens will stay in M12.
    > plan
    A chain of 2, from the vacancy at H6:
      Moreno   M11 -> H6   grumbles 2 -> 1  willing
      Yoon     H4  -> M11  grumbles 1 -> 0  willing
    A circle of 4, where the first load has to wait somewhere:
      Goodall  H1  -> O15  grumbles 2 -> 1  willing
      Ito      H2  -> H1   grumbles 1 -> 0  willing
      Okafor   O14 -> H2   grumbles 2 -> 0  keen
      Holt     O15 -> O14  grumbles 0 -> 0  wary
    You have 2 vans, with 300 crowns left. The day would end at 20:15, and cost 100
    crowns in overtime.
    """)
}

test "a cancel on Monday warns of a longer day, even without overtime" {
  in_town(47).after(["ways", "take 1", "ways", "take 2", "ways", "take 3"]).expect_session("""
    > vans 3
    You have 3 vans, with 200 crowns left. The day would end at 16:35.
    > cancel doyle
    The Doyles will stay in M7. That makes the day longer. The day would end at
    16:45.
    """)
}

test "a day that gets longer by way of a stuck move gives no warning" {
  in_town(1207).after(["ways", "take 1", "ways", "take 2"]).expect_session("""
    > vans 3
    You have 3 vans, with 200 crowns left. The day would end at 14:05.
    > cancel quill
    The Quills will stay in M8. That leaves the Dubeks stuck.
    > cancel dubek
    The Dubeks will stay in H3.
    > vans 3
    You have 3 vans, with 200 crowns left. The day would end at 14:15.
    """)
}

// Tries every cancel, and returns how many of them make the day longer.
fn check_cancels(game: Game) -> Int {
  end = end_time(forecast(game))
  var longer_days = 0
  for id in game.town.movers() {
    var after = copy game
    said = say(edit after, "cancel {game.town.households[id].family.name}").join(" ")
    now = forecast(after)
    if end is some(was)
        and (now.contains("past midnight") or end_time(now) is some(time) and time > was) {
      expect said.ends_with(". That makes the day longer. {now}")
      longer_days += 1
    } else {
      expect not said.contains(" day ")
    }
  }

  longer_days
}

test "a cancel warns exactly when a day that would have ended by midnight gets longer" (seed: Int) {
  play_at_random(seed, game => { _ = check_cancels(game) })
}

// Random orders seldom make such a day, so this fills many towns' days with ways.
test "on busy days, every cancel that makes the day longer says so" {
  var longer_days = 0
  for seed in 0..300 {
    var game = Game.new(seed), rng = random.stream(seed, 6)
    for _ in 0..4 {
      for line in ["ways", "take {rng.between(1, 5)}"] { _ = say(edit game, line) }
      for line in ["vans 2", "storage on", "vans 3", "storage off"] {
        _ = say(edit game, line)
        longer_days += check_cancels(game)
      }
    }
  }

  expect longer_days >= 10
}
