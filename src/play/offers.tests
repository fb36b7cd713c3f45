// The three forms of `offers`. What they say of stuck moves is in stuck.tests.
import /src/game { Game }
import /src/homes { Home }
import ./helpers/player { in_town, say, would_say }
import ./helpers/random_player { forms_of_offers, play_at_random }
import ./helpers/readers { Swap, listed_offers, plural, suggested_swaps }
import ./helpers/scenes { builders_are_late, nobody_left_to_help, quills_back_out }

test "offers follow the vacancy down a chain" {
  expect not in_town(1).answer("offers").contains("Amari")

  begun = in_town(1).after(["approve wren o16"])
  expect begun.answer("offers")
    .contains("Amari      H6    H5   1 -> 0    willing  the Wrens are leaving")
  expect begun.answer("offers o16") == "O16 is promised to the Wrens."
}

test "offers say so when a household wants no home, or a home has no takers" {
  in_town(1).expect_session("""
    > offers varga
    There's no other home that the Vargas would take.
    > offers h1
    Nobody would move to H1.
    """)
}

test "offers don't call a home unwanted when it's only promised or unfinished" {
  expect in_town(1).after(["approve moreno m9"]).answer("offers eriksen")
    == "Every other home that the Eriksens would take is promised or unfinished: M9."
  expect builders_are_late().answer("offers m19") == "M19 won't be finished in time."
}

test "when no free home would help, offers points to ways" {
  nobody_left_to_help().expect_session("""
    > offers
    No free home would help anyone who's still waiting. Try ways to look for a
    circle, or offers HOME to see who'd move as a favor.
    """)
}

const swap_hint = "\nThe Chens in O13 and the Nguyens in O14 would both gain by a swap."

test "offers point out a swap that helps both sides, until one of them has a move" {
  expect in_town(1).answer("offers").ends_with(swap_hint)
  expect not in_town(1).after(["approve chen o15"]).answer("offers").contains("swap")
}

test "offers suggest no swap with one approval left, and keep their table" {
  friday = in_town(1).after(["vans 2", "next"])
  friday.expect_session("""
    > offers
      Household  From  To   Grumbles  Mood     Where
      Chen       O13   O15  2 -> 0    keen     nobody lives
      Abbott     H3    O15  2 -> 0    keen     nobody lives
      Wren       H5    O16  2 -> 0    keen     nobody lives
      Moreno     M7    O15  2 -> 1    willing  nobody lives
      Quill      O17   O15  1 -> 0    willing  nobody lives
      Chen       O13   O16  2 -> 1    willing  nobody lives
      Ueda       M9    O16  2 -> 1    willing  nobody lives
      Abbott     H3    O16  2 -> 1    willing  nobody lives
    The Chens in O13 and the Nguyens in O14 would both gain by a swap.
    > approve wren o16
    The Wrens are promised O16. That frees H5. You have 1 approval left.
    > offers
      Household  From  To   Grumbles  Mood     Where
      Chen       O13   O15  2 -> 0    keen     nobody lives
      Abbott     H3    O15  2 -> 0    keen     nobody lives
      Ueda       M9    H5   2 -> 1    willing  the Wrens are leaving
      Amari      H6    H5   1 -> 0    willing  the Wrens are leaving
      Moreno     M7    O15  2 -> 1    willing  nobody lives
      Quill      O17   O15  1 -> 0    willing  nobody lives
    > offers nguyen
      Household  From  To   Grumbles  Mood     Where
      Nguyen     O14   O13  1 -> 0    willing  the Chens want to leave
      Nguyen     O14   M7   1 -> 1    wary     the Morenos want to leave
      Nguyen     O14   O15  1 -> 1    wary     nobody lives
    """)

  expect friday.after(["approve wren o16"]).answer("offers") + swap_hint
    == in_town(1).after(["approve wren o16"]).answer("offers")
}

test "the home of a household that has backed out isn't offered" {
  quills_back_out().expect_session("""
    > offers o18
    The Quills are staying in O18.
    > offers tembo
      Household  From  To   Grumbles  Mood     Where
      Tembo      O17   M12  2 -> 1    willing  the Vargas want to leave
      Tembo      O17   H6   2 -> 2    wary     the Yoons want to leave
      Tembo      O17   O16  2 -> 2    wary     nobody lives
    """)
}

test "offers say why, if the only home that a household would take has a tenant who's staying" {
  in_town(11).after(["approve brandt o17", "next"]).expect_session("""
    > offers okafor
    Every other home that the Okafors would take is promised, unfinished or kept by
    a household that's staying: O15.
    """)
}

fn homes_of_stayers(game: Game) -> List<Home> {
  game.arranged.backed_out.map(id => game.town.households[id].home)
}

test "offers say that there are no takers exactly when that's so" (seed: Int) {
  play_at_random(seed, game => {
    if game.phase is :sunday or game.arranged.approvals_left == 0 { return }
    town = game.town
    stayed_in = homes_of_stayers(game)
    var wanted = Set<Text>()
    for id, household in town.households {
      would_take = town.homes.filter(home => {
        home != household.home
          and household.gain(home) >= 0
          and not game.arranged.backed_out.has(id)
      })

      wanted.extend(would_take.map(home => home.address()))
      said = would_say(game, "offers {household.family.name}")
      expect said.contains("no other home") == would_take.all(home => household.offer == home)
      if said.starts_with("Every other home") {
        expect said.contains("staying") == would_take.any(home => stayed_in.has(home))
      }
    }

    for home in town.homes {
      said = would_say(game, "offers {home.address()}")
      expect said.ends_with("are staying in {home.address()}.") == stayed_in.has(home)
      expect said.contains("Nobody would")
        == not (wanted.has(home.address()) or town.unfinished.has(home) or stayed_in.has(home))
    }
  })
}

test "no list of offers has a home whose tenant has backed out" (seed: Int) {
  play_at_random(seed, game => {
    stayed_in = homes_of_stayers(game).map(home => home.address())
    if stayed_in.is_empty() { return }
    for line in forms_of_offers(game.town) {
      for row in listed_offers(game, line) { expect not stayed_in.has(row.address) }
    }
  })
}

test "whatever offers list can be approved, and when nothing can, they answer as approve does" (
  seed: Int,
) {
  play_at_random(seed, game => {
    for line in forms_of_offers(game.town) {
      if game.phase is :sunday {
        expect would_say(game, line) == "The office is closed on Sunday. Type next to go on."
      } else if game.arranged.approvals_left == 0 {
        expect would_say(game, line) == "It's too late at night to call anyone else."
      } else {
        for row in listed_offers(game, line) {
          expect would_say(game, "approve {row.name} {row.address}")
            .starts_with("The {plural(row.name)} are promised {row.address}")
        }
      }
    }
  })
}

test "any swap that offers suggest can be approved whole" (seed: Int) {
  play_at_random(seed, game => {
    for suggested in suggested_swaps(game) {
      Swap { first, first_home, second, second_home } = suggested
      var swapped = copy game
      for order in ["approve {first} {second_home}", "approve {second} {first_home}"] {
        expect say(edit swapped, order)[0].contains(" are promised ")
      }

      expect would_say(swapped, "plan").count("A circle of 2")
        == would_say(game, "plan").count("A circle of 2") + 1
    }
  })
}
