import ./families { Family }
import ./fixtures { town_with }

test "about a third of wary movers back out, a sixth of new homes are late, and stayers never do" {
  town = town_with([0, 2])
  var rng = random.new(1), backed_out = 0, unfinished = 0
  for _ in 0..3_000 {
    for setback in draw(town, [town.homes[3]], edit rng) {
      match setback {
        :backed_out(id, _) => {
          expect id == 1
          backed_out += 1
        }
        :unfinished(home) => {
          expect home == town.homes[3]
          unfinished += 1
        }
      }
    }
  }

  expect 900 < backed_out < 1_100 and 420 < unfinished < 580
}

// How many Fridays it takes, to the nearest one, for a mover that would lose this many grumbles to
// back out.
fn fridays_per_change_of_heart(gain: Int) -> Int {
  var town = Town.new(), rng = random.new(1), changes_of_heart = 0
  home = town.build(:market, 1 + gain)
  town.admit(Family { name: "Ito", people: 1, work: :market, heirloom: :pike }, home)
  offer = town.build(:market, 1)
  town.approve(0, offer)

  fridays = 300_000
  for _ in 0..fridays { changes_of_heart += draw(town, [], edit rng).size }
  (fridays + changes_of_heart / 2) / changes_of_heart
}

test fridays_per_change_of_heart {
  0 => 3
  1 => 8
  2 => 20
  3 => 20
}
