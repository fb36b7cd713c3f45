import ./families { Family }
import ./fixtures { for_every_plan, town_with }

fn offers(town: Town) -> List<Int> { town.households.map(each => each.destination().number - 1) }

test "a chain is called off from the break down, and stands above it" {
  var town = town_with([5, 0, 1, 2, 3])
  town.cancel(2)
  expect reconsider(edit town) == [
    Reconsidered { household: 3, lost: town.homes[2], instead: none },
    Reconsidered { household: 4, lost: town.homes[3], instead: none },
  ]
  expect offers(town) == [5, 0, 2, 3, 4]
}

test "a broken circle is called off, and another circle stands" {
  var town = town_with([1, 2, 0, 4, 3])
  town.cancel(1)
  expect reconsider(edit town).map(change => Int(change.household)) == [0, 2]
  expect offers(town) == [0, 1, 2, 4, 3]
}

test "a stuck household gets the best home that's free, which saves the move behind it" {
  var town = town_with([0, 1, 1])
  town.change_family(1, Family { name: "Ito", people: 1, work: :orchard, heirloom: :pike })
  _ = town.build(:orchard, 3)
  best = town.build(:orchard, 2)
  wanted = town.build(:orchard, 1)
  town.admit(Family { name: "Lund", people: 1, work: :orchard, heirloom: :loom }, wanted)
  town.approve(1, wanted)
  expect reconsider(edit town) == [Reconsidered { household: 1, lost: wanted, instead: best }]
  expect town.households[2].offer == town.homes[1]
}

test "a household that's found another home can lose that one too" {
  var town = Town.new()
  for rooms in [4, 2, 1, 1] {
    home = town.build(:market, rooms)
    town.admit(Family { name: home.address(), people: 1, work: :market, heirloom: :pike }, home)
  }

  homes = copy town.homes
  town.approve(0, homes[2])
  town.approve(1, homes[3])
  expect reconsider(edit town) == [
    Reconsidered { household: 0, lost: homes[2], instead: homes[1] },
    Reconsidered { household: 1, lost: homes[3], instead: none },
    Reconsidered { household: 0, lost: homes[1], instead: none },
  ]
}

test "outcomes come in the order that each household was last reconsidered" (ids: List<u8>) {
  home = Home { number: 1, district: :market, rooms: 1 }
  changes = ids.map(id => Reconsidered { household: id % 4, lost: home, instead: none })
  last_turns = outcomes(changes).map(outcome => {
    changes.find_last_where(change => change.household == outcome.household) else panic("made up")
  })

  expect last_turns.is_sorted()
}

// Follows the homes ahead of a household, until one is empty, or its tenant has no move, or they
// come full circle.
fn can_move(town: Town, id: HouseholdId) -> Bool {
  var at = id
  for _ in town.households {
    offer = town.households[at].offer else return false
    at = town.tenant(offer) else return true
  }

  true
}

test "with no better homes about, exactly the moves that can't be made are called off" {
  for_every_plan(4, before => {
    var town = copy before
    _ = reconsider(edit town)
    expect town.movers() == before.movers().filter(id => can_move(before, id))
  })
}
