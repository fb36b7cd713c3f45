// Towns for tests.
import ./families { Family, Heirloom }
import ./town { Town }

// A town where anyone would take any home. Household n lives in `homes[n]`, and is promised
// `homes[offers[n]]`, unless that's its own home or is promised already. The last two homes are
// empty.
pub fn town_with(offers: [Size]) -> Town {
  var town = Town.new()
  for at in 0..offers.size + 2 {
    _ = town.build(if at % 2 == 0 { :harbor } else { :orchard }, 4)
  }

  for id in 0..offers.size {
    heirloom = Heirloom.all[id % Heirloom.all.size]
    family = Family { name: "F{id}", people: 1 + id % 4, work: :market, heirloom }
    town.admit(family, copy town.homes[id])
  }

  for id, offer in offers {
    home = town.homes[offer]
    if town.objection(id, home) is none {
      town.approve(id, home) catch _ { panic("it was checked") }
    }
  }

  town
}

// Visits a town for every set of promises that this many households could have.
pub fn for_every_plan<E>(households: Size, visit: fn(Town) fails E) {
  homes = households + 2
  for code in 0..homes.pow(households) {
    visit(town_with(List.filled_by(households, id => Size(code / homes.pow(id) % homes))))
  }
}

// A chain of five in Market, which one van finishes at exactly midnight unless `last` is changed.
pub fn midnight_chain(last: Heirloom = :pike) -> Town {
  var town = Town.new()
  for _ in 0..6 { _ = town.build(:market, 4) }
  for id, heirloom in [Heirloom.piano, :piano, :piano, :loom, last] {
    town.admit(Family { name: "F{id}", people: 4, work: :market, heirloom }, copy town.homes[id])
    town.approve(id, copy town.homes[id + 1]) catch _ { panic("the homes are all alike") }
  }

  town
}
