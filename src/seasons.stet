// What happens to the town between one moving day and the next.
import random { Rng }
import ./families { Family, Heirloom }
import ./homes { District, Home, Rooms, max_rooms }
import ./town { HouseholdId, Town }

// There are enough for every home that a game can have. Each makes its plural with an s.
const surnames: List<Text> = [
  "Abbott", "Bello", "Chen", "Dubek", "Eriksen", "Farrow", "Gupta", "Haddad", "Ito", "Jansen",
  "Kowal", "Lund", "Moreno", "Nguyen", "Okafor", "Patel", "Quill", "Rossi", "Sato", "Tembo",
  "Ueda", "Varga", "Wren", "Yoon", "Zeller", "Amari", "Brandt", "Costa", "Doyle", "Finch",
  "Goodall", "Holt",
]

const first_homes_in_district: List<Rooms> = [1, 2, 2, 3, 3, 4]
const first_vacancies = 2
const first_requests = 10

pub type LifeEvent = grew | shrank | new_job(District)

// The town starts with everyone well suited, and then life happens to some of them.
pub fn found_town(edit rng: Rng) -> Town {
  var town = Town.new()
  for district in District.all {
    for rooms in first_homes_in_district { _ = town.build(district, rooms) }
  }

  for home in rng.sample(town.homes, town.homes.size - first_vacancies) {
    town.admit(new_family(town, home.rooms, home.district, edit rng), home)
  }

  for id in 0..first_requests { _ = change_life(edit town, id, edit rng) }

  town
}

fn new_family(town: Town, people: Rooms, work: District, edit rng: Rng) -> Family {
  unused = surnames.filter(name => town.households.all(other => other.family.name != name))
  name = rng.choice(unused) else panic("there are more surnames than homes")
  Family { name, people, work, heirloom: Heirloom.all[rng.below(Heirloom.all.size)] }
}

fn change_life(edit town: Town, id: HouseholdId, edit rng: Rng) -> LifeEvent {
  household = town.households[id]
  events = possible_events(household.family, household.home)
  event = events[rng.below(events.size)]
  town.change_family(id, after(household.family, event))
  event
}

// The home shapes what happens in it. An event that's listed more often is likelier: a spare room
// gets filled, and a cramped home drives someone out.
fn possible_events(family: Family, home: Home) -> List<LifeEvent> {
  var events = List<LifeEvent>()
  for district in District.all {
    if district != family.work { events.push(:new_job(district)) }
  }

  if family.people < max_rooms { events.grow_by(2 + 2 * family.rooms_spare(home), :grew) }
  if family.people > 1 { events.grow_by(2 + 2 * family.rooms_short(home), :shrank) }
  events
}

fn after(family: Family, event: LifeEvent) -> Family {
  match event {
    :grew => Family { ..family, people: family.people + 1 }
    :shrank => Family { ..family, people: family.people - 1 }
    :new_job(work) => Family { ..family, work }
  }
}
