// What happens to the town between one moving day and the next.
import random { Rng }
import ./families { Family, Heirloom }
import ./homes { District, Home, Rooms, max_rooms }
import ./town { Household, HouseholdId, Town }

// There are enough for every home that a game can have. `Family.plural_name` has to suit each.
const surnames: List<Text> = [
  "Abbott", "Bello", "Chen", "Dubek", "Eriksen", "Farrow", "Gupta", "Haddad", "Ito", "Jansen",
  "Kowal", "Lund", "Moreno", "Nguyen", "Okafor", "Patel", "Quill", "Rossi", "Sato", "Tembo",
  "Ueda", "Varga", "Wren", "Yoon", "Zeller", "Amari", "Brandt", "Costa", "Doyle", "Finch",
  "Goodall", "Holt",
]

const first_homes_in_district: List<Rooms> = [1, 2, 2, 3, 3, 4]
const usual_vacancies = 2
const first_requests = 10
const life_events_per_year = 8

// A household gives up on the town if this many moving days in a row leave it badly housed.
const patience = 2

pub type LifeEvent = grew | shrank | new_job(District)

pub type News = left_town(Household) | arrived(Household) | life(Family, LifeEvent)

pub fn is_badly_housed(household: Household) -> Bool { household.grumbles() >= 2 }

// Whether the household will leave town unless this year's moving day helps it.
pub fn is_on_last_chance(household: Household) -> Bool {
  is_badly_housed(household) and household.family.bad_saturdays + 1 >= patience
}

// The town starts with everyone well suited, and then life happens to some of them.
pub fn found_town(edit rng: Rng) -> Town {
  var town = Town.new()
  for district in District.all {
    for rooms in first_homes_in_district { _ = town.build(district, rooms) }
  }

  for home in rng.sample(town.homes, town.homes.size - usual_vacancies) {
    // allow(slow-guard): The check only visits a few dozen homes.
    town.admit(new_family(town, home.rooms, home.district, edit rng), home)
  }

  for id in 0..first_requests { _ = change_life(edit town, id, edit rng) }

  town
}

// Takes the town from the end of one moving day to the week of the next.
pub fn pass_year(edit town: Town, edit rng: Rng) -> List<News> {
  // Newcomers go first, so that none takes the home or the name of a household that has just left.
  var news = let_spare_homes(edit town, edit rng)
  news += lose_patience(edit town)
  for id in rng.sample(List.filled_by(town.households.size, at => Size(at)), life_events_per_year) {
    event = change_life(edit town, id, edit rng)
    news.push(:life(town.households[id].family, event))
  }

  town.finish_building()
  news
}

fn lose_patience(edit town: Town) -> List<News> {
  var news = List<News>()
  for id in reverse 0..town.households.size {
    household = town.households[id]
    if is_on_last_chance(household) {
      news.push(:left_town(town.remove_household(id)))
    } else {
      bad_saturdays = if is_badly_housed(household) {
        household.family.bad_saturdays + 1
      } else {
        0
      }

      town.change_family(id, Family { ..household.family, bad_saturdays })
    }
  }

  news
}

// Each empty home beyond the usual number has an even chance of drawing a family that it suits.
fn let_spare_homes(edit town: Town, edit rng: Rng) -> List<News> {
  var news = List<News>()
  empty = town.empty_homes()
  for home in rng.sample(empty, max(empty.size - usual_vacancies, 0)) {
    if rng.below(2) == 0 { continue }
    family = new_family(town, home.rooms, home.district, edit rng)

    // allow(slow-guard): The check only visits a few dozen homes.
    town.admit(family, home)
    news.push(:arrived(Household { family, home }))
  }

  news
}

fn new_family(town: Town, people: Rooms, work: District, edit rng: Rng) -> Family {
  unused = surnames.filter(name => town.households.all(other => other.family.name != name))
  name = rng.choice(unused) else panic("there are more surnames than homes")
  Family { name, people, work, heirloom: Heirloom.all[rng.below(Heirloom.all.size)] }
}

fn change_life(edit town: Town, id: HouseholdId, edit rng: Rng) -> LifeEvent {
  household = town.households[id]
  events = possible_events(household.family, household.home)
  event = events[rng.below(events.size)]
  town.change_family(id, after(household.family, event))
  event
}

// The home shapes what happens in it. An event that's listed more often is likelier: a spare room
// gets filled, and a cramped home drives someone out.
fn possible_events(family: Family, home: Home) -> List<LifeEvent> {
  var events = List<LifeEvent>()
  for district in District.all {
    if district != family.work { events.push(:new_job(district)) }
  }

  if family.people < max_rooms { events.grow_by(2 + 2 * family.rooms_spare(home), :grew) }
  if family.people > 1 { events.grow_by(2 + 2 * family.rooms_short(home), :shrank) }
  events
}

fn after(family: Family, event: LifeEvent) -> Family {
  match event {
    :grew => Family { ..family, people: family.people + 1 }
    :shrank => Family { ..family, people: family.people - 1 }
    :new_job(work) => Family { ..family, work }
  }
}
