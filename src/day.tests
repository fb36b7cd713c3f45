import random
import ./fixtures { for_every_plan, midnight_chain, town_with }
import ./street { Site }

fn story(street: Street) -> List<Text> {
  street.log.map(event => {
    action = match event.action {
      :finished_loading(site) => "loaded at {site_name(site)}"
      :started_waiting(home) => "waits at {home.address()}"
      :started_unloading(site) => "unloads at {site_name(site)}"
    }

    "{event.minute - day_start}: van {event.van} {action}"
  })
}

fn site_name(site: Site) -> Text {
  if site is :home(home) { home.address() } else { "storage" }
}

// Households 0 to 2 live in H1, O2 and H3, and each takes 65 minutes to carry.
test "a van waits outside until the home ahead is empty" {
  town = town_with([1, 2])
  expect story(play_out(town, Equipment { vans: 1 })) == [
    "90: van 0 loaded at O2",
    "130: van 0 unloads at H3",
    "270: van 0 loaded at H1",
    "310: van 0 unloads at O2",
  ]

  // Household 3 takes 80 minutes, so household 1 gets to its door too soon.
  expect story(play_out(town_with([0, 3, 2, 4]), Equipment { vans: 2 })) == [
    "90: van 1 loaded at O2",
    "100: van 1 waits at O4",
    "105: van 0 loaded at O4",
    "105: van 1 unloads at O4",
    "145: van 0 unloads at H5",
  ]
}

test "a circle's first load stays on its van while the other van goes round" {
  expect story(play_out(town_with([1, 2, 0]), Equipment { vans: 2 })) == [
    "90: van 0 loaded at H1",
    "90: van 1 loaded at H3",
    "100: van 1 unloads at H1",
    "130: van 0 waits at O2",
    "270: van 1 loaded at O2",
    "270: van 0 unloads at O2",
    "310: van 1 unloads at H3",
  ]
}

test "one van can do a swap through storage" {
  expect story(play_out(town_with([1, 0]), Equipment { vans: 1, has_storage: true })) == [
    "90: van 0 loaded at H1",
    "115: van 0 unloads at storage",
    "270: van 0 loaded at O2",
    "310: van 0 unloads at H1",
    "465: van 0 loaded at storage",
    "490: van 0 unloads at O2",
  ]
}

test "a day that can't be finished doesn't begin" {
  expect play_out(town_with([0, 0]), Equipment { vans: 6 }) fails :stuck_moves
  expect play_out(town_with([1]), Equipment { has_storage: true }) fails :no_van
  expect play_out(town_with([1, 0]), Equipment { vans: 1 }) fails :nowhere_to_wait
  expect play_out(town_with([1, 2, 3, 4, 5, 6, 7]), Equipment { vans: 1 }) fails :ends_too_late(_)
}

test "a day may end at midnight, and no later" {
  expect play_out(midnight_chain(), Equipment { vans: 1 }).now == 24 * 60
  expect play_out(midnight_chain(last: :lemon), Equipment { vans: 1 }) fails :ends_too_late(1450)
}

test "a day without moves needs no vans" {
  expect play_out(town_with([0, 1]), Equipment {}).log.is_empty()
}

// Follows the log with a model that knows nothing of households: a van takes whatever is in a home,
// and leaves whatever is aboard.
fn check_furniture(town: Town, street: Street) {
  var in_home = Map<Int, Text>(), on_van = Map<Int, Text>(), stored = Map<Int, Text>()
  var carried_in_by = Map<Int, Int>()
  for household in town.households { in_home[household.home.number] = household.family.name }
  for event in street.log {
    minutes = town.households[event.household].family.carrying_minutes()
    match event.action {
      :finished_loading(site) => {
        expect event.minute - minutes >= (carried_in_by.get(event.household) else day_start)
        load = match site {
          :home(home) => in_home.swap_remove(home.number)
          :storage => stored.swap_remove(event.household)
        }

        expect on_van.put(event.van, load else panic("nothing to load")) is none
      }
      :started_waiting(home) => expect in_home.has(home.number)
      :started_unloading(site) => {
        load = on_van.swap_remove(event.van) else panic("nothing to unload")
        carried_in_by[event.household] = event.minute + minutes
        expect event.minute + minutes <= street.now
        match site {
          :home(home) => expect in_home.put(home.number, load) is none
          :storage => expect stored.put(event.household, load) is none
        }
      }
    }
  }

  expect on_van.is_empty() and stored.is_empty()
  expect in_home
    == Map.of(town.households, each => (Int(each.destination().number), each.family.name))
}

fn check_day(town: Town, equipment: Equipment) {
  street = play_out(town, equipment) catch obstacle {
    match obstacle {
      :stuck_moves => expect find_chains(town).any(chain => chain.kind is :stuck)
      :no_van => expect equipment.vans == 0 and not town.movers().is_empty()
      :nowhere_to_wait => expect equipment == Equipment { vans: 1 }
      :ends_too_late(minute) => expect minute > midnight and town.movers().size > equipment.vans
    }

    return
  }

  check_furniture(town, street)
}

test "every plan for five households is carried out, or refused for a reason" {
  equipment = Equipment { vans: each(1..=3), has_storage: each(false, true) }
  for_every_plan(5, town => check_day(town, equipment))
}

// The day as it would go if every circle went through storage, or none did.
fn day_using(town: Town, vans: VanCount, uses_storage: Bool) -> Street {
  var street = Street.new(town, day_start)
  work_until_done(town, edit street, list_jobs(town, find_chains(town), uses_storage), vans)
  street
}

data Timetable { vans: VanCount, uses_storage: Bool, street: Street }

// Every timetable that does the moves with some or all of the equipment.
fn every_timetable(town: Town, equipment: Equipment) -> List<Timetable> {
  has_to_wait = find_chains(town).any(chain => chain.kind is :circle)
  var timetables = List<Timetable>()
  for vans in 1..=equipment.vans {
    for uses_storage in [false, true] {
      is_possible = if uses_storage { equipment.has_storage } else { vans > 1 or not has_to_wait }
      if is_possible {
        street = day_using(town, vans, uses_storage)
        timetables.push(Timetable { vans, uses_storage, street })
      }
    }
  }

  timetables
}

test "the crews take the quickest timetable, and on a tie the most vans and then storage" {
  has_storage = each(false, true)
  var storage_ties = 0, van_ties = 0, days_with_fewer_vans = 0
  for_every_plan(5, town => {
    if not town.has_no_stuck_moves() { return }
    for vans in 2..=max_vans {
      equipment = Equipment { vans, has_storage }
      ranked = every_timetable(town, equipment)
        .sorted_by(each => (each.street.now, -each.vans, not each.uses_storage))
      best = ranked[0]
      expect play_out(town, equipment) == best.street

      ties =
        ranked.filter(each => each.street.now == best.street.now and each.street != best.street)
      storage_ties += ties.count(each => each.vans == best.vans)
      van_ties += ties.count(each => each.vans < best.vans)
      if best.vans < vans { days_with_fewer_vans += 1 }
    }
  })

  expect van_ties > 0 and days_with_fewer_vans > 0 and (storage_ties > 0) == has_storage
}

test "a whole town can move at once, in any mix of chains and circles" (
  seed: Int,
  equipment: Equipment,
) {
  var rng = random.new(seed)
  households = rng.between(1, 28)
  var offers = List.filled_by(households + 2, at => Size(at))
  rng.shuffle(edit offers)
  check_day(town_with(offers[..households]), equipment)
}
