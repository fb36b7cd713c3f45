// Where everyone's furniture is during moving day, and the log of how it got there. A household's
// furniture travels as one load, so it's always in exactly one place.
import ./homes { Home }
import ./town { HouseholdId, Town }

// Minutes since the start of Saturday.
pub type Minute = Size

pub type VanId = Size

// Where a van can load or unload. Storage has a bay for each household.
pub type Site = home(Home) | storage

pub type Place = at(Site) | aboard(VanId)

// A home counts as occupied until its loading is finished, and again as soon as an unloading
// starts, so those are the two moments that the log records.
pub type Action = finished_loading(Site) | started_waiting(Home) | started_unloading(Site)

pub data Event { minute: Minute, van: VanId, household: HouseholdId, action: Action }

// `start` and `places` have an entry for each household.
pub type Street {
  pub readonly start: List<Place>,
  pub readonly places: List<Place>,
  pub readonly log: List<Event> = [],
  pub readonly now: Minute,
}
  // The log tells the whole story, in order.
  claim @places == places_after(@start, @log)
  claim every event in @log { event.minute <= @now }
  claim every at in 1..@log.size { @log[at - 1].minute <= @log[at].minute }
  // Nobody unloads into a home that's still occupied, and a van only carries what's there to carry.
  claim every at, event in @log { is_allowed(event, places_after(@start, @log[..at])) }
  // Two households' furniture is never in the same home or on the same van.
  claim every a, first in @places {
    every b, second in @places { a == b or first != second or first is :at(:storage) }
  }

pub spec fn places_after(start: [Place], log: [Event]) -> [Place] {
  claim result.size == start.size

  event = log.last() else return start
  before = places_after(start, log[..log.size - 1])
  if event.household >= before.size { return before }
  match event.action {
    :finished_loading(_) => before.with_item_at(event.household, :aboard(event.van))
    :started_waiting(_) => before
    :started_unloading(site) => before.with_item_at(event.household, :at(site))
  }
}

pub spec fn is_allowed(event: Event, places: [Place]) -> Bool {
  place = places.get(event.household) else return false
  match event.action {
    :finished_loading(site) => place == :at(site)
    :started_waiting(_) => place == :aboard(event.van)
    :started_unloading(site) => {
      place == :aboard(event.van) and (site is :storage or not places.has(:at(site)))
    }
  }
}

pub fn Street.new(town: Town, now: Minute) -> Street {
  claim result.start == town.households.map(household => Place.at(:home(household.home)))

  start = town.households.map(household => Place.at(:home(household.home)))
  Street { start, places: start, now }
}

pub fn Street.is_occupied(self, home: Home) -> Bool { @places.has(:at(:home(home))) }

pub fn Street.advance_to(edit self, minute: Minute) {
  require minute >= @now

  @now = minute
}

pub fn Street.load(edit self, van: VanId, household: HouseholdId, site: Site) {
  require @places.get(household) == :at(site) and not @places.has(:aboard(van))

  @places[household] = :aboard(van)
  @log.push(Event { minute: @now, van, household, action: :finished_loading(site) })
}

pub fn Street.wait_outside(edit self, van: VanId, household: HouseholdId, home: Home) {
  require @places.get(household) == :aboard(van)

  @log.push(Event { minute: @now, van, household, action: :started_waiting(home) })
}

pub fn Street.unload(edit self, van: VanId, household: HouseholdId, site: Site) {
  require @places.get(household) == :aboard(van)
  proved require if site is :home(home) { not @is_occupied(home) }

  @places[household] = :at(site)
  @log.push(Event { minute: @now, van, household, action: :started_unloading(site) })
}
