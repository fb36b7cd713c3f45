// The vans at work: they take the jobs in order, and wait outside any home that isn't empty yet.
part proofs/fleet_delivers, proofs/fleet_stops

import ./homes { District }
import ./jobs { Job, are_routes, is_on_route, is_taken_home, is_workable, waits_for }
import ./street { Minute, Place, Site, Street, VanId }
import ./town { Household, HouseholdId, Town }

// The vans' yard and the storage are both here.
const depot = District.market

// A position in `Fleet.jobs`.
type JobId = Size

type Stage =
  | idle
  | fetching(JobId)
  | loading(JobId)
  | delivering(JobId)
  | waiting(JobId)
  | unloading(HouseholdId)

// A crew's stage can end at `busy_until`, and it's in `district` by then.
data Crew { stage: Stage = :idle, district: District = depot, busy_until: Minute }

// Each van has a crew. No crew has yet taken `next_job`, or any after it.
data Fleet { crews: List<Crew>, jobs: List<Job>, next_job: JobId = 0 }

pub fn work_until_done(town: Town, edit street: Street, take jobs: List<Job>, vans: Size) {
  proved require is_workable(town, jobs, vans)
  proved require street.places == town.households.map(each => Place.at(:home(each.home)))
  claim is_all_delivered(town, street.places)
  claim if (old jobs).is_empty() { street.now == old street.now }
  claim terminates

  var fleet = Fleet { crews: List.filled(vans, Crew { busy_until: street.now }), jobs }
  loop {
    invariant is_workable(town, fleet.jobs, fleet.crews.size)
      and fleet.is_on_track(town, street.places)
    invariant if (old jobs).is_empty() {
      street.now == old street.now
        and fleet.stages_left() == 0
        and fleet.count_busy(street.now) == 0
    }

    decreases (fleet.stages_left(), fleet.count_busy(street.now))

    if fleet.take_turns(town, edit street) { continue }

    spec before = fleet
    proof standstill_is_the_end(fleet, town, street.places)

    // Only now is it certain that a home won't be emptied within this same minute.
    fleet.park_arrivals(edit street)
    proof parking_keeps_track(before, fleet, town, street.places)
    next = fleet.next_minute(street.now) else return
    proof fewer_are_busy(fleet, street.now, next)
    street.advance_to(next)
  }
}

pub spec fn is_all_delivered(town: Town, places: [Place]) -> Bool {
  places.size == town.households.size and every id, household in town.households {
    places[id] == :at(:home(household.offer else household.home))
  }
}

// Gives each crew that isn't busy a chance to go on, and returns whether any did.
fn Fleet.take_turns(edit self, town: Town, edit street: Street) -> Bool {
  proved require are_routes(town, @jobs) and @is_on_track(town, street.places)
  claim @is_on_track(town, street.places) and @jobs == old @jobs and @crews.size == old @crews.size
  claim result or every crew in @crews {
    crew.busy_until > street.now or @holds_up(crew, street.places)
  }

  claim if result {
    @stages_left() < (old self).stages_left()
  } else {
    self == old self and street == old street
  }

  var has_anyone_acted = false
  for van in 0..@crews.size {
    if @crews[van].busy_until > street.now { continue }
    if @advance(van, town, edit street) { has_anyone_acted = true }
  }

  has_anyone_acted
}

// Takes the van's crew on to its next stage, or returns false if it can't go on yet.
fn Fleet.advance(edit self, van: VanId, town: Town, edit street: Street) -> Bool {
  proved require van < @crews.size and are_routes(town, @jobs) and @is_on_track(town, street.places)
  claim @is_on_track(town, street.places) and @jobs == old @jobs and @crews.size == old @crews.size
  claim if result {
    @stages_left() < (old self).stages_left()
  } else {
    self == old self and street == old street and @holds_up(@crews[van], street.places)
  }

  crew = @crews[van]
  @crews[van] = match crew.stage {
    :idle => {
      job = @jobs.get(@next_job) else return false
      @next_job += 1
      crew.drive(:fetching(@next_job - 1), job.from, street.now)
    }
    :fetching(id) => {
      job = @jobs[id]

      // A load can't be fetched from storage until all of it has been carried in.
      if street.places[job.household] != :at(job.from) { return false }
      if @crews.any(other => other.stage == :unloading(job.household)) { return false }
      crew.carry(:loading(id), town, job, street.now)
    }
    :loading(id) => {
      job = @jobs[id]

      // allow(slow-guard): The check only visits a few dozen households.
      street.load(van, job.household, job.from)
      crew.drive(:delivering(id), job.to, street.now)
    }
    :delivering(id) | :waiting(id) => {
      job = @jobs[id]
      if job.to is :home(home) and street.is_occupied(home) { return false }
      street.unload(van, job.household, job.to)
      crew.carry(:unloading(job.household), town, job, street.now)
    }
    :unloading(_) => Crew { ..crew, stage: :idle }
  }

  proof step_keeps_track(old self, old street.places, van, self, street.places, town)
  true
}

fn Fleet.park_arrivals(edit self, edit street: Street) {
  claim street.now == old street.now and street.places == old street.places
  claim is_same_but_for_parking(old self, self)
  claim @stages_left() == (old self).stages_left()
  claim @count_busy(street.now) == (old self).count_busy(street.now)

  for van, edit crew in @crews {
    if crew.stage is :delivering(id)
        and crew.busy_until <= street.now
        and @jobs[id].to is :home(home) {
      street.wait_outside(van, @jobs[id].household, home)
      crew.stage = :waiting(id)
    }
  }
}

// When the next crew finishes what it's doing, or none if they all have.
fn Fleet.next_minute(self, now: Minute) -> Minute? {
  claim if result is some(next) {
    next > now and any crew in @crews { crew.busy_until == next }
  } else {
    every crew in @crews { crew.busy_until <= now }
  }

  @crews.map(crew => crew.busy_until).filter(minute => minute > now).min()
}

fn Crew.drive(self, stage: Stage, site: Site, now: Minute) -> Crew {
  district = match site {
    :home(home) => home.district
    :storage => depot
  }

  Crew {
    stage,
    district,
    busy_until: minutes_after(now, 10 + 15 * @district.distance_to(district)),
  }
}

fn Crew.carry(self, stage: Stage, town: Town, job: Job, now: Minute) -> Crew {
  minutes = town.households[job.household].family.carrying_minutes()
  Crew { ..self, stage, busy_until: minutes_after(now, minutes) }
}

// This is the one panic that the claims about moving day leave out.
pub fn minutes_after(now: Minute, minutes: Size) -> Minute {
  Minute.of(now + minutes) else panic("no day lasts for billions of years")
}
