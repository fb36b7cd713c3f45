// Plays out moving day: the vans take the moves in order, and wait outside any home that isn't
// empty yet.
part proofs/day_ends

import ./chains { find_chains }
import ./homes { District }
import ./jobs { Job, list_jobs }
import ./street { Minute, Place, Site, Street, VanId }
import ./town { HouseholdId, Town }

pub const day_start = 8 * 60
pub const midnight = 24 * 60
pub const max_vans = 6

// The vans' yard and the storage are both here.
const depot = District.market

pub type VanCount = Int where 0 <= it <= max_vans

pub data Equipment { vans: VanCount = 0, has_storage: Bool = false }

// Why the day can't begin.
pub type Obstacle = stuck_moves | no_van | nowhere_to_wait | ends_too_late(Minute)

// A position in the day's list of jobs.
type JobId = Size

type Stage =
  | idle
  | fetching(JobId)
  | loading(JobId)
  | delivering(JobId)
  | waiting(JobId)
  | unloading(HouseholdId)

// A crew's stage can end at `busy_until`, and it's in `district` by then.
data Crew { stage: Stage = :idle, district: District = depot, busy_until: Minute = day_start }

// Returns the street as it is when the last van has finished. Nothing else changes, so this also
// serves as a forecast.
pub fn play_out(town: Town, equipment: Equipment) -> Street {
  claim if succeeds {
    result.start == town.households.map(household => Place.at(:home(household.home)))
  }

  // Each household's furniture ends up in the home that it was promised, or else its old one.
  claim if succeeds {
    result.places == town.households.map(each => Place.at(:home(each.offer else each.home)))
  }

  claim if succeeds { town.has_no_stuck_moves() and result.now <= midnight }
  claim terminates

  chains = find_chains(town)
  if not town.has_no_stuck_moves() { fail Obstacle.stuck_moves }
  if not chains.is_empty() and equipment.vans == 0 { fail Obstacle.no_van }
  if chains.any(chain => chain.kind is :circle)
      and equipment.vans < 2
      and not equipment.has_storage {
    fail Obstacle.nowhere_to_wait
  }

  var street = Street.new(town, day_start)
  jobs = list_jobs(town, chains, equipment.has_storage)
  work_until_done(town, edit street, jobs, equipment.vans)
  if not is_all_delivered(town, street) { panic("the jobs' order leaves no van waiting forever") }
  if street.now > midnight { fail Obstacle.ends_too_late(street.now) }
  street
}

fn is_all_delivered(town: Town, street: Street) -> Bool {
  street.places == town.households.map(household => Place.at(:home(household.destination())))
}

fn work_until_done(town: Town, edit street: Street, jobs: [Job], vans: VanCount) {
  var crews = List.filled(vans, Crew {}), next_job: JobId = 0
  loop {
    decreases (stages_left(jobs, next_job, crews), count_busy(crews, street.now))

    spec stages_before = stages_left(jobs, next_job, crews)
    spec crews_before = crews
    spec now = street.now
    var has_anyone_acted = false
    for van in 0..crews.size {
      invariant street.now == now and next_job <= jobs.size
      invariant if has_anyone_acted {
        stages_left(jobs, next_job, crews) < stages_before
      } else {
        stages_left(jobs, next_job, crews) == stages_before and crews == crews_before
      }

      if crews[van].busy_until > street.now { continue }
      crews[van] = next_stage(town, edit street, jobs, edit next_job, crews, van) else continue
      has_anyone_acted = true
    }

    if has_anyone_acted { continue }

    // Only now is it certain that a home won't be emptied within this same minute.
    park_arrivals(edit street, jobs, edit crews)
    next = next_minute(crews, street.now) else return
    proof fewer_are_busy(crews, street.now, next)
    street.advance_to(next)
  }
}

fn park_arrivals(edit street: Street, jobs: [Job], edit crews: List<Crew>) {
  claim street.now == old street.now and street.places == old street.places
  claim crews.sum(crew => crew.stages_left()) == (old crews).sum(crew => crew.stages_left())
  claim count_busy(crews, street.now) == count_busy(old crews, street.now)

  for van, edit crew in crews {
    if crew.stage is :delivering(id)
        and crew.busy_until <= street.now
        and jobs[id].to is :home(home) {
      street.wait_outside(van, jobs[id].household, home)
      crew.stage = :waiting(id)
    }
  }
}

// When the next crew finishes what it's doing, or none if they all have.
fn next_minute(crews: [Crew], now: Minute) -> Minute? {
  claim if result is some(next) {
    next > now and any crew in crews { crew.busy_until == next }
  } else {
    every crew in crews { crew.busy_until <= now }
  }

  crews.map(crew => crew.busy_until).filter(minute => minute > now).min()
}

// Returns the crew in its next stage, or none if it can't go on yet.
fn next_stage(
  town: Town,
  edit street: Street,
  jobs: [Job],
  edit next_job: JobId,
  crews: [Crew],
  van: VanId,
) -> Crew? {
  crew = crews[van]
  match crew.stage {
    :idle => {
      job = try jobs.get(next_job)
      next_job += 1
      crew.drive(:fetching(next_job - 1), job.from, street.now)
    }
    :fetching(id) => {
      // A load can't be fetched from storage until all of it has been carried in.
      job = jobs[id]
      if street.places[job.household] != :at(job.from) { return none }
      if crews.any(other => other.stage == :unloading(job.household)) { return none }
      crew.carry(:loading(id), town, job, street.now)
    }
    :loading(id) => {
      job = jobs[id]

      // allow(slow-guard): The check only visits a few dozen households.
      street.load(van, job.household, job.from)
      crew.drive(:delivering(id), job.to, street.now)
    }
    :delivering(id) | :waiting(id) => {
      job = jobs[id]
      if job.to is :home(home) and street.is_occupied(home) { return none }
      street.unload(van, job.household, job.to)
      crew.carry(:unloading(job.household), town, job, street.now)
    }
    :unloading(_) => Crew { ..crew, stage: :idle }
  }
}

fn Crew.drive(self, stage: Stage, site: Site, now: Minute) -> Crew {
  district = match site {
    :home(home) => home.district
    :storage => depot
  }

  Crew { stage, district, busy_until: now + 10 + 15 * @district.distance_to(district) }
}

fn Crew.carry(self, stage: Stage, town: Town, job: Job, now: Minute) -> Crew {
  Crew { ..self, stage, busy_until: now + town.households[job.household].family.carrying_minutes() }
}
