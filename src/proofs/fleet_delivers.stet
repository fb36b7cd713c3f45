// Why all the furniture has arrived when the vans stop. Every step keeps each load where its jobs
// expect it, and then the vans can only come to a standstill once every job is done.
part of fleet

spec fn Crew.job(self) -> JobId? {
  match @stage {
    :fetching(id) | :loading(id) | :delivering(id) | :waiting(id) => id
    :idle | :unloading(_) => none
  }
}

spec fn Crew.is_loaded(self) -> Bool { @stage is :delivering(_) | :waiting(_) }

spec fn Fleet.is_done(self, id: Int) -> Bool {
  id < @next_job and every crew in @crews { not (crew.job() is some(held) and held == id) }
}

// The job's load is ready for it, or else an earlier job has yet to bring it.
spec fn Fleet.can_expect_load(self, id: Int, places: [Place]) -> Bool {
  0 <= id < @jobs.size
    and (places.get(@jobs[id].household) == :at(@jobs[id].from) or any earlier in 0..id {
      @jobs[earlier].household == @jobs[id].household and not @is_done(earlier)
    })
}

spec fn Fleet.is_crew_on_track(self, van: Int, places: [Place]) -> Bool {
  if not (0 <= van < @crews.size) { return false }
  crew = @crews[van]
  id = crew.job() else return true
  job = @jobs.get(id) else return false
  id < @next_job and match crew.stage {
    :fetching(_) => @can_expect_load(id, places)
    :loading(_) => places.get(job.household) == :at(job.from)
    else => places.get(job.household) is some(:aboard(carrier)) and carrier == van
  }
}

spec fn Fleet.is_load_on_track(self, id: Int, household: Household, place: Place) -> Bool {
  offer = household.offer else return place == :at(:home(household.home))
  match place {
    :at(:home(home)) => home == household.home or home == offer
    :at(:storage) => true
    :aboard(van) => {
      @crews.get(van) is some(crew)
        and crew.is_loaded()
        and crew.job() is some(held)
        and @jobs.get(held) is some(job)
        and job.household == id
    }
  }
}

spec fn has_had_effect(job: Job, places: [Place]) -> Bool {
  place = places.get(job.household)
  if job.to is :storage { place != :at(job.from) } else { place == :at(job.to) }
}

spec fn Fleet.is_on_track(self, town: Town, places: [Place]) -> Bool {
  @next_job <= @jobs.size
    and places.size == town.households.size
    and every van in 0..@crews.size { @is_crew_on_track(van, places) }
    and every a, first in @crews {
      every b, second in @crews { a == b or first.job() is none or first.job() != second.job() }
    }
    and every id in @next_job..@jobs.size { @can_expect_load(id, places) }
    and every id, job in @jobs {
      if @is_done(id) { has_had_effect(job, places) }
    }
    and every id, household in town.households { @is_load_on_track(id, household, places[id]) }
}

// Whether the crew has nothing that it can do.
spec fn Fleet.holds_up(self, crew: Crew, places: [Place]) -> Bool {
  match crew.stage {
    :idle => @next_job >= @jobs.size
    :fetching(id) => {
      (@jobs.get(id) is some(job) and places.get(job.household) != :at(job.from))
        or any other in @crews { other.stage is :unloading(_) }
    }
    :delivering(id) | :waiting(id) => {
      @jobs.get(id) is some(job) and job.to is :home(_) and places.has(:at(job.to))
    }
    :loading(_) | :unloading(_) => false
  }
}

// What `advance` does, leaving out the times and the districts.
spec fn is_step(was: Fleet, from: [Place], van: VanId, now: Fleet, to: [Place]) -> Bool {
  crew = was.crews.get(van) else return false
  next = now.crews.get(van) else return false
  now.crews == was.crews.with_item_at(van, next)
    and now.jobs == was.jobs
    and now.next_job == was.next_job + Int(crew.stage is :idle)
    and match crew.stage {
      :idle =>
        next.stage == :fetching(was.next_job) and now.next_job <= now.jobs.size and to == from
      :fetching(id) => {
        was.jobs.get(id) is some(job)
          and from.get(job.household) == :at(job.from)
          and next.stage == :loading(id)
          and to == from
      }
      :loading(id) => {
        was.jobs.get(id) is some(job)
          and job.household < from.size
          and next.stage == :delivering(id)
          and to == from.with_item_at(job.household, :aboard(van))
      }
      :delivering(id) | :waiting(id) => {
        was.jobs.get(id) is some(job)
          and job.household < from.size
          and next.stage is :unloading(_)
          and to == from.with_item_at(job.household, :at(job.to))
      }
      :unloading(_) => next.stage is :idle and to == from
    }
}

proof fn step_keeps_track(
  was: Fleet,
  from: [Place],
  van: VanId,
  now: Fleet,
  to: [Place],
  town: Town,
) {
  require are_routes(town, was.jobs), was.is_on_track(town, from), is_step(was, from, van, now, to)
  claim now.is_on_track(town, to)

  // The step takes no load away from another job.
  crew = was.crews[van]
  prove every id in 0..was.jobs.size {
    if was.can_expect_load(id, from) and not (crew.job() is some(held) and held == id) {
      now.can_expect_load(id, to)
    }
  }
}

spec fn is_same_but_for_parking(was: Fleet, now: Fleet) -> Bool {
  now.jobs == was.jobs
    and now.next_job == was.next_job
    and now.crews.size == was.crews.size
    and every van, crew in was.crews {
      now.crews[van] == crew
        or (crew.stage is :delivering(id)
          and now.crews[van] == Crew { ..crew, stage: :waiting(id) })
    }
}

proof fn parking_keeps_track(was: Fleet, now: Fleet, town: Town, places: [Place]) {
  require was.is_on_track(town, places), is_same_but_for_parking(was, now)
  claim now.is_on_track(town, places)
}

spec fn Fleet.is_at_a_standstill(self, town: Town, places: [Place]) -> Bool {
  is_workable(town, @jobs, @crews.size)
    and @is_on_track(town, places)
    and every crew in @crews { @holds_up(crew, places) }
}

// The van is waiting for a job that no crew has taken.
spec fn Fleet.is_parked(self, crew: Crew) -> Bool {
  crew.job() is some(id)
    and id < @next_job <= @jobs.size
    and any later in @next_job..@jobs.size { waits_for(@jobs[id], @jobs[later]) }
}

// The furniture in a loaded van's way can only be the old tenant's, whose job hasn't begun.
proof fn loaded_van_is_parked(fleet: Fleet, town: Town, places: [Place], van: Int) {
  require fleet.is_at_a_standstill(town, places),
    0 <= van < fleet.crews.size,
    fleet.crews[van].is_loaded()
  claim fleet.is_parked(fleet.crews[van])

  if fleet.crews[van].job() is some(id) and places.find(:at(fleet.jobs[id].to)) is some(tenant) {
    job = fleet.jobs[id]
    prove is_on_route(town, job) and tenant != job.household
    prove fleet.is_load_on_track(tenant, town.households[tenant], places[tenant])
    if fleet.jobs.find_where(each => each.household == tenant and each.from is :home(_))
        is some(later) {
      prove waits_for(job, fleet.jobs[later]) and not fleet.is_done(later)
    }
  }
}

// While a job is left, every van is parked, and a workable list of jobs doesn't allow that.
proof fn every_job_is_done(fleet: Fleet, town: Town, places: [Place]) {
  require fleet.is_at_a_standstill(town, places)
  claim every id in 0..fleet.jobs.size { fleet.is_done(id) }

  // Nothing holds up a load on its way to storage, so no empty van is left waiting there.
  prove every crew in fleet.crews { crew.stage is :idle or crew.is_loaded() }

  prove every van, crew in fleet.crews { crew.stage is :idle or fleet.is_parked(crew) } by {
    if crew.is_loaded() { loaded_van_is_parked(fleet, town, places, van) }
  }

  if fleet.next_job < fleet.jobs.size {
    prove fleet.is_parked(fleet.crews[0])
    prove fleet.is_parked(fleet.crews[1]) and fleet.crews[0].job() != fleet.crews[1].job()
  }
}

proof fn standstill_is_the_end(fleet: Fleet, town: Town, places: [Place]) {
  claim if fleet.is_at_a_standstill(town, places) { is_all_delivered(town, places) }

  if fleet.is_at_a_standstill(town, places) { every_job_is_done(fleet, town, places) }
}
