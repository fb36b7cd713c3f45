// Turns the chains into trips for the vans, in an order that leaves no van waiting forever.
part proofs/jobs

import ./chains { Chain, are_separate_chains, is_behind, is_chain, is_listed, is_mover }
import ./street { Site }
import ./town { HouseholdId, Town }

// One trip, with all of one household's furniture.
pub data Job { household: HouseholdId, from: Site, to: Site }

pub fn list_jobs(town: Town, chains: [Chain], uses_storage: Bool) -> List<Job> {
  proved require are_separate_chains(town, chains)
  claim are_routes(town, result)
  claim every id in 0..town.households.size {
    if is_listed(chains, id) { is_taken_home(result, id) }
  }

  claim parks_one_van_at_a_time(result)
  claim if uses_storage or every chain in chains { chain.kind is not :circle } {
    parks_no_van(result)
  }

  var jobs = List<Job>()
  for at, chain in chains {
    invariant every job in jobs {
      any done in 0..at { chains[done].movers.has(job.household) }
    }

    invariant every done in 0..at {
      every id in chains[done].movers { is_taken_home(jobs, id) }
    }

    more = jobs_for(town, chain, uses_storage)
    proof nobody_else_waits_for_chain(town, jobs, chain, more)
    jobs += more
  }

  jobs
}

// A job only ever waits for earlier ones, except for a circle's first. That one either goes through
// storage, or keeps its van parked while the others go round.
fn jobs_for(town: Town, chain: Chain, uses_storage: Bool) -> List<Job> {
  proved require is_chain(town, chain)
  claim are_routes(town, result)
  claim every job in result { chain.movers.has(job.household) }
  claim every id in chain.movers { is_taken_home(result, id) }
  claim every later in 0..result.size {
    every at in 0..later {
      if waits_for(result[at], result[later]) {
        at == 0 and chain.kind is :circle and not uses_storage
      }
    }
  }

  var jobs = chain.movers.map(id => {
    household = town.households[id]
    Job { household: id, from: :home(household.home), to: :home(household.destination()) }
  })

  if chain.kind is :circle and uses_storage {
    jobs.push(Job { ..jobs[0], from: :storage })
    jobs[0].to = :storage
  }

  prove every at, id in chain.movers { jobs[at].household == id and jobs[at].from is :home(_) }
  jobs
}

// No move is stuck, the jobs take every mover home, and there's always a van that isn't parked.
pub spec fn is_workable(town: Town, jobs: [Job], vans: Int) -> Bool {
  town.has_no_stuck_moves()
    and are_routes(town, jobs)
    and every id in 0..town.households.size {
      if is_mover(town, id) { is_taken_home(jobs, id) }
    }
    and parks_one_van_at_a_time(jobs)
    and (vans >= 1 or jobs.size == 0)
    and (vans >= 2 or parks_no_van(jobs))
}

// Each job is all or half of a mover's trip from its old home to its new one. A household only has
// two jobs if the first goes to storage and the second comes from there.
pub spec fn are_routes(town: Town, jobs: [Job]) -> Bool {
  every job in jobs { is_on_route(town, job) } and every later, second in jobs {
    every at in 0..later {
      if jobs[at].household == second.household {
        jobs[at].to is :storage and second.from is :storage
      }
    }
  }
}

pub spec fn is_on_route(town: Town, job: Job) -> Bool {
  household = town.households.get(job.household) else return false
  match (job.from, job.to) {
    (:home(from), :home(to)) => household.home == from and household.offer == to
    (:home(from), :storage) => household.home == from and household.offer is not none
    (:storage, :home(to)) => household.offer == to
    (:storage, :storage) => false
  }
}

// One of the jobs takes the household out of a home, and one takes it into a home.
pub spec fn is_taken_home(jobs: [Job], id: Int) -> Bool {
  any job in jobs { job.household == id and job.from is :home(_) }
    and any job in jobs { job.household == id and job.to is :home(_) }
}

pub spec fn waits_for(job: Job, other: Job) -> Bool { job.to is :home(_) and job.to == other.from }

// A van is parked if its job waits for a later one, which takes another van.
pub spec fn parks_no_van(jobs: [Job]) -> Bool {
  every later in 0..jobs.size {
    every at in 0..later { not waits_for(jobs[at], jobs[later]) }
  }
}

// No job between a parked one and the one that it waits for is parked too.
pub spec fn parks_one_van_at_a_time(jobs: [Job]) -> Bool {
  every until in 0..jobs.size {
    every parked in 0..until {
      if waits_for(jobs[parked], jobs[until]) {
        every at in parked + 1..until {
          every later in at + 1..jobs.size { not waits_for(jobs[at], jobs[later]) }
        }
      }
    }
  }
}
