// Why one chain's jobs can follow another's.
part of jobs

// The jobs share no household, and none of the first lot waits for one of the second.
spec fn are_unrelated(jobs: [Job], more: [Job]) -> Bool {
  every job in jobs {
    every other in more {
      job.household != other.household and not waits_for(job, other)
    }
  }
}

proof fn nobody_else_waits_for_chain(town: Town, jobs: [Job], chain: Chain, more: [Job]) {
  require is_chain(town, chain)
  require every job in jobs {
    is_on_route(town, job) and not chain.movers.has(job.household)
  }

  require every job in more { is_on_route(town, job) and chain.movers.has(job.household) }
  claim are_unrelated(jobs, more)

  prove every job in jobs {
    every other in more { not waits_for(job, other) }
  } by {
    if waits_for(job, other) {
      chains.chain_is_closed(town, chain, job.household, other.household)
    }
  }
}
