// Why the day ends: each round either gets a crew to its next stage, or waits until one isn't busy.
part of fleet

spec fn Crew.stages_left(self) -> Int {
  match @stage {
    :fetching(_) => 4
    :loading(_) => 3
    :delivering(_) | :waiting(_) => 2
    :unloading(_) => 1
    :idle => 0
  }
}

spec fn Fleet.stages_left(self) -> Int {
  claim if @next_job <= @jobs.size { result >= 0 }

  5 * (@jobs.size - @next_job) + @crews.sum(crew => crew.stages_left())
}

spec fn Fleet.count_busy(self, now: Minute) -> Int { @crews.count(crew => crew.busy_until > now) }

proof fn fewer_are_busy(fleet: Fleet, now: Minute, next: Minute) {
  require now < next, any crew in fleet.crews { crew.busy_until == next }
  claim fleet.count_busy(next) < fleet.count_busy(now)
}
