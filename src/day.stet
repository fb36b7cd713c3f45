// Decides whether moving day can be held, and plays it out.
import ./chains { Chain, are_separate_chains, find_chains, is_listed, is_mover }
import ./fleet { work_until_done }
import ./jobs { Job, is_workable, list_jobs }
import ./street { Minute, Place, Street }
import ./town { Town }

pub const day_start = 8 * 60
pub const midnight = 24 * 60
pub const max_vans = 6

pub type VanCount = Int where 0 <= it <= max_vans

pub data Equipment { vans: VanCount = 0, has_storage: Bool = false }

// The least equipment that includes both.
pub fn Equipment.union(self, other: Equipment) -> Equipment {
  Equipment { vans: max(@vans, other.vans), has_storage: @has_storage or other.has_storage }
}

pub spec fn Equipment.includes(self, other: Equipment) -> Bool {
  @vans >= other.vans and (@has_storage or not other.has_storage)
}

// Why the day can't begin.
pub type Obstacle = stuck_moves | no_van | nowhere_to_wait | ends_too_late(Minute)

// Returns the street as it is when the last van has finished. Nothing else changes, so this also
// serves as a forecast.
pub fn play_out(town: Town, equipment: Equipment) -> Street {
  claim if succeeds {
    result.start == town.households.map(household => Place.at(:home(household.home)))
  }

  // Each household's furniture ends up in the home that it was promised, or else its old one.
  claim if succeeds {
    result.places == town.households.map(each => Place.at(:home(each.offer else each.home)))
  }

  claim if succeeds { town.has_no_stuck_moves() and result.now <= midnight }

  // The day is only refused for a reason that's true.
  claim if town.has_no_stuck_moves() { never fails :stuck_moves } else { fails :stuck_moves }
  claim if fails :no_van {
    equipment.vans == 0 and any household in town.households { household.offer is not none }
  }

  claim if fails :nowhere_to_wait {
    equipment == Equipment { vans: 1 } and any chain in find_chains(town) { chain.kind is :circle }
  }

  claim if fails :ends_too_late(end) { end > midnight }

  // A day without moves is never refused, and takes no time.
  claim if every household in town.households { household.offer is none } {
    succeeds and result.now == day_start
  }

  // Any other plan is carried out.
  claim terminates
  claim never panics except [fleet.minutes_after]

  chains = find_chains(town)
  if not town.has_no_stuck_moves() { fail Obstacle.stuck_moves }
  if equipment.vans < vans_needed(chains, equipment.has_storage) {
    fail if equipment.vans == 0 { Obstacle.no_van } else { Obstacle.nowhere_to_wait }
  }

  street = quickest_day(town, chains, equipment)
  if street.now > midnight { fail Obstacle.ends_too_late(street.now) }
  street
}

// When the day would end, even if that's past midnight, or none if there's no timetable.
pub fn end_time(town: Town, equipment: Equipment) -> Minute? {
  street = play_out(town, equipment) catch obstacle {
    return if obstacle is :ends_too_late(end) { end } else { none }
  }

  street.now
}

fn has_circle(chains: [Chain]) -> Bool { chains.any(chain => chain.kind is :circle) }

// Without storage, a circle takes a second van to park.
fn vans_needed(chains: [Chain], has_storage: Bool) -> VanCount {
  if chains.is_empty() { 0 } else if has_circle(chains) and not has_storage { 2 } else { 1 }
}

spec fn can_be_done(town: Town, chains: [Chain], equipment: Equipment) -> Bool {
  town.has_no_stuck_moves()
    and are_separate_chains(town, chains)
    and every id in 0..town.households.size {
      if is_mover(town, id) { is_listed(chains, id) }
    }
    and equipment.vans >= vans_needed(chains, equipment.has_storage)
}

// The crews use all the vans, unless leaving some in the yard ends the day sooner.
fn quickest_day(town: Town, chains: [Chain], equipment: Equipment) -> Street {
  proved require can_be_done(town, chains, equipment)

  spec needed = vans_needed(chains, equipment.has_storage)
  claim any vans in needed..=equipment.vans {
    used = Equipment { ..equipment, vans }
    day_with_every_van(town, chains, used) returns _
      and result == day_with_every_van(town, chains, used)
  }

  claim every vans in needed..=equipment.vans {
    result.now <= day_with_every_van(town, chains, Equipment { ..equipment, vans }).now
  }

  // Nor would the day end sooner without storage.
  claim every vans in vans_needed(chains, has_storage: false)..=equipment.vans {
    result.now <= carry_out(town, list_jobs(town, chains, uses_storage: false), vans).now
  }

  var street = day_with_every_van(town, chains, equipment)
  for vans in reverse vans_needed(chains, equipment.has_storage)..equipment.vans {
    with_fewer = day_with_every_van(town, chains, Equipment { ..equipment, vans })
    if with_fewer.now < street.now { street = with_fewer }
  }

  street
}

// The crews use storage if they have it, unless parking a van ends the day sooner.
fn day_with_every_van(town: Town, chains: [Chain], equipment: Equipment) -> Street {
  proved require can_be_done(town, chains, equipment)

  uses_storage = has_circle(chains) and equipment.has_storage
  var street = carry_out(town, list_jobs(town, chains, uses_storage), equipment.vans)
  if uses_storage and equipment.vans >= vans_needed(chains, has_storage: false) {
    parked = carry_out(town, list_jobs(town, chains, uses_storage: false), equipment.vans)
    if parked.now < street.now { street = parked }
  }

  street
}

fn carry_out(town: Town, take jobs: List<Job>, vans: VanCount) -> Street {
  proved require is_workable(town, jobs, vans)

  var street = Street.new(town, day_start)
  work_until_done(town, edit street, jobs, vans)
  street
}

// Any day that can be finished without storage can be finished with it, and ends no later.
pub proof fn storage_never_hurts(town: Town, vans: VanCount) {
  spec without = Equipment { vans }
  spec with_storage = Equipment { vans, has_storage: true }
  claim if play_out(town, with_storage) fails _ { not (play_out(town, without) returns _) }
  claim if play_out(town, without) returns plain and play_out(town, with_storage) returns rented {
    rented.now <= plain.now
  }
}

// Any day that can be finished with some vans can be finished with more, and ends no later.
pub proof fn more_vans_never_hurt(town: Town, fewer: Equipment, more: Equipment) {
  require fewer.vans <= more.vans, fewer.has_storage == more.has_storage
  claim if play_out(town, more) fails _ { not (play_out(town, fewer) returns _) }
  claim if play_out(town, fewer) returns plain and play_out(town, more) returns helped {
    helped.now <= plain.now
  }
}
