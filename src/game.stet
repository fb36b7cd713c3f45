// The state of a game, and the orders that the housing office can give.
part proofs/game

import random { Rng }
import ./day { Equipment, Obstacle }
import ./fallout { Reconsidered }
import ./fallout_rules { after_setbacks, is_true_report, keeps_independent_moves, wastes_no_home }
import ./fleet
import ./homes { District, Home, Rooms }
import ./plans { Plan, plan_of }
import ./prices
import ./score { Record, years_in_office }
import ./seasons { News }
import ./setbacks { Setback }
import ./street { Street }
import ./town { Household, HouseholdId, Objection, Town }
import ./way_rules { Desk, are_approved, desk_of }
import ./ways { Way }

pub const builds_per_year = 2
pub const friday_approvals = 2

pub type Phase = monday | friday | sunday

// What the office has arranged for this year's moving day. `paid_for` is what's hired, and also
// whatever was given back too late for a refund.
pub data Arrangements {
  equipment: Equipment = Equipment {},
  paid_for: Equipment = Equipment {},
  new_homes: List<Home> = [],
  backed_out: List<HouseholdId> = [],
  approvals_left: Size = friday_approvals,
}

pub type Game {
  pub readonly town: Town,
  pub readonly year: Int = 1,
  pub readonly phase: Phase = :monday,
  pub readonly cash: Int = prices.yearly_grant,
  pub readonly arranged: Arrangements = Arrangements {},
  pub readonly record: Record = Record {},
  pub readonly listed: List<Way> = [],  // The latest list of ways, which is emptied when it lapses.
  rng: Rng,
}
  // The office never spends money that it doesn't have.
  claim @cash >= 0
  // Only building or calling it off, hiring, overtime and the grant change the cash.
  claim every method except [build, unbuild, hire, pay, hold_moving_day, begin_next_year] {
    @cash == old @cash
  }
  // What's hired stays hired, and paid for, until Saturday is over.
  claim every method except [hire, hold_moving_day] {
    @arranged.equipment == old @arranged.equipment and @arranged.paid_for == old @arranged.paid_for
  }
  // All that's hired is paid for. Nothing that was refunded on Monday is.
  claim @arranged.paid_for.includes(@arranged.equipment)
  claim if @phase is :monday { @arranged.paid_for == @arranged.equipment }
  // Nobody changes homes during the week.
  claim every method except [hold_moving_day, begin_next_year] {
    @town.households.size == old @town.households.size and every id, was in old @town.households {
      @town.households[id].home == was.home and @town.households[id].family == was.family
    }
  }
  // This year's apartments stand empty until Saturday, so any of them can turn out to be late.
  claim every home in @arranged.new_homes {
    every household in @town.households { household.home != home }
  }
  // They're the town's newest homes, in the order that they were built.
  claim every at, home in @arranged.new_homes {
    @town.homes.get(@town.homes.size - @arranged.new_homes.size + at) == home
  }
  // Only building makes an apartment one of this year's, so each of them was paid for.
  claim every method except [build, unbuild, hold_moving_day] {
    @arranged.new_homes == old @arranged.new_homes
  }
  // A household that has backed out stays where it is, and nobody is promised its home.
  claim every id in @arranged.backed_out {
    @town.households.get(id) is some(stayer)
      and stayer.offer is none
      and every other in @town.households { other.offer != stayer.home }
  }
  // Nothing that was promised, hired, built or used up for one moving day counts toward the next.
  claim if @phase is :sunday {
    every household in @town.households { household.offer is none }
  }
  claim if @phase is :sunday { @arranged == Arrangements {} }
  claim if @phase is :monday {
    @arranged.backed_out.is_empty() and @arranged.approvals_left == friday_approvals
  }
  // The list only has ways that can be taken as things now stand.
  claim every way in @listed {
    desk_of(plan_of(@town), @phase, @arranged).is_way(way.moves, way.wait.ahead)
  }
  claim if @phase is :sunday { @listed.is_empty() }
  // It lapses when any promise changes, an apartment is built, or the day changes. `unbuild` has a
  // claim of its own.
  claim every method except [unbuild] {
    if plan_of(@town) != plan_of(old @town) or @phase != old @phase { @listed.is_empty() }
  }

// Why an order can't be carried out.
pub type Refusal =
  | bad_offer(HouseholdId, Home, Objection)
  | not_moving(HouseholdId)
  | cannot_afford(price: Int)
  | office_closed
  | builders_busy
  | too_late_to_build
  | nothing_being_built
  | too_late_to_unbuild
  | apartment_promised(HouseholdId, Home)
  | backed_out(HouseholdId)
  | already_promised(HouseholdId, Home)
  | tenant_staying(HouseholdId)
  | no_approvals_left
  | no_list
  | no_such_way
  | cannot_begin(Obstacle)
  | cannot_afford_overtime(price: Int)

pub data CalledOff { home: Home, refund: Int }
pub data Friday { setbacks: List<Setback>, fallout: List<Reconsidered> }
pub data MovingDay { street: Street, overtime: Int }

pub fn Game.new(seed: Int) -> Game {
  var rng = random.new(seed)
  town = seasons.found_town(edit rng)
  Game { town, rng }
}

pub spec fn Game.desk(self) -> Desk { desk_of(plan_of(@town), @phase, @arranged) }

pub fn Game.has_backed_out(self, id: HouseholdId) -> Bool { @arranged.backed_out.has(id) }

// The home's tenant, if it has backed out, so that the home can't come free this year.
pub fn Game.staying_tenant(self, home: Home) -> HouseholdId? {
  id = try @town.tenant(home)
  if @has_backed_out(id) { id } else { none }
}

pub fn Game.has_staying_tenant(self, home: Home) -> Bool { @staying_tenant(home) is not none }

// Nobody leaves after the last year, since the game is over by then.
pub fn Game.might_leave(self, household: Household) -> Bool {
  @year < years_in_office and seasons.is_on_last_chance(household)
}

// Only on Friday does each move take an approval.
pub fn Game.has_approvals_for(self, moves: Int) -> Bool {
  @phase is not :friday or moves <= @arranged.approvals_left
}

// Fails if no new promise at all can be made just now.
pub fn Game.check_can_approve(self) {
  if @phase is :sunday { fail Refusal.office_closed }
  if not @has_approvals_for(moves: 1) { fail Refusal.no_approvals_left }
}

pub fn Game.approve(edit self, id: HouseholdId, home: Home) {
  claim if fails { identical(self, old self) }
  claim if succeeds { plan_of(@town) == plan_of(old @town).with_offer(id, home) }
  claim if @phase is :sunday or @arranged.backed_out.has(id) { fails }
  claim if @phase is :monday and (old @town).objection(id, home) is none { succeeds }

  // On Friday, each new promise takes one of the evening's approvals.
  spec is_new = (old @town.households)[id].offer != home
  spec has_staying_tenant = any stayer in (old @arranged).backed_out {
    (old @town.households)[stayer].home == home
  }

  claim if @phase is :friday and not @arranged.backed_out.has(id) and is_new {
    succeeds
      == (old @arranged.approvals_left > 0
        and not has_staying_tenant
        and (old @town).objection(id, home) is none)
  }

  claim if succeeds and @phase is :friday and is_new {
    @arranged == Arrangements { ..old @arranged, approvals_left: old @arranged.approvals_left - 1 }
  } else {
    @arranged == old @arranged
  }

  // The order matters once Friday's approvals are used up. A household that has backed out is still
  // refused for that, and repeating a promise still succeeds, since it takes no approval. Anything
  // else is too late, whatever is wrong with the home.
  if @has_backed_out(id) { fail Refusal.backed_out(id) }
  if @town.households[id].offer == home { return }
  @check_can_approve()
  if @staying_tenant(home) is some(tenant) { fail Refusal.tenant_staying(tenant) }

  // allow(slow-guard): The check only visits a few dozen homes.
  @town.approve(id, home) catch objection { fail Refusal.bad_offer(id, home, objection) }
  if @phase is :friday { @arranged.approvals_left -= 1 }
  @listed.clear()
}

// Returns whether that lengthens a day that would have ended by midnight. It can, since the vans
// then share out the other trips differently.
pub fn Game.cancel(edit self, id: HouseholdId) -> Bool {
  claim fails == ((old @town.households)[id].offer is none)
  claim if fails { identical(self, old self) }
  claim plan_of(@town) == plan_of(old @town).with_offer(id, none) and @arranged == old @arranged

  // It says so exactly when that day now ends later, or is refused for running past midnight.
  claim if succeeds {
    result
      == (day.play_out(old @town, @arranged.equipment) returns before
        and (day.play_out(@town, @arranged.equipment) fails :ends_too_late(_)
          or day.play_out(@town, @arranged.equipment) returns after and after.now > before.now))
  }

  if @town.households[id].offer is none { fail Refusal.not_moving(id) }
  old_end = day.end_time(@town, @arranged.equipment)
  @town.cancel(id)
  @listed.clear()
  new_end = day.end_time(@town, @arranged.equipment)
  old_end is some(was) and was <= day.midnight and new_end is some(now) and now > was
}

// With `first`, lists only the ways that begin with that household.
pub fn Game.list_ways(edit self, first: HouseholdId?) {
  // Listing changes nothing but the list, not even Friday's luck.
  claim identical(self, Game { ..old self, listed: @listed })
  claim if fails { identical(self, old self) } else { @listed == ways.best(old self, first) }

  @check_can_approve()
  if first is some(id) {
    if @has_backed_out(id) { fail Refusal.backed_out(id) }
    if @town.households[id].offer is some(home) { fail Refusal.already_promised(id, home) }
  }

  @listed = ways.best(self, first)
}

// The ways are numbered from 1.
pub fn Game.take_way(edit self, number: Int) {
  // Any way on the list can be taken whole.
  claim succeeds == (1 <= number <= old @listed.size)
  claim if fails { identical(self, old self) }

  // It makes just the promises that approving its moves would, at the same cost in approvals.
  claim if (old @listed).get(number - 1) is some(way) {
    approvals_left = old @arranged.approvals_left
      - if @phase is :friday { way.moves.size } else { 0 }
    are_approved(way.moves, plan_of(old @town), plan_of(@town))
      and @arranged.approvals_left == approvals_left
  }

  claim @arranged == Arrangements { ..old @arranged, approvals_left: @arranged.approvals_left }
  claim identical(self, Game { ..old self, town: @town, arranged: @arranged, listed: @listed })

  // No earlier promise changes.
  claim every id, was in old @town.households {
    if was.offer is not none { @town.households[id].offer == was.offer }
  }

  // None of its moves is stuck, however far ahead one looks.
  claim if (old @listed).get(number - 1) is some(way) {
    plan_of(@town).is_independent(way.moves.map(move => move.household) + way.wait.ahead)
  }

  @check_can_approve()
  if @listed.is_empty() { fail Refusal.no_list }
  if not (1 <= number <= @listed.size) { fail Refusal.no_such_way }

  moves = copy @listed[number - 1].moves
  for at, move in moves {
    invariant are_approved(moves[..at], plan_of(old @town), plan_of(@town))

    // Nothing else that was arranged changes as the approvals are used up.
    invariant @arranged
      == Arrangements { ..old @arranged, approvals_left: @arranged.approvals_left }
    invariant @arranged.approvals_left
      == old @arranged.approvals_left - if @phase is :friday { at } else { 0 }

    @approve(move.household, move.home)
  }

  spec ahead = (old @listed)[number - 1].wait.ahead
  proof way_rules.taken_way_is_independent((old self).desk(), moves, ahead, plan_of(@town))
}

pub fn Game.build(edit self, district: District, rooms: Rooms) -> Home {
  claim succeeds
    == (@phase is :monday
      and old @arranged.new_homes.size < builds_per_year
      and prices.building_price(rooms) <= old @cash)
  claim if fails { identical(self, old self) }
  claim if succeeds { @cash == old @cash - prices.building_price(rooms) }

  // The town gains the apartment that was ordered, and it counts once toward the year's limit.
  claim if succeeds {
    result.district == district
      and result.rooms == rooms
      and plan_of(@town) == Plan { ..plan_of(old @town), homes: old @town.homes + [result] }
      and @arranged
        == Arrangements { ..old @arranged, new_homes: old @arranged.new_homes + [result] }
  }

  if @phase is :sunday { fail Refusal.office_closed }
  if @phase is :friday { fail Refusal.too_late_to_build }
  if @arranged.new_homes.size >= builds_per_year { fail Refusal.builders_busy }
  @pay(prices.building_price(rooms))
  home = @town.build(district, rooms)
  @arranged.new_homes.push(home)
  @listed.clear()
  home
}

// Calls off the newest of this year's apartments.
pub fn Game.unbuild(edit self) -> CalledOff {
  claim succeeds
    == (@phase is :monday
      and (old @arranged).new_homes.last() is some(newest)
      and every household in old @town.households { household.offer != newest })
  claim if fails { identical(self, old self) }

  // Its price comes back, and only once, since it's gone from the town and from this year's.
  claim if succeeds {
    result.refund == prices.building_price(result.home.rooms)
      and @cash == old @cash + result.refund
      and not @town.homes.has(result.home)
      and not @arranged.new_homes.has(result.home)
  }

  // No other home, promise or hire changes, and nor does Friday's luck.
  claim if succeeds {
    plan_of(old @town) == Plan { ..plan_of(@town), homes: @town.homes + [result.home] }
      and old @arranged.new_homes == @arranged.new_homes + [result.home]
  }

  claim @arranged == Arrangements { ..old @arranged, new_homes: @arranged.new_homes }
  claim identical(@rng, old @rng) and @phase == old @phase
  claim @year == old @year and @record == old @record

  // The list stays, unless one of its ways needs the apartment.
  claim if succeeds {
    is_needed = any way in old @listed {
      any move in way.moves { move.home == result.home }
    }

    if is_needed { @listed.is_empty() } else { @listed == old @listed }
  }

  if @phase is :sunday { fail Refusal.office_closed }
  if @phase is :friday { fail Refusal.too_late_to_unbuild }
  home = @arranged.new_homes.last() else fail Refusal.nothing_being_built
  if @town.next_tenant(home) is some(id) { fail Refusal.apartment_promised(id, home) }

  refund = prices.building_price(home.rooms)
  @cash += refund
  @town.unbuild(home)
  _ = @arranged.new_homes.pop()
  if @listed.any(way => way.moves.any(move => move.home == home)) { @listed.clear() }
  CalledOff { home, refund }
}

// Replaces what's hired.
pub fn Game.hire(edit self, equipment: Equipment) {
  spec was_paid_for = (old @arranged).paid_for
  spec price = prices.hiring_price(was_paid_for, equipment, old @phase is :friday)
  claim fails == (old @phase is :sunday or price > old @cash)
  claim if fails { identical(self, old self) }
  claim if succeeds {
    @arranged == Arrangements { ..old @arranged, equipment, paid_for: @arranged.paid_for }
      and @cash == old @cash - price
  }

  // Nothing is paid for twice: on Friday, what's paid for stays so, and is free to take again.
  claim if @phase is :friday {
    @arranged.paid_for.includes(was_paid_for)
      and if was_paid_for.includes(equipment) { succeeds and @cash == old @cash }
  }

  // And nothing counts as paid for that wasn't.
  claim if succeeds and @phase is :friday {
    @arranged.paid_for.vans == max(was_paid_for.vans, equipment.vans)
      and @arranged.paid_for.has_storage == (was_paid_for.has_storage or equipment.has_storage)
  }

  claim plan_of(@town) == plan_of(old @town)

  if @phase is :sunday { fail Refusal.office_closed }
  is_last_minute = @phase is :friday
  @pay(prices.hiring_price(@arranged.paid_for, equipment, is_last_minute))
  @arranged.paid_for = if is_last_minute { @arranged.paid_for.union(equipment) } else { equipment }
  @arranged.equipment = equipment
}

pub fn Game.begin_friday(edit self) -> Friday {
  require @phase is :monday
  claim @town.has_no_stuck_moves()

  // The plan changes by the setbacks that are reported, and then only as reconsidering calls for.
  spec upset = after_setbacks(plan_of(old @town), result.setbacks)
  claim is_true_report(result.fallout, upset, plan_of(@town))
  claim keeps_independent_moves(upset, plan_of(@town))
  claim wastes_no_home(upset, plan_of(@town))

  // Everyone who backs out is barred for the year, and nobody else.
  claim @arranged.backed_out == setbacks.who_backed_out(result.setbacks)
  claim @arranged == Arrangements { ..old @arranged, backed_out: @arranged.backed_out }

  news = setbacks.draw(@town, @arranged.new_homes, edit @rng)
  for at, setback in news {
    invariant plan_of(@town) == after_setbacks(plan_of(old @town), news[..at])
    invariant every id in @arranged.backed_out {
      @town.households.get(id) is some(stayer) and stayer.offer is none
    }

    match setback {
      :unfinished(home) => @town.delay(home)
      :backed_out(id, _) => {
        @town.cancel(id)
        @arranged.backed_out.push(id)
      }
    }
  }

  @phase = :friday
  @listed.clear()
  Friday { setbacks: news, fallout: fallout.reconsider(edit @town) }
}

pub fn Game.reconsider(edit self) -> List<Reconsidered> {
  claim @town.has_no_stuck_moves()
  claim is_true_report(result, plan_of(old @town), plan_of(@town))
  claim keeps_independent_moves(plan_of(old @town), plan_of(@town))
  claim wastes_no_home(plan_of(old @town), plan_of(@town))
  claim @arranged == old @arranged

  @listed.clear()
  fallout.reconsider(edit @town)
}

pub fn Game.hold_moving_day(edit self) -> MovingDay {
  require @phase is :friday
  claim if fails { identical(self, old self) }
  claim if succeeds { @town.households.size == old @town.households.size }

  // Each household ends the day in the home that it was promised, or else in its old one. It has
  // the furniture that it started with, and the log takes that from its old home to its new one.
  claim if succeeds {
    every id, now in @town.households {
      was = (old @town.households)[id]
      now.home == (was.offer else was.home)
        and now.family == was.family
        and result.street.start.get(id) == :at(:home(was.home))
        and result.street.places.get(id) == :at(:home(now.home))
    }
  }

  // The day goes ahead whenever the forecast says that it can be finished and paid for.
  claim succeeds
    == (day.play_out(old @town, old @arranged.equipment) returns forecast
      and prices.overtime(forecast.now) <= old @cash)

  // The office is never trapped on Friday: with every move canceled, the day is held for nothing.
  claim if every household in old @town.households { household.offer is none } {
    succeeds and @cash == old @cash
  }

  // The overtime that's announced is what's due, and what's paid.
  claim if succeeds {
    result.overtime == prices.overtime(result.street.now) and @cash == old @cash - result.overtime
  }

  claim terminates
  claim never panics except [fleet.minutes_after]

  street = day.play_out(@town, @arranged.equipment) catch obstacle {
    fail Refusal.cannot_begin(obstacle)
  }

  overtime = prices.overtime(street.now)
  if overtime > @cash { fail Refusal.cannot_afford_overtime(overtime) }

  @cash -= overtime
  @town.complete_moves()
  @arranged = Arrangements {}
  @phase = :sunday
  @listed.clear()
  @record.grumbles.push(@town.grumbles())
  MovingDay { street, overtime }
}

pub fn Game.begin_next_year(edit self) -> List<News> {
  require @phase is :sunday and not @record.is_complete()
  claim @arranged == Arrangements {} and @cash == old @cash + prices.yearly_grant

  @year += 1
  @phase = :monday
  @cash += prices.yearly_grant
  news = seasons.pass_year(edit @town, edit @rng)
  @record.departures += news.count(item => item is :left_town(_))
  news
}

fn Game.pay(edit self, price: Int) {
  if price > @cash { fail Refusal.cannot_afford(price) }
  @cash -= price
}
