import ./day { VanCount }
import ./fixtures { midnight_chain, town_with }

fn game_in(town: Town, seed: Int = 1) -> Game { Game { town, rng: random.new(seed) } }

// Friday evening, before a day that takes 240 crowns of overtime.
fn before_the_longest_day(cash: Size) -> Game {
  equipment = Equipment { vans: 1 }
  arranged = Arrangements { equipment, paid_for: equipment }
  Game { ..game_in(midnight_chain()), phase: :friday, cash, arranged }
}

test "overtime is taken from the cash, down to the last crown" {
  spare = each(0, 1, 500)
  var game = before_the_longest_day(240 + spare)
  expect game.hold_moving_day().overtime == 240
  expect game.cash == spare
}

test "Saturday doesn't begin if the overtime is one crown too much" {
  var game = before_the_longest_day(239)
  expect game.hold_moving_day() fails :cannot_afford_overtime(240)
}

test "vans and storage have to be hired again each year" {
  equipment = Equipment { vans: 2, has_storage: true }
  var game = Game.new(1)
  game.hire(equipment)
  _ = game.begin_friday()
  _ = game.hold_moving_day()
  _ = game.begin_next_year()
  expect game.arranged.equipment == Equipment { vans: 0, has_storage: false } and game.cash == 760

  game.hire(equipment)
  expect game.cash == 520
}

// Each van and the storage by name, with its price on Monday.
fn price_list(equipment: Equipment) -> Map<Text, Int> {
  var items = Map<Text, Int>()
  for van in 1..=equipment.vans { items["van {van}"] = 100 }
  if equipment.has_storage { items["storage"] = 40 }
  items
}

test "each van and the storage is paid for once a year, however the orders go" (seed: Int) {
  var rng = random.stream(seed, 1), game = Game.new(seed)
  for _ in 1..=3 {
    var receipts = Map<Text, Int>()
    for is_friday in [false, true] {
      if is_friday { _ = game.begin_friday() }
      for _ in 0..rng.below(8) {
        equipment = Equipment { vans: VanCount(rng.below(7)), has_storage: rng.chance(0.5) }

        // Monday's receipts are handed back for a refund, and Friday's are kept.
        var after = if is_friday { copy receipts } else { Map<Text, Int>() }
        for item, price in price_list(equipment) {
          if not after.has(item) {
            after[item] = if is_friday { 2 * price } else { price }
          }
        }

        cash_left = game.cash + receipts.values().sum() - after.values().sum()
        if cash_left < 0 {
          expect game.hire(equipment) fails :cannot_afford(_)
        } else {
          game.hire(equipment)
          expect game.cash == cash_left
          receipts = after
        }
      }
    }

    _ = game.hold_moving_day()
    _ = game.begin_next_year()
  }
}

test "a household that backed out can't be approved again until the next year" {
  var game = game_in(town_with([1, 2, 3, 4, 5, 6, 7, 8]))
  [:backed_out(id, _), ..] = game.begin_friday().setbacks[..] else panic("nobody backed out")
  expect game.approve(id, game.town.homes[9]) fails :backed_out(_)

  for mover in game.town.movers() { _ = game.cancel(mover) }
  _ = game.hold_moving_day()
  _ = game.begin_next_year()
  family = game.town.households[id].family
  home = game.build(family.work, family.people)
  game.approve(id, home)
  expect game.town.households[id].offer == home
}

test "each year allows two more apartments, and two more approvals on Friday" {
  var game = Game { ..game_in(town_with([0])), cash: 10_000 }
  for _ in 1..=2 {
    family = game.town.households[0].family
    first = game.build(family.work, family.people)
    second = game.build(family.work, family.people)
    expect game.build(:market, 1) fails :builders_busy

    expect game.begin_friday().setbacks.is_empty()
    game.approve(0, first)
    game.approve(0, second)
    expect game.approve(0, first) fails :no_approvals_left

    _ = game.cancel(0)
    _ = game.hold_moving_day()
    _ = game.begin_next_year()
  }
}

test "Friday calls off the moves behind a household that backs out, and no others" (seed: Int) {
  // Each household waits for the next, and the last has an empty home.
  var game = game_in(town_with([1, 2, 3, 4, 5, 6]), seed), first_to_move = 0
  for setback in game.begin_friday().setbacks {
    if setback is :backed_out(id, _) { first_to_move = max(first_to_move, id + 1) }
  }

  for id, household in game.town.households {
    expect household.destination() == game.town.homes[if id < first_to_move { id } else { id + 1 }]
  }
}

test "an order may take the last crown" {
  var game = Game.new(1)
  game.hire(Equipment { vans: 2 })
  _ = game.build(:harbor, 4)
  expect game.cash == 0
}
