test "a new town has 16 households with their own names, 10 requests and 2 empty homes" (
  seed: Int,
) {
  var rng = random.new(seed)
  town = found_town(edit rng)
  expect Set.of(town.households.map(household => household.family.name)).size == 16
  expect town.households.count(household => household.grumbles() > 0) == 10
  expect town.empty_homes().size == 2
}

test "a spare room makes a family likelier to grow, and a missing one likelier to shrink" {
  family = Family { name: "Ito", people: 2, work: :harbor, heirloom: :pike }
  fitting = possible_events(family, Home { number: 1, district: :harbor, rooms: 2 })
  roomy = possible_events(family, Home { number: 1, district: :harbor, rooms: 3 })
  cramped = possible_events(family, Home { number: 1, district: :harbor, rooms: 1 })
  expect roomy.count(event => event is :grew) > fitting.count(event => event is :grew)
  expect cramped.count(event => event is :shrank) > fitting.count(event => event is :shrank)
}
