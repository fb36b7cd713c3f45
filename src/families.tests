const okafor = Family { name: "Okafor", people: 3, work: :harbor, heirloom: :piano }

test "a family grumbles twice for a missing room, and once for a spare room or a district" {
  expect okafor.grumbles(Home { number: 1, district: :harbor, rooms: 3 }) == 0
  expect okafor.grumbles(Home { number: 1, district: :harbor, rooms: 1 }) == 4
  expect okafor.grumbles(Home { number: 1, district: :harbor, rooms: 4 }) == 1
  expect okafor.grumbles(Home { number: 1, district: :market, rooms: 3 }) == 1
  expect okafor.grumbles(Home { number: 1, district: :orchard, rooms: 2 }) == 4
}

test "a family has a bed for each person, and every piece takes time to carry" {
  expect okafor.furniture().map(piece => piece.title()).join(", ") == "bed, bed, bed, table, piano"
  expect okafor.carrying_minutes() == 85
}
