import ./game { builds_per_year }
import ./score { years_in_office }

test "a new town has 16 households with their own names, 10 requests and 2 empty homes" (
  seed: Int,
) {
  var rng = random.new(seed)
  town = found_town(edit rng)
  expect Set.of(town.households.map(household => household.family.name)).size == 16
  expect town.households.count(household => household.grumbles() > 0) == 10
  expect town.empty_homes().size == 2
}

test "a spare room makes a family likelier to grow, and a missing one likelier to shrink" {
  family = Family { name: "Ito", people: 2, work: :harbor, heirloom: :pike }
  fitting = possible_events(family, Home { number: 1, district: :harbor, rooms: 2 })
  roomy = possible_events(family, Home { number: 1, district: :harbor, rooms: 3 })
  cramped = possible_events(family, Home { number: 1, district: :harbor, rooms: 1 })
  expect roomy.count(event => event is :grew) > fitting.count(event => event is :grew)
  expect cramped.count(event => event is :shrank) > fitting.count(event => event is :shrank)
}

test "a household leaves after two moving days in a row have left it badly housed" {
  var town = Town.new()
  for name in ["Cramped", "Rescued", "Commuter"] {
    home = town.build(if name == "Commuter" { :market } else { :harbor }, 1)
    people = if name == "Commuter" { 1 } else { 2 }
    town.admit(Family { name, people, work: :harbor, heirloom: :pike }, home)
  }

  expect lose_patience(edit town).is_empty()
  expect town.households.map(each => is_on_last_chance(each)) == [true, true, false]

  town.change_family(1, Family { ..town.households[1].family, people: 1 })
  expect lose_patience(edit town) is [:left_town(gone)] and gone.family.name == "Cramped"
  expect town.households.map(each => Int(each.family.bad_saturdays)) == [0, 0]
}

test "newcomers leave two homes empty, and don't take one that was finished late" (seed: Int) {
  var rng = random.new(seed)
  var town = found_town(edit rng)
  for _ in 0..4 { _ = town.build(:market, 2) }
  late = town.build(:harbor, 3)
  town.delay(late)
  news = pass_year(edit town, edit rng)
  expect town.households.size == 16 + news.count(item => item is :arrived(_))
  expect town.empty_homes().has(late) and town.empty_homes().size >= 3
}

test "each spare home has an even chance of drawing newcomers, whom it suits" {
  var rng = random.new(1), arrivals = 0
  var roomy = found_town(edit rng)
  for district in District.all { _ = roomy.build(district, 3) }
  for _ in 0..1_000 {
    var town = copy roomy
    news = let_spare_homes(edit town, edit rng)
    newcomers = town.households[roomy.households.size..]
    expect news == newcomers.map(household => News.arrived(household))
    expect newcomers.all(household => household.grumbles() == 0)
    arrivals += newcomers.size
  }

  expect 1_400 < arrivals < 1_600
}

data Entry { home: Home, people: Int, work: District, heirloom: Heirloom }

fn entry_for(household: Household) -> Entry {
  family = household.family
  Entry {
    home: household.home,
    people: family.people,
    work: family.work,
    heirloom: family.heirloom,
  }
}

fn census(town: Town) -> Map<Text, Entry> {
  Map.of(town.households, each => (each.family.name, entry_for(each)))
}

test "the news tells every change in the town, and eight lives change each year" (seed: Int) {
  var rng = random.new(seed)
  var town = found_town(edit rng)
  var told = census(town)
  for _ in 1..6 {
    var changed = Set<Text>()
    for item in pass_year(edit town, edit rng) {
      match item {
        :left_town(household) => expect told.swap_remove(household.family.name) is not none
        :arrived(household) => {
          expect told.put(household.family.name, entry_for(household)) is none
        }
        :life(family, event) => {
          expect changed.add(family.name)
          edit entry = told[family.name]
          match event {
            :grew => entry.people += 1
            :shrank => entry.people -= 1
            :new_job(district) => entry.work = district
          }
        }
      }
    }

    expect told == census(town) and changed.size == min(8, town.households.size)
  }
}

test "there's a surname for every home that a game can have" {
  most_homes = District.all.size * first_homes_in_district.size + builds_per_year * years_in_office
  expect Set.of(surnames).size >= most_homes
}
