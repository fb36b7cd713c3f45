// Reads what the player types.
import unicode
import ./day { VanCount }
import ./homes { District, Home, Rooms }
import ./town { HouseholdId, Town }

pub table Verb | operands: Str    | summary: Str {
  requests     | ""               | "list who wants to move, and why"
  homes        | ""               | "list every home and who lives in it"
  offers       | "[NAME or HOME]" | "list helpful moves, or all for one household or home"
  ways         | "[NAME]"         | "list the best chains and circles, or one household's"
  take         | "NUMBER"         | "approve every move of a way on the latest list"
  approve      | "NAME HOME"      | "promise a home to a household"
  cancel       | "NAME"           | "take a promise back"
  build        | "DISTRICT ROOMS" | "build an apartment, in time for Saturday"
  unbuild      | ""               | "call off this year's newest apartment, on Monday"
  vans         | "COUNT"          | "hire this many vans in all"
  storage      | "on or off"      | "rent storage, so that a circle needs no parked van"
  plan         | ""               | "show the chains and circles that are approved"
  next         | ""               | "go on to the next day"
  help         | ""               | "show this list"
  quit         | ""               | "leave the game"
}

pub fn Verb.usage(self) -> Text { "{@name} {@operands}".trim() }

pub type Command =
  | requests
  | homes
  | suggested_offers
  | offers_to_household(HouseholdId)
  | offers_of_home(Home)
  | ways(first: HouseholdId?)
  | take_way(number: Int)
  | approve(HouseholdId, Home)
  | cancel(HouseholdId)
  | build(District, Rooms)
  | unbuild
  | vans(VanCount)
  | storage(Bool)
  | plan
  | next
  | help
  | quit

pub type Mistake =
  | unknown_verb
  | usage(Verb)
  | unknown_household
  | unknown_home
  | unknown_district
  | bad_rooms
  | bad_van_count

pub fn parse(line: Str, town: Town) -> Command {
  lower = unicode.lower(line)
  words = lower.words().list()
  first = words.first() else fail Mistake.unknown_verb
  verb = Verb.from_name(first) else fail Mistake.unknown_verb
  match (verb, words[1..]) {
    (:requests, []) => :requests
    (:homes, []) => :homes
    (:offers, []) => :suggested_offers
    (:offers, [address]) if has_digit(address) => :offers_of_home(find_home(town, address))
    (:offers, [name]) => :offers_to_household(find_household(town, name))
    (:ways, []) => :ways(none)
    (:ways, [name]) => :ways(find_household(town, name))
    (:take, [number]) => :take_way(parse_way_number(number))
    (:approve, [name, address]) => :approve(find_household(town, name), find_home(town, address))
    (:cancel, [name]) => :cancel(find_household(town, name))
    (:build, [district, rooms]) => :build(find_district(district), parse_rooms(rooms))
    (:unbuild, []) => :unbuild
    (:vans, [count]) => :vans(parse_van_count(count))
    (:storage, ["on"]) => :storage(true)
    (:storage, ["off"]) => :storage(false)
    (:plan, []) => :plan
    (:next, []) => :next
    (:help, []) => :help
    (:quit, []) => :quit
    else => fail Mistake.usage(verb)
  }
}

fn has_digit(word: Str) -> Bool { word.bytes.any(byte => byte.is_digit()) }

fn find_household(town: Town, word: Str) -> HouseholdId {
  town.households.find_where(household => {
    name = household.family.name.lower_ascii()
    word == name or word == "{name}s" or word == household.family.plural_name().lower_ascii()
  }) else fail Mistake.unknown_household
}

fn find_home(town: Town, word: Str) -> Home {
  town.homes.first_where(home => word == home.address().lower_ascii() or word == "{home.number}")
    else fail Mistake.unknown_home
}

fn find_district(word: Str) -> District {
  District.all.first_where(each => word == each.name or word == each.letter.lower_ascii())
    else fail Mistake.unknown_district
}

fn parse_rooms(word: Str) -> Rooms {
  number = word.to_int() else fail Mistake.bad_rooms
  Rooms.of(number) else fail Mistake.bad_rooms
}

fn parse_van_count(word: Str) -> VanCount {
  number = word.to_int() else fail Mistake.bad_van_count
  VanCount.of(number) else fail Mistake.bad_van_count
}

// A whole number that's too long for an Int is read as 0, since neither is on any list.
fn parse_way_number(word: Str) -> Int {
  digits = word.strip_prefix("-") else word.trim_prefix("+")
  if digits.is_empty() or not digits.bytes.all(byte => byte.is_digit()) {
    fail Mistake.usage(:take)
  }

  word.to_int() else 0
}
