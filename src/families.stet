// The people in a household, what they own, and what they think of a home.
import ./homes { District, Home, Rooms }

// `minutes` is how long the piece takes to carry in or out, and `arrival` is the log's remark when
// it's carried in.
pub table Heirloom | title: Str          | minutes: Int | arrival: Str {
  piano            | "piano"             | 40           | "The piano goes up the stairs on its side, groaning."
  loom             | "loom"              | 30           | "The loom goes in with half a rug still on it."
  clock            | "grandfather clock" | 20           | "The grandfather clock strikes thirteen in the hall."
  canoe            | "canoe"             | 25           | "The canoe goes in by the kitchen window."
  tank             | "fish tank"         | 30           | "The fish ride in last, in a soup tureen."
  books            | "encyclopedia"      | 20           | "The encyclopedia is shelved from Z to A."
  pike             | "stuffed pike"      | 5            | "The stuffed pike is hung before anyone finds the kettle."
  lemon            | "lemon tree"        | 10           | "The lemon tree leaves a lemon on every landing."
  anvil            | "anvil"             | 35           | "The anvil is set down, and that's where it will stay."
  parrot           | "parrot cage"       | 5            | "The parrot has picked up a new word from the crew."
}

pub type Piece = bed | kitchen_table | heirloom(Heirloom)

pub fn Piece.title(self) -> Str {
  match self {
    :bed => "bed"
    :kitchen_table => "table"
    :heirloom(heirloom) => heirloom.title
  }
}

fn Piece.minutes(self) -> Int {
  match self {
    :bed => 10
    :kitchen_table => 15
    :heirloom(heirloom) => heirloom.minutes
  }
}

// Everyone wants a room of their own, so `people` is also the number of rooms that they need.
// `bad_saturdays` counts the moving days in a row that have left them badly housed.
pub data Family {
  name: Text,
  people: Rooms,
  work: District,
  heirloom: Heirloom,
  bad_saturdays: Size = 0,
}

// The family as it's named in a sentence, after "the".
pub fn Family.plural_name(self) -> Text {
  if @name.ends_with("ch") { "{@name}es" } else { "{@name}s" }
}

pub fn Family.furniture(self) -> List<Piece> {
  List.filled(@people, Piece.bed) + [:kitchen_table, :heirloom(@heirloom)]
}

// How long a crew takes to load the furniture, and again to unload it.
pub fn Family.carrying_minutes(self) -> Int { @furniture().sum(piece => piece.minutes()) }

pub fn Family.rooms_short(self, home: Home) -> Int { max(@people - home.rooms, 0) }

pub fn Family.rooms_spare(self, home: Home) -> Int { max(home.rooms - @people, 0) }

pub fn Family.commute(self, home: Home) -> Int { @work.distance_to(home.district) }

// How badly a home suits the family. Being cramped is worse than heating an empty room.
pub fn Family.grumbles(self, home: Home) -> Int {
  claim result >= 0
  claim (result == 0) == (home.rooms == @people and home.district == @work)

  2 * @rooms_short(home) + @rooms_spare(home) + @commute(home)
}
