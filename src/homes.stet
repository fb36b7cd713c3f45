// The town's districts and the homes in them.

// The districts lie along one road, in this order.
pub table District | title: Str | letter: Str {
  harbor           | "Harbor"   | "H"
  market           | "Market"   | "M"
  orchard          | "Orchard"  | "O"
}

pub fn District.distance_to(self, other: District) -> Int { (Int(self) - Int(other)).abs() }

pub const max_rooms = 4

pub type Rooms = Int where 1 <= it <= max_rooms

// Homes are numbered across the whole town, so the number alone identifies one.
pub data Home { number: Size, district: District, rooms: Rooms }

pub fn Home.address(self) -> Text { "{@district.letter}{@number}" }

expect District.orchard.distance_to(:harbor) == 2 and District.market.distance_to(:market) == 0
expect Home { number: 7, district: :market, rooms: 2 }.address() == "M7"
