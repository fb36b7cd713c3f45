// The office's money, in crowns.
import ./day { Equipment }
import ./homes { Rooms }
import ./street { Minute }

pub const yearly_grant = 500
pub const van_price = 100
pub const storage_price = 40
pub const overtime_start = 18 * 60
pub const overtime_per_half_hour = 20

pub fn building_price(rooms: Rooms) -> Int { 100 + 50 * rooms }

// What it costs to change what's hired, which is negative for a refund. At the last minute there
// are no refunds, and anything more costs double.
pub fn hiring_price(from: Equipment, to: Equipment, is_last_minute: Bool) -> Int {
  claim if is_last_minute { result >= 0 }

  extra = equipment_price(to) - equipment_price(from)
  if is_last_minute { 2 * max(extra, 0) } else { extra }
}

fn equipment_price(equipment: Equipment) -> Int {
  equipment.vans * van_price + if equipment.has_storage { storage_price } else { 0 }
}

// Each half hour is paid for as soon as it has begun.
pub fn overtime(day_end: Minute) -> Int {
  max(day_end - overtime_start, 0).ceil_div(30) * overtime_per_half_hour
}

expect [8 * 60, 18 * 60, 18 * 60 + 5, 18 * 60 + 30, 24 * 60].map(end => overtime(end))
  == [0, 0, 20, 20, 240]
