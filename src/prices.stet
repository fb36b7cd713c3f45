// The office's money, in crowns.
import ./day { Equipment }
import ./homes { Rooms }
import ./street { Minute }

pub const yearly_grant = 500
pub const van_price = 100
pub const storage_price = 40
pub const overtime_start = 18 * 60
pub const overtime_per_half_hour = 20

pub fn building_price(rooms: Rooms) -> Int { 100 + 50 * rooms }

// What it costs to have `wanted` hired, which is negative for a refund. At the last minute there
// are no refunds, and anything that isn't paid for yet costs double.
pub fn hiring_price(paid_for: Equipment, wanted: Equipment, is_last_minute: Bool) -> Int {
  // A van never pays for storage, or storage for a van.
  spec new_vans = max(wanted.vans - paid_for.vans, 0)
  spec new_storage = Int(wanted.has_storage and not paid_for.has_storage)
  claim if is_last_minute {
    result == 2 * (new_vans * van_price + new_storage * storage_price)
  }

  if is_last_minute {
    2 * (equipment_price(paid_for.union(wanted)) - equipment_price(paid_for))
  } else {
    equipment_price(wanted) - equipment_price(paid_for)
  }
}

fn equipment_price(equipment: Equipment) -> Int {
  equipment.vans * van_price + if equipment.has_storage { storage_price } else { 0 }
}

// Each half hour is paid for as soon as it has begun.
pub fn overtime(day_end: Minute) -> Int {
  max(day_end - overtime_start, 0).ceil_div(30) * overtime_per_half_hour
}

expect [8 * 60, 18 * 60, 18 * 60 + 5, 18 * 60 + 30, 24 * 60].map(end => overtime(end))
  == [0, 0, 20, 20, 240]
