// The equipment that a shop can buy.

// How many silent days in a row set off the silence alarm.
pub const alarm_days = 6

// A scanner lets through one in this many of the mistakes that it's meant for.
pub const scanner_miss_rate = 5

pub table Gear  | label: Str         | price: Int {
  till_scanner  | "Till scanner"     | 900
  dock_scanner  | "Delivery scanner" | 2400
  door_scanner  | "Door scanner"     | 5000
  silence_alarm | "Silence alarm"    | 400
  builders_desk | "Builders' desk"   | 2000
}
