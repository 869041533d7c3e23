// The quantities that callers give. Each one's range is part of its type, so it's checked once,
// where it's read. The ranges are far wider than any road vehicle needs.

pub const max_axles = 20

pub type Kilograms = Int where 0 <= it <= 1_000_000

// From one axle to the next, in millimeters. Wheels any closer would touch.
pub type Spacing = Int where 600 <= it <= 20_000

pub type Kmh = Decimal(1)
pub type Speed = Kmh where 0.1 <= it <= 200

// Both count from 1.
pub type TruckId = distinct Int
pub type WeighingNumber = distinct Int

// A class's name or a truck's plate.
pub type Name = Text where is_name(it)

fn is_name(text: Str) -> Bool {
  1 <= text.size <= 32 and text.bytes.all(c => c is 'a'..='z' | 'A'..='Z' | '0'..='9' | '-')
}

// A half is rounded up.
pub fn divide_to_nearest(dividend: Int, divisor: Int) -> Int {
  require divisor > 0

  (2 * dividend + divisor).floor_div(2 * divisor)
}
