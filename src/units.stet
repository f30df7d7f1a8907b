// Names and measures. The ranges are far beyond any warehouse, and keep sums from overflowing.

// The code of an item, a shelf or an aisle. It's printed as it is, so it has no control characters.
pub type Name = Text where is_name(it), "must not be blank or have control characters"

// A part of the warehouse that's kept for certain goods, such as chilled ones.
pub type Zone = Name where not it.has('|')
pub type Zones = List<Zone> where it.size > 0

pub const general: Zone = "general"

pub type Label = Text where is_printable(it), "must not have control characters"

pub type Meters = Decimal(2)
pub type Centimeters = Decimal(1)
pub type Kilograms = Decimal(3)

// Four places hold a distance times a pace exactly, so that no time is ever rounded.
pub type Seconds = Decimal(4)

pub type Coordinate = Meters where 0 <= it <= 10_000
pub type Length = Centimeters where 0 < it <= 1_000_000
pub type Weight = Kilograms where 0 <= it <= 1_000_000

fn is_printable(text: Str) -> Bool { not text.chars.any(char => char.is_unsafe_to_print()) }

fn is_name(text: Str) -> Bool { not text.is_blank() and is_printable(text) }

expect is_name("A-01") and is_name("Größe 7")
expect not is_name("") and not is_name(" ") and not is_name("a\nb") and not is_name("\u{1b}[2J")
