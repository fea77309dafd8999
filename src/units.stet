// Names and measurements. Each one's range is part of its type, so it's checked once, where it's
// read from a request or from the disk. The ranges are wider than any ship needs.
import ./refusal { Refusal }

pub type Tonnes = Decimal(3)
pub type Metres = Decimal(3)
pub type Millimetres = Decimal(1)
pub type TonneMetres = Decimal(3)
pub type TonnesPerCubicMetre = Decimal(4)
pub type Degrees = Decimal(2)

pub type Mass = Tonnes where 0 < it <= 1_000_000
pub type Length = Metres where 0 < it <= 1_000
pub type Torque = TonneMetres where 0 <= it <= 1_000_000
pub type Density = TonnesPerCubicMetre where 0.9 <= it <= 1.3
pub type Heel = Degrees where -10 <= it <= 10  // Positive to starboard.

// Where a pendulum hangs on its batten, whose scale starts anywhere and rises to starboard.
pub type Mark = Millimetres where -10_000 <= it <= 10_000

// How far a mark may be from the fitted line.
pub type Tolerance = Millimetres where 0 < it <= 100

// Forward of the aft perpendicular, to starboard of the centerline, or above the keel.
pub type Position = Metres where -1_000 <= it <= 1_000

// A mass, and where its center of gravity is.
pub data Load { mass: Mass, lcg: Position, tcg: Position, vcg: Position }

// A name is one word, which commands refer to. A label is free text.
pub type Name = Text where is_name(it)
pub type Label = Text where is_label(it)

fn is_name(text: Str) -> Bool {
  1 <= text.size <= 40 and text.bytes.all(c => c is 'a'..='z' | '0'..='9' | '-' | '_' | '.')
}

fn is_label(text: Str) -> Bool { 1 <= text.size <= 120 and is_printable(text) }

pub fn is_printable(text: Str) -> Bool { not text.char_list().any(c => c.is_unsafe_to_print()) }

// ## Rounding what has been worked out

// A shifted moment is kept exactly, in kilogram-millimetres.
pub const tonne_metre = 1_000_000

pub fn to_tonne_metres(moment: Int) -> TonneMetres {
  TonneMetres.units(moment).div(1_000, :half_even)
}

pub fn to_mass(tonnes: F64) -> Mass {
  rounded = Tonnes.from_float(tonnes, :half_even) else fail out_of_range(tonnes, "t")
  Mass.of(rounded) else fail out_of_range(tonnes, "t")
}

pub fn to_position(metres: F64) -> Position {
  rounded = Metres.from_float(metres, :half_even) else fail out_of_range(metres, "m")
  Position.of(rounded) else fail out_of_range(metres, "m")
}

pub fn to_length(metres: F64) -> Length {
  Length.of(to_position(metres)) else fail out_of_range(metres, "m")
}

fn out_of_range(value: F64, unit: Str) -> Refusal {
  Refusal(
    :implausible,
    "these figures lead to {value.to_fixed(3)} {unit}, so one of them must be wrong",
  )
}
