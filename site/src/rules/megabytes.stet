// People type sizes in megabytes, and the rules count in whole kilobytes.
import ./attempts { FileSize, Kilobytes }

pub type Megabytes = Decimal(2)

pub fn in_megabytes(kilobytes: Kilobytes) -> Megabytes { Megabytes.units(kilobytes / 10) }

// Returns none if it's negative, or over a terabyte.
pub fn in_kilobytes(megabytes: Megabytes) -> Kilobytes? {
  Kilobytes.of(try megabytes.units.checked_mul(10))
}

pub fn read_size(typed: Megabytes?) -> FileSize? { FileSize.of(try in_kilobytes(try typed)) }
