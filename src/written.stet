// Numbers in decimal, as the files give them, for the rules that turn on a tie. Floats would break
// one such as 0.1 + 0.2 with 0.3.
import big { Integer }

// The number digits * 10^exponent.
pub data Written { digits: Integer, exponent: Int }

// The shortest decimal that's read as this float. For up to 15 digits, it's the one that was read.
pub fn Written.of(number: F64) -> Written {
  (digits, exponent) = number.decimal_digits() else panic("only finite numbers are read")
  Written { digits: Integer.from_int(digits), exponent }
}

pub fn Written.times(self, other: Written) -> Written {
  Written { digits: @digits.mul(other.digits), exponent: @exponent + other.exponent }
}

// The number as a count of 10^unit.
pub fn Written.in_units(self, unit: Int) -> Integer {
  require unit <= @exponent

  @digits.mul(Integer.from_int(10).pow(@exponent - unit))
}
