// Averages and costs are kept as fractions, so that rounding never decides a suggestion.

pub data Fraction { top: Int, bottom: Int } where bottom > 0

pub const zero = Fraction { top: 0, bottom: 1 }

pub fn Fraction.is_below(self, other: Fraction) -> Bool {
  // With a couple of thousand cards, these products no longer fit in an Int.
  i128(@top) * other.bottom < i128(other.top) * @bottom
}

pub fn Fraction.minus(self, other: Fraction) -> Fraction {
  Fraction { top: @top * other.bottom - other.top * @bottom, bottom: @bottom * other.bottom }
}

pub fn Fraction.times(self, other: Fraction) -> Fraction {
  Fraction { top: @top * other.top, bottom: @bottom * other.bottom }
}

// For drawings.
pub fn Fraction.to_float(self) -> F64 { F64(@top) / F64(@bottom) }

// Gives two decimals. A half is rounded away from zero, and only zero itself is shown as 0.00.
pub fn Fraction.text(self) -> Text {
  hundredths = (@top.abs() * 200 + @bottom) / (@bottom * 2)
  if hundredths == 0 and @top != 0 {
    return if @top > 0 { "<0.01" } else { ">−0.01" }
  }

  sign = if @top < 0 { "−" } else { "" }
  "{sign}{hundredths / 100}.{(hundredths % 100).zero_pad(2)}"
}

expect Fraction { top: 20, bottom: 3 }.text() == "6.67"
expect Fraction { top: 201, bottom: 200 }.text() == "1.01"
expect Fraction { top: -1, bottom: 8 }.text() == "−0.13"
expect Fraction { top: 1, bottom: 300 }.text() == "<0.01"
expect Fraction { top: -1, bottom: 300 }.text() == ">−0.01"
expect zero.text() == "0.00"
