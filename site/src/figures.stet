// How numbers are shown.
import ../../share/fraction { Fraction }

// An average, a drop or a cost, or a dash if there's none.
pub fn figure(value: Fraction?) -> Text { value?.text() else "–" }
