// How easily a suggestion could have come about by chance. Statisticians call this an exact
// permutation test.
import ./penalty { Finding }
import ./tasting { Mark }

// There are then up to 10^35 ways to pick, so a hundred times that still fits in an i128.
pub const most_cards_checked = 120

// There are `ways` to pick as many cards as complained, from those and the "just right" ones. In
// `as_low` of them, the marks total no more than the complainers' did.
pub data Luck { as_low: i128, ways: i128 }

// Returns none if there are too many cards to check.
pub fn Luck.of(finding: Finding) -> Luck? {
  marks = finding.complainers.marks + finding.satisfied.marks
  if marks.size > most_cards_checked { return none }
  count = finding.complainers.count()
  Luck {
    as_low: ways_within(marks, count, finding.complainers.total()),
    ways: ways_to_pick(marks.size, count),
  }
}

// The ways to pick `count` of the marks so that they total no more than `most`.
fn ways_within(marks: [Mark], count: Int, most: Int) -> i128 {
  // `ways[picked][total]` is the same for the marks so far, with that count and that limit.
  var ways = List.filled_by(count + 1, picked => List.filled(most + 1, i128(Int(picked == 0))))
  for seen, mark in marks {
    // With any fewer picked by now, too few marks would be left to make up the count.
    fewest = max(1, count - (marks.size - seen - 1))
    for picked in reverse fewest..=min(count, seen + 1) {
      for total in mark..=most { ways[picked][total] += ways[picked - 1][total - mark] }
    }
  }

  ways[count][most]
}

// This works down Pascal's triangle, to row `size`.
fn ways_to_pick(size: Int, count: Int) -> i128 {
  var ways = List.filled_by(count + 1, picked => i128(Int(picked == 0)))
  for _ in 0..size {
    for picked in reverse 1..=count { ways[picked] += ways[picked - 1] }
  }

  ways[count]
}

// Gives a percentage to one decimal place, with a half rounded up.
pub fn Luck.text(self) -> Text {
  if @as_low * 1000 < @ways { return "under 0.1%" }
  tenths = @as_low.mul_div(1000, @ways, :half_up) else panic("a share is at most the whole")
  "{tenths / 10}.{tenths % 10}%"
}

pub table Sureness | label: Str {
  strong           | "Strong evidence"
  moderate         | "Some evidence"
  could_be_chance  | "Could be chance"
  not_checked      | "Not checked"
}

pub fn Sureness.of(luck: Luck?) -> Sureness {
  Luck { as_low, ways } = luck else return :not_checked
  if as_low * 100 <= ways { return :strong }
  if as_low * 20 <= ways { :moderate } else { :could_be_chance }
}
