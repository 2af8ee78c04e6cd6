// How easily a suggestion could have come about by chance. Statisticians call this an exact
// permutation test.
import ./brief { picks_within, totals }
import ./penalty { Finding }
import ./tasting { Mark }

// There are then up to 10^35 ways to pick, so a hundred times that still fits in an i128.
pub const most_cards_checked = 120

// There are `ways` to pick as many cards as complained, from those and the "just right" ones. In
// `as_low` of them, the marks total no more than the complainers' did.
pub data Luck { as_low: i128, ways: i128 }

// Returns none if there are too many cards to check.
pub fn Luck.of(finding: Finding) -> Luck? {
  spec theirs = finding.complainers.marks
  spec others = finding.satisfied.marks
  claim (result is none) == (theirs.size + others.size > 120)
  claim if result is some(luck) {
    luck.ways == totals(theirs + others, theirs.size).size
      and luck.as_low == picks_within(theirs + others, theirs.size, theirs.sum(mark => Int(mark)))
  }

  marks = finding.complainers.marks + finding.satisfied.marks
  if marks.size > most_cards_checked { return none }
  count = finding.complainers.count()
  Luck {
    as_low: ways_within(marks, count, finding.complainers.total()),
    ways: ways_to_pick(marks, count),
  }
}

// The ways to pick `count` of the marks so that they total no more than `most`.
fn ways_within(marks: [Mark], count: Int, most: Int) -> i128 {
  require count >= 0 and most >= 0
  claim result == picks_within(marks, count, most)

  // `ways[picked][total]` is the same for the marks so far, with that count and that limit.
  var ways = List.filled_by(count + 1, picked => List.filled(most + 1, i128(Int(picked == 0))))
  prove every limit in 0..=most { picks_within(marks[..0], 0, limit) == 1 }
  for seen, mark in marks {
    invariant ways.size == count + 1 and every row in ways { row.size == most + 1 }
    invariant every picked in 0..=count {
      picked < count - (marks.size - seen) or is_row(ways[picked], marks[..seen], picked)
    }

    // With any fewer picked by now, too few marks would be left to make up the count.
    fewest = max(1, count - (marks.size - seen - 1))
    for picked in reverse fewest..=min(count, seen + 1) {
      invariant ways.size == count + 1 and every row in ways { row.size == most + 1 }
      invariant every other in 0..=count {
        other < count - (marks.size - seen)
          or is_row(ways[other], marks[..if other > picked { seen + 1 } else { seen }], other)
      }

      proof one_more_mark(marks, seen, picked)
      spec before = ways
      for total in mark..=most {
        invariant ways.size == count + 1 and ways[picked].size == most + 1
        invariant every other in 0..=count {
          other == picked or identical(ways[other], before[other])
        }

        invariant every limit in 0..=most {
          ways[picked][limit]
            == picks_within(marks[..if limit < total { seen + 1 } else { seen }], picked, limit)
        }

        ways[picked][total] += ways[picked - 1][total - mark]
      }
    }
  }

  ways[count][most]
}

spec fn is_row(row: [i128], marks: [Mark], picked: Int) -> Bool {
  every most, ways in row { ways == picks_within(marks, picked, most) }
}

proof fn one_more_mark(marks: [Mark], seen: Int, picked: Int) {
  require 0 <= seen < marks.size and picked >= 1
  claim every most: Int {
    picks_within(marks[..seen + 1], picked, most)
      == picks_within(marks[..seen], picked, most)
        + picks_within(marks[..seen], picked - 1, most - marks[seen])
  }
}

// This works down Pascal's triangle, by a row for each mark.
fn ways_to_pick(marks: [Mark], count: Int) -> i128 {
  require count >= 0
  claim result == totals(marks, count).size

  var ways = List.filled_by(count + 1, picked => i128(Int(picked == 0)))
  for seen in 0..marks.size {
    invariant every picked in 0..=count { ways[picked] == totals(marks[..seen], picked).size }

    for picked in reverse 1..=count { ways[picked] += ways[picked - 1] }
  }

  ways[count]
}

// Gives a percentage to one decimal place, with a half rounded up.
pub fn Luck.text(self) -> Text {
  if @as_low * 1000 < @ways { return "under 0.1%" }
  tenths = @as_low.mul_div(1000, @ways, :half_up) else panic("a share is at most the whole")
  "{tenths / 10}.{tenths % 10}%"
}

pub table Sureness | label: Str {
  strong           | "Strong evidence"
  moderate         | "Some evidence"
  could_be_chance  | "Could be chance"
  not_checked      | "Not checked"
}

pub fn Sureness.of(luck: Luck?) -> Sureness {
  claim match luck {
    none => result is :not_checked
    some(it) => (result is :strong) == (100 * it.as_low <= 1 * it.ways)
      and (result is :moderate) == (1 * it.ways < 100 * it.as_low <= 5 * it.ways)
      and result is not :not_checked
  }

  Luck { as_low, ways } = luck else return :not_checked
  if as_low * 100 <= ways { return :strong }
  if as_low * 20 <= ways { :moderate } else { :could_be_chance }
}
