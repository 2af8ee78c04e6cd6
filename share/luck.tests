import ./results { card }

// The luck of "too sour", given the marks of those who said so and of those who said "just right".
fn luck_of(too_sour: [Mark], content: [Mark]) -> Luck? {
  cards = too_sour.map(mark => card(mark, sourness: :too_much)) + content.map(mark => card(mark))
  Luck.of(Finding.of(cards, :too_much_sourness))
}

fn shown(luck: Luck?) -> Text { "{luck?.text() else "–"} {Sureness.of(luck).label}" }

test "luck is the share of picks that total no more than the complainers did" {
  expect luck_of([3, 4, 4, 5], [6, 7, 8, 8, 9]) == Luck { as_low: 1, ways: 126 }
  expect luck_of([4, 5, 6, 7], [3, 4, 6, 8, 8, 9]) == Luck { as_low: 68, ways: 210 }
  expect shown(luck_of([2, 3, 4], [6, 7, 8])) == "5.0% Some evidence"
  expect shown(luck_of([2, 3, 6], [6, 7, 8])) == "10.0% Could be chance"
}

test "the opposite complaint has no part in the luck" {
  cards = [2, 3, 4].map(mark => card(mark, sourness: :too_much))
    + [card(6), card(7), card(8), card(1, sourness: :too_little)]
  finding = Finding.of(cards, :too_much_sourness)
  expect finding.cost?.text() == "1.71" and Luck.of(finding) == Luck { as_low: 1, ways: 20 }
}

test "the label goes by the exact luck, and not by how it's rounded" {
  for (as_low, expected) in [
    (999, "under 0.1% Strong evidence"),
    (1_000, "0.1% Strong evidence"),
    (10_000, "1.0% Strong evidence"),
    (10_001, "1.0% Some evidence"),
    (12_499, "1.2% Some evidence"),
    (12_500, "1.3% Some evidence"),
    (50_000, "5.0% Some evidence"),
    (50_001, "5.0% Could be chance"),
  ] {
    expect shown(Luck { as_low, ways: 1_000_000 }) == expected
  }
}

fn fives_and_sixes(fives: Int, sixes: Int) -> List<Mark> {
  List<Mark>.filled(fives, 5) + List<Mark>.filled(sixes, 6)
}

test "120 cards are checked, and 121 aren't" {
  expect shown(luck_of(fives_and_sixes(31, 29), fives_and_sixes(29, 31))) == "42.8% Could be chance"
  expect shown(luck_of(fives_and_sixes(31, 29), fives_and_sixes(29, 32))) == "– Not checked"
}

test "the largest counts are exact, and can be shown" {
  ways: i128 = 96_614_908_840_363_322_603_893_139_521_372_656
  expect luck_of(List.filled(60, 1), List.filled(60, 9)) == Luck { as_low: 1, ways }
  expect luck_of(List.filled(60, 9), List.filled(60, 9)) == Luck { as_low: ways, ways }
  expect shown(Luck { as_low: ways, ways }) == "100.0% Could be chance"
  expect shown(luck_of(fives_and_sixes(1, 118), [6])) == "99.2% Could be chance"
}

type FewMarks = List<Mark> where it.size <= 6

test "luck matches trying every pick" (too_sour: FewMarks, content: FewMarks) {
  marks = too_sour + content
  var as_low = 0, ways = 0
  for bits in 0..(1 << marks.size) {
    var count = 0, total = 0
    for i, mark in marks {
      if (bits >> i) % 2 == 1 { (count, total) = (count + 1, total + mark) }
    }

    if count != too_sour.size { continue }
    ways += 1
    if total <= too_sour.sum(mark => Int(mark)) { as_low += 1 }
  }

  expect luck_of(too_sour, content) == Luck { as_low, ways }
}
