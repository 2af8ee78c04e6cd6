import ./penalty { Verdict }
import ./tasting { Answer, Mark }

// A card on which everything is just right, unless it's said not to be.
pub fn card(
  mark: Mark,
  salt: Answer = :just_right,
  sourness: Answer = :just_right,
  dill: Answer = :just_right,
  texture: Answer = :just_right,
  comment: Str = "",
) -> Card {
  Card { mark, salt, sourness, dill, texture, comment }
}

fn too_sour(marks: [Mark]) -> List<Card> { marks.map(mark => card(mark, sourness: :too_much)) }
fn too_salty(marks: [Mark]) -> List<Card> { marks.map(mark => card(mark, salt: :too_much)) }
fn content(marks: [Mark]) -> List<Card> { marks.map(mark => card(mark)) }

fn suggested(cards: [Card]) -> List<Complaint> {
  Results.of(cards).suggestions.map(finding => finding.complaint)
}

fn sour_verdict(cards: [Card]) -> Verdict { Finding.of(cards, :too_much_sourness).verdict }

test "a suggestion takes three complainers, who marked lower than the satisfied" {
  expect sour_verdict([]) is :not_made
  expect sour_verdict(too_sour([1, 1]) + content([9, 9])) is :too_few
  expect sour_verdict(too_sour([1, 1, 1])) is :nobody_satisfied
  expect sour_verdict(too_sour([5, 6, 7]) + content([6])) is :harmless
  expect sour_verdict(too_sour([8, 8, 8]) + content([6])) is :harmless
  expect sour_verdict(too_sour([5, 6, 6]) + content([6])) is :suggested
}

test "the opposite complaint counts toward the share, but not toward the satisfied" {
  cards = too_sour([3, 4, 5]) + content([7, 8]) + [card(1, sourness: :too_little)]
  finding = Finding.of(cards, :too_much_sourness)
  expect finding.drop?.text() == "3.50" and finding.cost?.text() == "1.75"
}

test "the commonest complaint isn't first unless it costs the most" {
  // Salt costs (6 - 5) * 4/10, and sourness costs (47/7 - 3) * 3/10.
  cards = too_salty([5, 5, 5, 5]) + too_sour([3, 3, 3]) + content([9, 9, 9])
  expect suggested(cards) == [:too_much_sourness, :too_much_salt]
}

test "a tie goes to the complaint that more people made, and then to the order of the card" {
  both = [2, 2, 2].map(mark => card(mark, salt: :too_much, dill: :too_little))
  expect suggested(both + content([8])) == [:too_much_salt, :too_little_dill]

  // Salt costs 4 * 3/8, and so does sourness, with 3 * 4/8.
  few = [4, 4, 4].map(mark => card(mark, salt: :too_much, sourness: :too_little))
  many = [5, 5, 5, 5].map(mark => card(mark, salt: :too_little, sourness: :too_much))
  expect suggested(few + many + content([8]))
    == [:too_little_salt, :too_much_sourness, :too_much_salt, :too_little_sourness]
}

test "of the complaints whose cost is unknown, the commonest is named, and then the earliest" {
  expect Results.of([]).cost_unknown() is none
  expect Results.of(too_sour([1, 1, 1])).cost_unknown() == :too_much_sourness
  expect Results.of(too_sour([5, 5, 5]) + content([5])).cost_unknown() is none

  // Nobody found the salt just right, but neither side has three.
  bland = card(4, salt: :too_little)
  expect Results.of([bland, bland] + too_salty([4, 4])).cost_unknown() is none
  expect Results.of([bland, bland, bland] + too_salty([4, 4, 4])).cost_unknown() == :too_little_salt
  expect Results.of([bland, bland, bland] + too_salty([4, 4, 4, 4])).cost_unknown()
    == :too_much_salt
}

// This works in floating point, straight from the brief's words.
fn plain_cost(cards: [Card], complaint: Complaint) -> F64? {
  var low = 0.0, complainers = 0.0, high = 0.0, satisfied = 0.0
  for one in cards {
    answer = one.answer(complaint.aspect)
    if answer == complaint.answer {
      low += F64(one.mark)
      complainers += 1.0
    }

    if answer is :just_right {
      high += F64(one.mark)
      satisfied += 1.0
    }
  }

  if complainers < 3.0 or satisfied == 0.0 or low / complainers >= high / satisfied { return none }
  (high / satisfied - low / complainers) * complainers / F64(cards.size)
}

test "suggestions match a plain version, and come in order of cost" (cards: List<Card>) {
  found = Results.of(cards).suggestions
  expect found.size == Complaint.all.count(complaint => plain_cost(cards, complaint) is not none)
  var previous = 9.0
  for finding in found {
    expected = plain_cost(cards, finding.complaint) else panic("it shouldn't be suggested")
    expect ((finding.cost else never).to_float() - expected).abs() < 1e-9
    expect expected < previous + 1e-9
    previous = expected
  }
}

test "the results don't depend on whose card is whose" (cards: List<Card>, cut: u8) {
  at = min(Int(cut), cards.size)
  expect Results.of(cards[at..].reversed() + cards[..at]) == Results.of(cards)
}

test "the comments are in alphabetical order, whatever marks they came with" {
  cards = [
    card(1, comment: "Mushy"), card(5, comment: " "), card(9, comment: "Crisp"),
    card(4, comment: "Sharp"), card(2, comment: "Mushy"),
  ]
  expect Results.of(cards).comments == ["Crisp", "Mushy", "Mushy", "Sharp"]
}

test "the results don't say which card a comment was on" (cards: List<Card>, shift: u8) {
  passed_along = List.filled_by(cards.size, i => {
    Card { ..cards[i], comment: cards[(i + shift) % cards.size].comment }
  })

  expect Results.of(passed_along) == Results.of(cards)
}

test "a batch with thousands of cards is still ranked exactly" {
  // Sourness costs (17/3 - 3) * 2/5, and salt costs (5 - 4) * 2/5.
  cards = too_salty(List.filled(8_000, 4))
    + too_sour(List.filled(8_000, 3))
    + content(List.filled(4_000, 9))
  expect Results.of(cards).suggestions
      .map(finding => (finding.complaint, finding.cost?.text() else ""))
    == [(:too_much_sourness, "1.07"), (:too_much_salt, "0.40")]
}

// Each letter stands for whoever signed the card at that position.
fn signed_by(letters: Str, cards: [Card]) -> List<SignedCard> {
  List.filled_by(cards.size, i => SignedCard { taster_id: letters[i..i + 1], card: cards[i] })
}

test "together, a suggestion takes three different people, however many cards they fill in" {
  cards = too_sour([3, 4, 3, 4]) + content([7, 8])
  expect Results.together(signed_by("OJOJPZ", cards)).suggestions.is_empty()
  expect Results.together(signed_by("OJOJPZ", cards)).finding(:too_much_sourness).verdict
    is :too_few
  expect Results.together(signed_by("OJJEOO", cards)) == Results.of(cards)
}

test "together, so does a cost that's unknown, and the one with the most cards is named" {
  expect Results.together(signed_by("OJOJ", too_sour([3, 3, 3, 3]))).cost_unknown() is none
  expect Results.together(signed_by("OJOE", too_sour([3, 3, 3, 3]))).cost_unknown()
    == :too_much_sourness

  bland = List.filled(4, card(4, salt: :too_little))
  expect Results.together(signed_by("OJEPOJEOJ", bland + too_salty([4, 4, 4, 4, 4]))).cost_unknown()
    == :too_much_salt
}

type Taster = Int where 0 <= it < 4

test "together is one batch with no comments, less what under three people said" (
  tasted: List<(Taster, Card)>,
) {
  alone = Results.of(tasted.map(((_, it)) => it))
  judged = alone.findings.map(finding => {
    made = tasted.filter(((_, it)) => it.complaints().has(finding.complaint))
    people = Set.of(made.map(((taster, _)) => taster)).size
    Finding { ..finding, verdict: if 0 < people < 3 { :too_few } else { finding.verdict } }
  })

  signed = tasted.map(((taster, it)) => SignedCard { taster_id: "{taster}", card: it })
  expect Results.together(signed) == Results {
    everyone: alone.everyone,
    findings: judged,
    suggestions: alone.suggestions.filter(finding => judged.has(finding)),
    comments: [],
  }
}
