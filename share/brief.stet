// The brief's arithmetic, written out again from its words, for the claims in penalty.stet,
// results.stet and luck.stet. Nothing here runs. Keep it apart from that code, or one slip would
// change both.
import ./fraction { Fraction }
import ./penalty { Finding, Verdict }
import ./tasting { Answer, Aspect, Card, Complaint, Mark, SignedCard }

pub spec fn cards_saying(cards: [Card], aspect: Aspect, answer: Answer) -> [Card] {
  cards.filter(card => card.answer(aspect) == answer)
}

pub spec fn how_many(cards: [Card], aspect: Aspect, answer: Answer) -> Int {
  cards_saying(cards, aspect, answer).size
}

pub spec fn their_marks(cards: [Card], aspect: Aspect, answer: Answer) -> Int {
  cards_saying(cards, aspect, answer).sum(card => card.mark)
}

// Each card's mark, from the lowest.
pub spec fn are_the_marks(cards: [Card], marks: [Mark]) -> Bool {
  is_permutation(marks, cards.map(card => card.mark))
    and every i in 1..marks.size { marks[i - 1] <= marks[i] }
}

pub spec fn written_on(cards: [Card]) -> [Text] {
  cards.map(card => card.comment).filter(text => not text.is_blank())
}

// They're in the order of their text alone. Any other could say who wrote one, or with what mark.
pub spec fn are_the_comments(cards: [Card], comments: [Text]) -> Bool {
  is_permutation(comments, written_on(cards))
    and every i in 1..comments.size { comments[i - 1] <= comments[i] }
}

pub spec fn complainers(cards: [Card], complaint: Complaint) -> Int {
  how_many(cards, complaint.aspect, complaint.answer)
}

pub spec fn satisfied(cards: [Card], complaint: Complaint) -> Int {
  how_many(cards, complaint.aspect, :just_right)
}

// The satisfied tasters' average less the complainers', times the sizes of both groups. So a
// complaint costs `gap / (satisfied * cards.size)`.
pub spec fn gap(cards: [Card], complaint: Complaint) -> Int {
  their_marks(cards, complaint.aspect, :just_right) * complainers(cards, complaint)
    - their_marks(cards, complaint.aspect, complaint.answer) * satisfied(cards, complaint)
}

pub spec fn deserves_adjustment(cards: [Card], complaint: Complaint) -> Bool {
  complainers(cards, complaint) >= 3
    and satisfied(cards, complaint) > 0
    and gap(cards, complaint) > 0
}

// Enough people made it, but there's nobody to compare them with.
pub spec fn has_unknown_cost(cards: [Card], complaint: Complaint) -> Bool {
  complainers(cards, complaint) >= 3 and satisfied(cards, complaint) == 0
}

// What the lists name if there's no suggestion: of the complaints whose cost is unknown, the one
// that most people made, and then the earliest on the card.
pub spec fn is_the_one_to_name(cards: [Card], named: Complaint?) -> Bool {
  has_suggestion = any complaint: Complaint { deserves_adjustment(cards, complaint) }
  match named {
    none => has_suggestion or every complaint: Complaint { not has_unknown_cost(cards, complaint) }
    some(it) => not has_suggestion and has_unknown_cost(cards, it) and every other: Complaint {
      (made, others_made) = (complainers(cards, it), complainers(cards, other))
      not has_unknown_cost(cards, other)
        or made > others_made
        or (made == others_made and Int(it) <= Int(other))
    }
  }
}

pub spec fn is_the_drop(cards: [Card], complaint: Complaint, drop: Fraction?) -> Bool {
  can_compare = complainers(cards, complaint) > 0 and satisfied(cards, complaint) > 0
  match drop {
    none => not can_compare
    some(it) => can_compare
      and it.top * (satisfied(cards, complaint) * complainers(cards, complaint))
        == gap(cards, complaint) * it.bottom
  }
}

pub spec fn is_the_cost(cards: [Card], complaint: Complaint, cost: Fraction?) -> Bool {
  can_compare = complainers(cards, complaint) > 0 and satisfied(cards, complaint) > 0
  match cost {
    none => not can_compare
    some(it) => can_compare
      and it.top * (satisfied(cards, complaint) * cards.size) == gap(cards, complaint) * it.bottom
  }
}

// The page gives the verdict as its reason for suggesting an adjustment, or for not doing so.
pub spec fn is_the_verdict(cards: [Card], complaint: Complaint, verdict: Verdict) -> Bool {
  (made_by, content) = (complainers(cards, complaint), satisfied(cards, complaint))
  match verdict {
    :not_made => made_by == 0
    :too_few => 0 < made_by < 3
    :nobody_satisfied => made_by >= 3 and content == 0
    :harmless => made_by >= 3 and content > 0 and gap(cards, complaint) <= 0
    :suggested => deserves_adjustment(cards, complaint)
  }
}

pub spec fn is_the_finding(cards: [Card], finding: Finding) -> Bool {
  has_the_figures(cards, finding) and is_the_verdict(cards, finding.complaint, finding.verdict)
}

// This names every field, so one that's added to Finding won't compile until it's described here.
pub spec fn has_the_figures(cards: [Card], finding: Finding) -> Bool {
  Finding { complaint, complainers: unhappy, satisfied: content, drop, cost, verdict: _ } = finding
  are_the_marks(cards_saying(cards, complaint.aspect, complaint.answer), unhappy.marks)
    and are_the_marks(cards_saying(cards, complaint.aspect, :just_right), content.marks)
    and is_the_drop(cards, complaint, drop)
    and is_the_cost(cards, complaint, cost)
}

pub spec fn is_at_most(cost: Fraction?, other: Fraction?) -> Bool {
  (a, b) = (cost else fraction.zero, other else fraction.zero)
  a.top * b.bottom <= b.top * a.bottom
}

// The costlier goes first, then the one that more people made, then the one that's earlier on the
// card.
pub spec fn goes_before(a: Finding, b: Finding) -> Bool {
  (made_a, made_b) = (a.complainers.marks.size, b.complainers.marks.size)
  wins_a_tie = made_a > made_b or (made_a == made_b and Int(a.complaint) < Int(b.complaint))
  not is_at_most(a.cost, b.cost) or (is_at_most(b.cost, a.cost) and wins_a_tie)
}

// ## Luck

// The total of each way to pick `count` of the marks. A way either leaves the last one, or takes
// it.
pub spec fn totals(marks: [Mark], count: Int) -> [Int] {
  claim every total in result { total >= 0 }
  claim if count > marks.size { result.is_empty() }

  if count <= 0 { return [0] }
  last = marks.last() else return []
  others = marks[..marks.size - 1]
  totals(others, count) + totals(others, count - 1).map(total => total + last)
}

pub spec fn picks_within(marks: [Mark], count: Int, most: Int) -> Int {
  totals(marks, count).count(total => total <= most)
}

// ## Several batches together

pub spec fn unsigned(signed: [SignedCard]) -> [Card] { signed.map(it => it.card) }

pub spec fn makes(it: SignedCard, complaint: Complaint) -> Bool {
  it.card.answer(complaint.aspect) == complaint.answer
}

pub spec fn three_people_made(signed: [SignedCard], complaint: Complaint) -> Bool {
  any a in signed {
    any b in signed {
      any c in signed {
        makes(a, complaint)
          and makes(b, complaint)
          and makes(c, complaint)
          and a.taster_id != b.taster_id
          and a.taster_id != c.taster_id
          and b.taster_id != c.taster_id
      }
    }
  }
}

pub spec fn deserves_adjustment_together(signed: [SignedCard], complaint: Complaint) -> Bool {
  deserves_adjustment(unsigned(signed), complaint) and three_people_made(signed, complaint)
}

// It's what one batch with all the cards would have, unless under three people made the complaint.
pub spec fn is_the_finding_together(signed: [SignedCard], finding: Finding) -> Bool {
  (cards, complaint) = (unsigned(signed), finding.complaint)
  has_the_figures(cards, finding)
    and if complainers(cards, complaint) == 0 or three_people_made(signed, complaint) {
      is_the_verdict(cards, complaint, finding.verdict)
    } else {
      finding.verdict is :too_few
    }
}

// ## What the rule mustn't do
// `Results.of` suggests just what `deserves_adjustment`, so these hold of it too.

// A cook is never sent to change a recipe that only three people have tasted.
pub proof fn three_cards_change_nothing(cards: [Card], complaint: Complaint) {
  require cards.size <= 3
  claim not deserves_adjustment(cards, complaint)
}

// Nor if everyone liked it equally, however much they grumbled.
pub proof fn equal_marks_change_nothing(cards: [Card], complaint: Complaint, mark: Int) {
  require every card in cards { card.mark == mark }
  claim not deserves_adjustment(cards, complaint)

  total_of_equal_marks(cards, complaint.aspect, complaint.answer, mark)
  total_of_equal_marks(cards, complaint.aspect, :just_right, mark)
}

// Nor can two people get a recipe changed, however often they taste it and complain.
pub proof fn two_people_change_nothing(
  signed: [SignedCard],
  complaint: Complaint,
  one: Text,
  other: Text,
) {
  require every it in signed {
    not makes(it, complaint) or it.taster_id == one or it.taster_id == other
  }

  claim not deserves_adjustment_together(signed, complaint)
}

proof fn total_of_equal_marks(cards: [Card], aspect: Aspect, answer: Answer, mark: Int) {
  require every card in cards { card.mark == mark }
  claim their_marks(cards, aspect, answer) == mark * how_many(cards, aspect, answer)
}
