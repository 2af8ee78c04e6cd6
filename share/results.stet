// All that's shown of a closed batch's cards.
import ./brief { goes_before }
import ./fraction
import ./penalty { Finding, Group }
import ./tasting { Card, Complaint, SignedCard }

// There's a finding for every complaint, in the order of the card. `suggestions` has those that are
// worth acting on, starting with the one to try first.
pub data Results {
  everyone: Group,
  findings: List<Finding>,
  suggestions: List<Finding>,
  comments: List<Text>,
}

pub fn Results.of(cards: [Card]) -> Results {
  // An adjustment is suggested exactly when the brief allows it.
  claim every finding in result.suggestions { brief.deserves_adjustment(cards, finding.complaint) }
  claim every complaint: Complaint {
    if brief.deserves_adjustment(cards, complaint) {
      any finding in result.suggestions { finding.complaint == complaint }
    }
  }

  // Each complaint's finding is at its own position, and all its figures are the brief's.
  claim result.findings.size == 8
  claim every complaint: Complaint { result.findings[Int(complaint)].complaint == complaint }
  claim every finding in result.findings { brief.is_the_finding(cards, finding) }
  claim brief.are_the_marks(cards, result.everyone.marks)

  // So are a suggestion's, and the costliest comes first.
  claim every finding in result.suggestions { brief.is_the_finding(cards, finding) }
  claim every i in 0..result.suggestions.size {
    every j in 0..i { goes_before(result.suggestions[j], result.suggestions[i]) }
  }

  claim brief.are_the_comments(cards, result.comments)

  findings = Complaint.all.map(complaint => Finding.of(cards, complaint))
  Results {
    everyone: Group.of(cards),
    suggestions: ranked(findings.filter(finding => finding.verdict is :suggested)),
    findings,
    comments: comments_on(cards),
  }
}

// The results of several batches' cards as one. They say nothing of who signed which, beyond
// whether a complaint came from three different people.
pub fn Results.together(signed: [SignedCard]) -> Results {
  // These are the claims of `Results.of`, with three different people in place of three cards.
  claim every finding in result.suggestions {
    brief.deserves_adjustment_together(signed, finding.complaint)
  }

  claim every complaint: Complaint {
    if brief.deserves_adjustment_together(signed, complaint) {
      any finding in result.suggestions { finding.complaint == complaint }
    }
  }

  claim result.findings.size == 8
  claim every complaint: Complaint { result.findings[Int(complaint)].complaint == complaint }
  claim every finding in result.findings { brief.is_the_finding_together(signed, finding) }
  claim every finding in result.suggestions { brief.is_the_finding_together(signed, finding) }
  claim every i in 0..result.suggestions.size {
    every j in 0..i { goes_before(result.suggestions[j], result.suggestions[i]) }
  }

  claim brief.are_the_marks(brief.unsigned(signed), result.everyone.marks)
  claim result.comments.is_empty()

  cards = signed.map(it => it.card)
  findings = Complaint.all.map(complaint => Finding.of(cards, complaint).among(signed))
  prove every complaint: Complaint { findings[Int(complaint)].complaint == complaint }
  Results {
    everyone: Group.of(cards),
    suggestions: ranked(findings.filter(finding => finding.verdict is :suggested)),
    findings,
    comments: [],
  }
}

// They're sorted, so that their order can't say who wrote which.
fn comments_on(cards: [Card]) -> List<Text> {
  claim brief.are_the_comments(cards, result)

  var comments = cards.map(card => card.comment).filter(comment => not comment.is_blank())
  prove identical(comments, brief.written_on(cards))
  comments.sort()
  comments
}

pub fn Results.finding(self, complaint: Complaint) -> Finding {
  claim identical(result, @findings[Int(complaint)])

  @findings[Int(complaint)]
}

// If there's no suggestion, this is the complaint that the lists name in its place.
pub fn Results.cost_unknown(self) -> Complaint? {
  if not @suggestions.is_empty() { return none }
  unmeasured = @findings.filter(finding => finding.verdict is :nobody_satisfied)
  unmeasured.max_by(finding => (finding.complainers.count(), -Int(finding.complaint)))?.complaint
}

pub proof fn names_the_right_complaint(cards: [Card], found: Results) {
  require Results.of(cards) returns _ and identical(found, Results.of(cards))
  claim brief.is_the_one_to_name(cards, found.cost_unknown())

  prove every finding in found.findings {
    finding.complainers.count() == brief.complainers(cards, finding.complaint)
      and (finding.verdict is :nobody_satisfied) == brief.has_unknown_cost(cards, finding.complaint)
  }

  prove every complaint: Complaint {
    any finding in found.findings { finding.complaint == complaint }
  }
}

pub proof fn together_names_what_three_people_said(signed: [SignedCard], found: Results) {
  require Results.together(signed) returns _ and identical(found, Results.together(signed))
  claim if found.cost_unknown() is some(named) {
    brief.three_people_made(signed, named) and brief.has_unknown_cost(brief.unsigned(signed), named)
  }
}

// A full tie stays in the order that it came in.
fn ranked(take findings: List<Finding>) -> List<Finding> {
  proved require are_in_card_order(findings)
  claim is_permutation(result, old findings)
  claim every i in 0..result.size {
    every j in 0..i { goes_before(result[j], result[i]) }
  }

  var in_order = List<Finding>()
  while not findings.is_empty() {
    invariant is_permutation(in_order + findings, old findings) and are_in_card_order(findings)

    // What's been picked goes before all that's left.
    invariant every done in in_order {
      every finding in findings { goes_before(done, finding) }
    }

    in_order.push(findings.remove(costliest(findings)))
  }

  in_order
}

spec fn are_in_card_order(findings: [Finding]) -> Bool {
  every i in 0..findings.size {
    every j in 0..i { Int(findings[j].complaint) < Int(findings[i].complaint) }
  }
}

// Returns its position. Of those that cost the same, it's the one that most people made.
fn costliest(findings: [Finding]) -> Int {
  require not findings.is_empty()
  proved require are_in_card_order(findings)
  claim 0 <= result < findings.size
  claim every i in 0..findings.size { i == result or goes_before(findings[result], findings[i]) }

  var best = 0
  for at, finding in findings {
    invariant 0 <= best < findings.size and best <= at

    // `best` goes before every other that's been seen.
    invariant every i in 0..at { i == best or goes_before(findings[best], findings[i]) }

    is_commoner = finding.complainers.count() > findings[best].complainers.count()
    if costs_less(findings[best], finding) or (is_commoner and is_tie(finding, findings[best])) {
      best = at
    }
  }

  best
}

pub fn is_tie(a: Finding, b: Finding) -> Bool { not costs_less(a, b) and not costs_less(b, a) }

fn costs_less(a: Finding, b: Finding) -> Bool {
  (a.cost else fraction.zero).is_below(b.cost else fraction.zero)
}
