// What one complaint cost a batch. Sensory scientists call this penalty analysis.
import ./brief
import ./fraction { Fraction }
import ./tasting { Answer, Aspect, Card, Complaint, Mark, SignedCard }

pub const fewest_complainers = 3

// The marks of some tasters. They're sorted, so that their order can't say who gave which.
pub data Group { marks: List<Mark> }

pub fn Group.of(cards: [Card]) -> Group {
  claim brief.are_the_marks(cards, result.marks)
  claim result.count() == cards.size and result.total() == cards.sum(card => card.mark)

  var marks = cards.map(card => card.mark)
  marks.sort()
  Group { marks }
}

pub fn Group.count(self) -> Int { @marks.size }

pub fn Group.total(self) -> Int { @marks.sum(mark => Int(mark)) }

pub fn Group.average(self) -> Fraction? {
  claim match result {
    none => @marks.is_empty()
    some(average) => not @marks.is_empty()
      and average.top * @marks.size == @marks.sum(mark => Int(mark)) * average.bottom
  }

  if @count() == 0 { none } else { Fraction { top: @total(), bottom: @count() } }
}

pub fn who_said(cards: [Card], aspect: Aspect, answer: Answer) -> Group {
  claim brief.are_the_marks(brief.cards_saying(cards, aspect, answer), result.marks)
  claim result.count() == brief.how_many(cards, aspect, answer)
  claim result.total() == brief.their_marks(cards, aspect, answer)

  Group.of(cards.filter(card => card.answer(aspect) == answer))
}

pub type Verdict = not_made | too_few | nobody_satisfied | harmless | suggested

// Those who made a complaint, beside those who found the same thing just right. Anyone who made the
// opposite complaint is in neither group. `drop` and `cost` are none if either group is empty.
pub data Finding {
  key complaint: Complaint,
  complainers: Group,
  satisfied: Group,

  // How much lower the complainers marked the batch, on average.
  drop: Fraction?,

  // The drop times the complainers' share of all the cards. That's how far the batch's average
  // would rise if they marked it as the satisfied did.
  cost: Fraction?,
  verdict: Verdict,
}

pub fn Finding.of(cards: [Card], complaint: Complaint) -> Finding {
  claim result.complaint == complaint
  claim (result.verdict is :suggested) == brief.deserves_adjustment(cards, complaint)
  claim brief.is_the_finding(cards, result)

  complainers = who_said(cards, complaint.aspect, complaint.answer)
  satisfied = who_said(cards, complaint.aspect, :just_right)
  drop = drop_between(satisfied, complainers)
  cost = drop.map(it => it.times(Fraction { top: complainers.count(), bottom: cards.size }))
  Finding {
    complaint,
    drop,
    cost,
    verdict: judge(complainers.count(), drop),
    complainers,
    satisfied,
  }
}

// Someone who complains about several batches has a card in the figures each time, but is still
// just one of the three people that it takes.
pub fn Finding.among(take self, signed: [SignedCard]) -> Finding {
  proved require brief.is_the_finding(brief.unsigned(signed), self)
  claim result.complaint == (old self).complaint and brief.is_the_finding_together(signed, result)
  claim (result.verdict is :suggested)
    == brief.deserves_adjustment_together(signed, result.complaint)

  if @verdict is :not_made or enough_people_made(signed, @complaint) { return self }
  Finding { ..self, verdict: :too_few }
}

fn enough_people_made(signed: [SignedCard], complaint: Complaint) -> Bool {
  claim result == brief.three_people_made(signed, complaint)

  var people = List<Text>()
  for at, it in signed {
    invariant people.size < 3 and (people.size < 2 or people[0] != people[1])
    invariant every earlier in signed[..at] {
      not brief.makes(earlier, complaint) or people.has(earlier.taster_id)
    }

    invariant every person in people {
      any theirs in signed {
        brief.makes(theirs, complaint) and theirs.taster_id == person
      }
    }

    if it.card.answer(complaint.aspect) != complaint.answer or people.has(it.taster_id) { continue }
    people.push(it.taster_id)
    if people.size == fewest_complainers { return true }
  }

  false
}

fn drop_between(satisfied: Group, complainers: Group) -> Fraction? {
  (try satisfied.average()).minus(try complainers.average())
}

fn judge(complainers: Int, drop: Fraction?) -> Verdict {
  if complainers == 0 { return :not_made }
  if complainers < fewest_complainers { return :too_few }
  measured = drop else return :nobody_satisfied
  if measured.top > 0 { :suggested } else { :harmless }
}
