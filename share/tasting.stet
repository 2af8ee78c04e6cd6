// What tasters are asked, and what they can answer.

pub type Aspect = salt | sourness | dill | texture
pub type Answer = too_little | just_right | too_much

pub const lowest_mark = 1
pub const highest_mark = 9

pub type Mark = Int where lowest_mark <= it <= highest_mark, "Choose a mark from 1 to 9."
pub type Comment = Text where it.char_count() <= 500, "Keep your comment to 500 characters."

// What one taster made of one batch.
pub data Card {
  mark: Mark,
  salt: Answer,
  sourness: Answer,
  dill: Answer,
  texture: Answer,
  comment: Comment = "",
}

// Across several batches, one taster may have several cards. This never leaves the server.
pub data SignedCard { taster_id: Text, card: Card }

pub fn Card.answer(self, aspect: Aspect) -> Answer {
  // The sums and their claims both call this, so only this claim would notice a mistake in it.
  claim if aspect is :salt { result == @salt }
  claim if aspect is :sourness { result == @sourness }
  claim if aspect is :dill { result == @dill }
  claim if aspect is :texture { result == @texture }

  match aspect {
    :salt => @salt
    :sourness => @sourness
    :dill => @dill
    :texture => @texture
  }
}

// Any answer but "just right". These are in the order of the card.
pub table Complaint   | aspect: Aspect | answer: Answer {
  too_little_salt     | :salt          | :too_little
  too_much_salt       | :salt          | :too_much
  too_little_sourness | :sourness      | :too_little
  too_much_sourness   | :sourness      | :too_much
  too_little_dill     | :dill          | :too_little
  too_much_dill       | :dill          | :too_much
  too_little_texture  | :texture       | :too_little
  too_much_texture    | :texture       | :too_much
}

// The sums and their claims both read that table too. It has one row for each way to complain.
claim every aspect: Aspect {
  every answer: Answer {
    Complaint.all.count(it => it.aspect == aspect and it.answer == answer)
      == if answer is :just_right { 0 } else { 1 }
  }
}

claim every aspect: Aspect {
  (less, more) = aspect.complaints()
  less.aspect == aspect
    and less.answer is :too_little
    and more.aspect == aspect
    and more.answer is :too_much
}

test "each complaint reads the answer that it's named after" {
  for it in Complaint.all { expect it.name == "{it.answer.name}_{it.aspect.name}" }
}

// Returns "too little" and "too much".
pub table Aspect.complaints(self) -> (Complaint, Complaint) {
  :salt     => (:too_little_salt, :too_much_salt)
  :sourness => (:too_little_sourness, :too_much_sourness)
  :dill     => (:too_little_dill, :too_much_dill)
  :texture  => (:too_little_texture, :too_much_texture)
}

pub fn Card.complaints(self) -> List<Complaint> {
  Complaint.all.filter(complaint => @answer(complaint.aspect) == complaint.answer)
}
