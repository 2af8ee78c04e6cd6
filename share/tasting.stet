// What tasters are asked, and what they can answer.

pub type Aspect = salt | sourness | dill | texture
pub type Answer = too_little | just_right | too_much

// Any answer but "just right". These are in the order of the card.
pub table Complaint   | aspect: Aspect | answer: Answer {
  too_little_salt     | :salt          | :too_little
  too_much_salt       | :salt          | :too_much
  too_little_sourness | :sourness      | :too_little
  too_much_sourness   | :sourness      | :too_much
  too_little_dill     | :dill          | :too_little
  too_much_dill       | :dill          | :too_much
  too_little_texture  | :texture       | :too_little
  too_much_texture    | :texture       | :too_much
}
