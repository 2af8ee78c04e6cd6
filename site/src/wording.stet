// The kitchen's words for each question, complaint and remedy. Texture is thickness in a soup, and
// crunch in pickles.
import ../../share/dishes { Dish }
import ../../share/tasting { Answer, Aspect, Complaint, Mark }

pub table mark(given: Mark) -> Str {
  1    => "Can't stand it"
  2    => "Dislike it a lot"
  3    => "Dislike it"
  4    => "Dislike it a little"
  5    => "Can take it or leave it"
  6    => "Like it a little"
  7    => "Like it"
  8    => "Like it a lot"
  else => "Love it"
}

pub table aspect(asked: Aspect, dish: Dish) -> Str {
  :salt     | _        => "Salt"
  :sourness | _        => "Sourness"
  :dill     | _        => "Dill"
  :texture  | :soup    => "Texture (thickness)"
  :texture  | :pickles => "Texture (crunch)"
}

pub table answer(given: Answer) -> Str {
  :too_little => "Too little"
  :just_right => "Just right"
  :too_much   => "Too much"
}

pub table complaint(made: Complaint, dish: Dish) -> Str {
  :too_little_salt     | _        => "Not salty enough"
  :too_much_salt       | _        => "Too salty"
  :too_little_sourness | _        => "Not sour enough"
  :too_much_sourness   | _        => "Too sour"
  :too_little_dill     | _        => "Not enough dill"
  :too_much_dill       | _        => "Too much dill"
  :too_little_texture  | :soup    => "Too thin"
  :too_much_texture    | :soup    => "Too thick"
  :too_little_texture  | :pickles => "Too soft"
  :too_much_texture    | :pickles => "Too hard"
}

pub table adjustment(answered: Complaint, dish: Dish) -> Str {
  :too_little_salt     | _        => "Use more salt"
  :too_much_salt       | _        => "Use less salt"
  :too_little_sourness | _        => "Make it more sour"
  :too_much_sourness   | _        => "Make it less sour"
  :too_little_dill     | _        => "Use more dill"
  :too_much_dill       | _        => "Use less dill"
  :too_little_texture  | :soup    => "Make it thicker"
  :too_much_texture    | :soup    => "Make it thinner"
  :too_little_texture  | :pickles => "Make it crunchier"
  :too_much_texture    | :pickles => "Make it more tender"
}
