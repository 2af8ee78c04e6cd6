// The kitchen's words for each question, complaint and remedy. Texture is thickness in a soup, and
// crunch in pickles.
import ../../share/dishes { Dish }
import ../../share/tasting { Complaint }

pub table complaint(made: Complaint, dish: Dish) -> Str {
  :too_little_salt     | _        => "Not salty enough"
  :too_much_salt       | _        => "Too salty"
  :too_little_sourness | _        => "Not sour enough"
  :too_much_sourness   | _        => "Too sour"
  :too_little_dill     | _        => "Not enough dill"
  :too_much_dill       | _        => "Too much dill"
  :too_little_texture  | :soup    => "Too thin"
  :too_much_texture    | :soup    => "Too thick"
  :too_little_texture  | :pickles => "Too soft"
  :too_much_texture    | :pickles => "Too hard"
}

pub table adjustment(answered: Complaint, dish: Dish) -> Str {
  :too_little_salt     | _        => "Use more salt"
  :too_much_salt       | _        => "Use less salt"
  :too_little_sourness | _        => "Make it more sour"
  :too_much_sourness   | _        => "Make it less sour"
  :too_little_dill     | _        => "Use more dill"
  :too_much_dill       | _        => "Use less dill"
  :too_little_texture  | :soup    => "Make it thicker"
  :too_much_texture    | :soup    => "Make it thinner"
  :too_little_texture  | :pickles => "Make it crunchier"
  :too_much_texture    | :pickles => "Make it more tender"
}
