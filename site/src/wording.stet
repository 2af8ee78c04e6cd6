// The kitchen's words for each question, complaint and remedy. Texture is thickness in a soup, and
// crunch in pickles.
import ../../share/dishes { Dish }
import ../../share/penalty { fewest_complainers }
import ../../share/tasting { Answer, Aspect, Complaint, Mark }

// What a page's figures count. Over several batches that's cards, since a taster may have several.
pub table Unit | one: Str | many: Str | who: Str | batch: Str {
  tasters      | "taster" | "tasters" | "who"    | "batch"
  cards        | "card"   | "cards"   | "that"   | "batches"
}

pub fn Unit.count(self, count: Int) -> Text { count.with_noun(@one, @many) }

pub table Unit.too_few(self) -> Text {
  :tasters => "Fewer than {fewest_complainers} said so"
  :cards   => "Fewer than {fewest_complainers} people said so"
}

pub table Unit.needed_for_suggestion(self) -> Text {
  :tasters => "{fewest_complainers} or more tasters with the same complaint, whose average mark is below that of the people who said “just right”"
  :cards   => "{fewest_complainers} or more different people with the same complaint, on cards whose average mark is below that of the cards that said “just right”"
}

pub table mark(given: Mark) -> Str {
  1    => "Can't stand it"
  2    => "Dislike it a lot"
  3    => "Dislike it"
  4    => "Dislike it a little"
  5    => "Can take it or leave it"
  6    => "Like it a little"
  7    => "Like it"
  8    => "Like it a lot"
  else => "Love it"
}

pub table aspect(asked: Aspect, dish: Dish) -> Str {
  :salt     | _        => "Salt"
  :sourness | _        => "Sourness"
  :dill     | _        => "Dill"
  :texture  | :soup    => "Texture (thickness)"
  :texture  | :pickles => "Texture (crunch)"
}

pub table answer(given: Answer) -> Str {
  :too_little => "Too little"
  :just_right => "Just right"
  :too_much   => "Too much"
}

pub table complaint(made: Complaint, dish: Dish) -> Str {
  :too_little_salt     | _        => "Not salty enough"
  :too_much_salt       | _        => "Too salty"
  :too_little_sourness | _        => "Not sour enough"
  :too_much_sourness   | _        => "Too sour"
  :too_little_dill     | _        => "Not enough dill"
  :too_much_dill       | _        => "Too much dill"
  :too_little_texture  | :soup    => "Too thin"
  :too_much_texture    | :soup    => "Too thick"
  :too_little_texture  | :pickles => "Too soft"
  :too_much_texture    | :pickles => "Too hard"
}

pub fn cost_unknown(made: Complaint, dish: Dish) -> Text { "{complaint(made, dish)}: cost unknown" }

pub fn repeat_of(number: Int) -> Text { "Repeat of batch {number}" }

// What comes before the item at that position, in a list such as "2, 4 and 5".
pub fn separator(position: Int, count: Int) -> Str {
  if position == 0 { "" } else if position == count - 1 { " and " } else { ", " }
}

// A Together has two or more numbers.
pub fn together(numbers: [Int]) -> Text { "Batches {listed(numbers)} together" }

pub fn newer_advice(numbers: [Int]) -> Text { "Newer advice: batches {listed(numbers)} together" }

fn listed(numbers: [Int]) -> Text {
  List.filled_by(numbers.size, i => "{separator(i, numbers.size)}{numbers[i]}").join("")
}

pub fn counting(batch_count: Int) -> Text { "From {batch_count} batches together" }

pub table adjustment(answered: Complaint, dish: Dish) -> Str {
  :too_little_salt     | _        => "Use more salt"
  :too_much_salt       | _        => "Use less salt"
  :too_little_sourness | _        => "Make it more sour"
  :too_much_sourness   | _        => "Make it less sour"
  :too_little_dill     | _        => "Use more dill"
  :too_much_dill       | _        => "Use less dill"
  :too_little_texture  | :soup    => "Make it thicker"
  :too_much_texture    | :soup    => "Make it thinner"
  :too_little_texture  | :pickles => "Make it crunchier"
  :too_much_texture    | :pickles => "Make it more tender"
}

// Salt and acid are what keep a pickle safe, so those tips never say simply to leave some out.
pub table tip(answered: Complaint, dish: Dish) -> Str {
  :too_little_salt     | :soup    => "Add it at the end, a little at a time, once the soup has cooked down."
  :too_much_salt       | :soup    => "Check the stock first, which may be bringing most of it."
  :too_little_sourness | :soup    => "A splash of sauerkraut juice or a little more śmietana will lift it."
  :too_much_sourness   | :soup    => "Hold back some of the souring, or round it off with sweet cream."
  :too_little_dill     | :soup    => "Stir in fresh dill off the heat, where it keeps its scent."
  :too_much_dill       | :soup    => "Use less in the pot, and put a bowl of it on the table."
  :too_little_texture  | :soup    => "Cook it down for longer, or add a little zasmażka."
  :too_much_texture    | :soup    => "Let it down with the water that the mushrooms soaked in."
  :too_little_salt     | :pickles => "Weigh the salt, since a spoonful varies with the grain."
  :too_much_salt       | :pickles => "Salt keeps a pickle safe, so stay within a tested recipe, or rinse them before serving."
  :too_little_sourness | :pickles => "Give the jars a few more days before they go into the cold."
  :too_much_sourness   | :pickles => "Acid keeps a pickle safe, so stay within a tested recipe. Try serving them younger, or with a little sugar."
  :too_little_dill     | :pickles => "Flowering heads give more than the fronds do."
  :too_much_dill       | :pickles => "Leave out a head or two from each jar."
  :too_little_texture  | :pickles => "Use them freshly picked, trim the blossom ends, and add an oak or horseradish leaf."
  :too_much_texture    | :pickles => "Choose smaller ones, or leave them longer in the brine."
}
