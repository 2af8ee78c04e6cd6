// The kinds of dish that the kitchen makes.
pub table Dish | label: Str {
  soup         | "Soup"
  pickles      | "Pickles"
}
