// Helpers that fill in a screen, or read it back.
import test_tabs { BrowserTab, css }
import server/scenarios { TestClient }

// Answers every question on a soup's card, and leaves the comment blank.
pub fn fill_in(tab: BrowserTab) {
  tab.click("Mark 4")
  tab.click("Salt: Too little")
  tab.click("Sourness: Too much")
  tab.click("Dill: Just right")
  tab.click("Texture (thickness): Too much")
}

// Each row of the screen's tables, with a bar between its cells.
pub fn rows(tab: BrowserTab, columns: Int) -> List<Text> {
  tab.texts(css("tbody td")).chunks(columns).map(cells => cells.join(" | "))
}

// Returns the advice on the first screen, in the list of recipes, in this recipe's table of batches
// and in its "After batch N" box. `part` selects what to read of it, which by default is all.
pub fn said_in_lists(
  reader: TestClient,
  recipe_id: Str,
  part: Str = ":is(.labeled, .next-step > *)",
) -> List<List<Text>> {
  [
    ("/", "section"),
    ("/recipes", ".tile"),
    ("/recipes/{recipe_id}", "tbody"),
    ("/recipes/{recipe_id}", ".standing"),
  ].map(((address, area)) => reader.open_tab(address).texts(css("{area} {part}")))
}

// What the page says of a suggestion's luck.
pub fn luck_said(label: Str, share: Str) -> Text {
  "{label} By luck alone, the chance of a drop at least this large is {share}."
}

pub const taste_again = "Taste it again before you change the recipe."
