// How the name of a recipe or a person reads on a page.
import unicode

// Two names are the same if they read alike. A page runs spaces together, and some characters don't
// show at all.
pub fn name_as_read(name: Str) -> Text {
  var visible = ""
  for char in name.chars {
    if not unicode.is_default_ignorable(char) { visible.push_char(char) }
  }

  unicode.name_key(unicode.words(visible).join(" "))
}

// A name's type can't ask for this, since an earlier release may have saved one that isn't.
pub fn is_legible(name: Str) -> Bool {
  not name_as_read(name).is_empty() and not name.chars.any(sets_direction)
}

// These can have a name drawn backwards, so that it looks like any other.
fn sets_direction(char: Char) -> Bool { char is '\u{202a}'..='\u{202e}' | '\u{2066}'..='\u{2069}' }
