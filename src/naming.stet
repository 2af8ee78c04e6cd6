// What a recipe or a person may be called, and how that name reads on a page.
import calls
import unicode

// A form shows the message that follows each `where`.
pub type UserName = Text
  where not it.is_blank() and it.char_count() <= 100, "Enter a name of up to 100 characters."

pub type RecipeName = Text
  where not it.is_blank() and it.char_count() <= 80, "Enter a name of up to 80 characters."

// A name with nothing visible gets the same message as a blank one. A `where` can't share its text
// with other code, so a test in naming.tests checks that these agree.
pub table NameOf | message_if_blank: Str {
  user           | "Enter a name of up to 100 characters."
  recipe         | "Enter a name of up to 80 characters."
}

// Two names are the same if they read alike. A page runs spaces together, and some characters don't
// show at all.
pub fn name_as_read(name: Str) -> Text {
  var visible = ""
  for char in name.chars {
    match char {
      '\u{2800}' => visible.push(' ')  // a Braille cell with no dots
      '‘' | '’' => visible.push('\'')
      else => if not is_invisible(char) { visible.push_char(char) }
    }
  }

  unicode.name_key(unicode.words(visible).join(" "))
}

fn is_invisible(char: Char) -> Bool {
  unicode.is_default_ignorable(char)
    or char is '\u{fff9}'..='\u{fffc}'
    or (unicode.category(char) is :control and not char.is_space())
}

// A name's type can't ask for this, since an earlier release may have saved one that isn't.
pub fn is_legible(name: Str) -> Bool {
  not name_as_read(name).is_empty() and not name.chars.any(sets_direction)
}

// These can have a name drawn backwards, so that it looks like any other.
fn sets_direction(char: Char) -> Bool { char is '\u{202a}'..='\u{202e}' | '\u{2066}'..='\u{2069}' }

// `saved` is the name that this one replaces, which may be kept whatever it is.
pub fn check_legible(kind: NameOf, name: Str, saved: Text?) {
  claim succeeds == (saved == name or is_legible(name))

  if saved == name or is_legible(name) { return }
  if name_as_read(name).is_empty() { fail calls.invalid(kind.message_if_blank, field: "name") }
  fail calls.invalid("That name has hidden characters. Type it again.", field: "name")
}
