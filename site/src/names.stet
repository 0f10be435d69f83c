// Names of workers and languages are compared by what shows of them.
import unicode

// Zero-width characters and direction marks go first, since they may hide spaces from the trim.
fn key_of(name: Str) -> Text {
  var shown = ""
  for character in name.chars {
    if not unicode.is_default_ignorable(character) { shown.push_char(character) }
  }

  unicode.name_key(shown)
}

pub fn is_blank(name: Str) -> Bool { key_of(name).is_empty() }

pub fn are_alike(one: Str, other: Str) -> Bool { key_of(one) == key_of(other) }
