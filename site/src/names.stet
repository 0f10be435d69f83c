// Names of workers and languages are compared by what shows of them.
import unicode

// Any run of spaces counts as one. Zero-width characters and direction marks go first, since they
// may break up a run, or hide spaces from the trim.
fn key_of(name: Str) -> Text {
  var shown = ""
  for character in name.chars {
    if unicode.is_default_ignorable(character) { continue }
    if not character.is_space() {
      shown.push_char(character)
    } else if not shown.ends_with(" ") {
      shown.push(' ')
    }
  }

  unicode.name_key(shown)
}

pub fn is_blank(name: Str) -> Bool { key_of(name).is_empty() }

pub fn are_alike(one: Str, other: Str) -> Bool { key_of(one) == key_of(other) }
