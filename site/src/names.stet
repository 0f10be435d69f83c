// Names of workers and languages are compared by what shows of them.
import unicode

// Any run of spaces counts as one. Zero-width characters and direction marks go first, since they
// may break up a run, or hide spaces from the trim.
fn key_of(name: Str) -> Text {
  var shown = "", follows_space = false
  for character in name.chars {
    if unicode.is_default_ignorable(character) { continue }
    is_space = character.is_space()
    if not (is_space and follows_space) {
      shown.push_char(if is_space { ' ' } else { character })
    }

    follows_space = is_space
  }

  unicode.name_key(shown)
}

pub fn is_blank(name: Str) -> Bool { key_of(name).is_empty() }

pub fn are_alike(one: Str, other: Str) -> Bool { key_of(one) == key_of(other) }
