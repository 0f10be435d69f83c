// The hints that the office has entered, for each word in each language.
import json { Json }
import unicode
import ../names
import ../rules/words { Word, course }

// Each language's hints are kept by the English word.
pub type Phrasebook { hints: Map<Text, Map<Text, Text>> = Map() }

pub Phrasebook is Json

pub fn Phrasebook.new() -> Phrasebook { Phrasebook {} }

pub fn Phrasebook.languages(self) -> List<Text> {
  @hints.keys().sorted_by(language => unicode.name_key(language))
}

// The language that has this name, or else one that looks like it. A saved book may have several
// that look alike.
pub fn Phrasebook.find_language(self, name: Str) -> Text? {
  if @hints.has(name) { return name }
  if names.is_blank(name) { return none }
  @hints.keys().first_where(language => names.are_alike(language, name))
}

// Adds a language unless it's already there, and returns the name that it's kept under.
pub fn Phrasebook.add_language(edit self, name: Str) -> Text {
  language = @find_language(name) else unicode.trim(name)
  if not @hints.has(language) { @hints[language] = Map() }
  language
}

pub fn Phrasebook.remove_language(edit self, language: Str) {
  @hints.retain((name, _) => name != language)
}

// The hint just as it was typed, for the field that edits it.
pub fn Phrasebook.entry(self, language: Str, word: Word) -> Text {
  hints = @hints.get(language) else return ""
  hints.get(word.text()) else ""
}

pub fn Phrasebook.hint(self, language: Str, word: Word) -> Text? {
  hint: Text = unicode.trim(@entry(language, word))
  if hint.is_empty() { none } else { hint }
}

pub fn Phrasebook.set_hint(edit self, language: Str, word: Word, hint: Str) {
  if edit @hints.get(language) is some(hints) { hints[word.text()] = hint }
}

pub fn Phrasebook.hint_count(self, language: Str) -> Int {
  course.count(word => @hint(language, word) is not none)
}

test "a hint belongs to one language, and a blank one is no hint" {
  var book = Phrasebook()
  for name in [" Tamil ", "tamil", "Pashto"] { _ = book.add_language(name) }
  book.set_hint("Tamil", :put, " வை ")
  book.set_hint("Tamil", :the, "  ")
  expect book.languages() == ["Pashto", "Tamil"]
  expect book.hint("Tamil", :put) == "வை" and book.hint("Pashto", :put) is none
  expect book.hint_count("Tamil") == 1
}
