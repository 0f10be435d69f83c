// The hints as a spreadsheet, with a row for each word and a column for each language. That's how
// they reach a translator, or another device.
import csv
import unicode
import ../names
import ../rules/words { Word, course }
import ./phrasebook { Phrasebook }

// Without this mark at its start, Excel garbles every script but Latin.
const byte_order_mark = "\u{feff}"

pub fn write(book: Phrasebook) -> Text {
  var out = csv.Writer.for_people(',')
  languages = book.languages()
  out.write_row(["word"] + languages)
  for word in course {
    out.write_row([word.text()] + languages.map(language => book.entry(language, word)))
  }

  byte_order_mark + out.take_text()
}

pub data NotAHintSheet {}

// This word's row has text past the last language, so its hints may be under the wrong ones.
pub data ShiftedRow { word: Word }

// `unknown_words` are those in the sheet that the drill doesn't teach.
pub data Merged { hint_count: Int = 0, unknown_words: List<Text> = [] }

// Copies the sheet's hints into the book. An empty cell leaves the book's own hint as it is.
pub fn merge(edit book: Phrasebook, text: Str) -> Merged {
  // A refused sheet changes no hint or language.
  claim if fails { identical(book, old book) }

  rows = csv.rows(text, csv.guess_separator(text)) catch _ { fail NotAHintSheet {} }
  header = rows.first() else fail NotAHintSheet {}
  if header.size < 2 or unicode.name_key(header[0]) != "word" { fail NotAHintSheet {} }
  if first_shifted_word(header, rows[1..]) is some(word) { fail ShiftedRow { word } }

  var merged = Merged {}
  for row in rows[1..] {
    english = english_of(row)
    word = find_word(english) else {
      if not english.is_empty() { merged.unknown_words.push(english) }
      continue
    }

    for column in 1..min(header.size, row.size) {
      (name, hint) = (csv.unescape_formula(header[column]), csv.unescape_formula(row[column]))
      if names.is_blank(name) or unicode.trim(hint).is_empty() { continue }
      language = book.add_language(name)
      book.set_hint(language, word, hint)
      merged.hint_count += 1
    }
  }

  merged
}

fn english_of(row: [Text]) -> Text { unicode.name_key(row.first() else "") }

fn find_word(english: Str) -> Word? { course.first_where(word => word.text() == english) }

fn first_shifted_word(header: [Text], rows: [List<Text>]) -> Word? {
  // The page's own sheets have every word, and may have a saved language whose name doesn't show.
  has_every_word = rows.size == course.size
  last = try header.find_last_where(name => {
    not names.is_blank(name) or (has_every_word and not unicode.trim(name).is_empty())
  })

  // With no language at all, no hint can go to the wrong one.
  if last == 0 { return none }
  rows
    .filter(row => row.size > last and row[last + 1..].any(cell => not names.is_blank(cell)))
    .filter_map(row => find_word(english_of(row)))
    .first()
}

pub data Replacement { language: Text, word: Word, before: Text, after: Text }

// The book's hints that would be lost if the sheet were merged into it.
pub fn replacements(book: Phrasebook, text: Str) -> List<Replacement> {
  var merged = copy book
  _ = merge(edit merged, text)

  var found = List<Replacement>()
  for language in book.languages() {
    for word in course {
      before = book.hint(language, word) else continue
      after = merged.hint(language, word) else panic("a sheet erases no hint")
      if after != before { found.push(Replacement { language, word, before, after }) }
    }
  }

  found
}

const starter_sheet: Str = embed "starter.csv"

// The hints that the page comes with, for the office to correct.
pub fn starter() -> Phrasebook {
  var book = Phrasebook()
  _ = merge(edit book, starter_sheet) catch _ { panic("starter.csv is a sheet of hints") }
  book
}
