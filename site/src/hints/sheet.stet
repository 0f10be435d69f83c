// The hints as a spreadsheet, with a row for each word and a column for each language. That's how
// they reach a translator, or another device.
import csv
import unicode
import ../names
import ../rules/words { Word, course }
import ./phrasebook { Phrasebook }

// Without this mark at its start, Excel garbles every script but Latin.
const byte_order_mark = "\u{feff}"

pub fn write(book: Phrasebook) -> Text {
  var out = csv.Writer.for_people(',')
  languages = book.languages()
  out.write_row(["word"] + languages)
  for word in course {
    out.write_row([word.text()] + languages.map(language => book.entry(language, word)))
  }

  byte_order_mark + out.take_text()
}

pub data NotAHintSheet {}

// This word's row has text past the last language, so its hints may be under the wrong ones.
pub data ShiftedRow { word: Word }

// `unknown_words` are those in the sheet that the drill doesn't teach.
pub data Merged { hint_count: Int = 0, unknown_words: List<Text> = [] }

// Copies the sheet's hints into the book. An empty cell leaves the book's own hint as it is.
pub fn merge(edit book: Phrasebook, text: Str) -> Merged {
  // A refused sheet changes no hint or language.
  claim if fails { identical(book, old book) }

  rows = csv.rows(text, csv.guess_separator(text)) catch _ { fail NotAHintSheet {} }
  header = rows.first() else fail NotAHintSheet {}
  if header.size < 2 or unicode.name_key(header[0]) != "word" { fail NotAHintSheet {} }
  columns = columns_of(header, rows.size - 1)
  if first_shifted_word(rows[1..], columns.size) is some(word) { fail ShiftedRow { word } }

  var merged = Merged {}
  for row in rows[1..] {
    english = english_of(row)
    word = find_word(english) else {
      if not english.is_empty() { merged.unknown_words.push(english) }
      continue
    }

    for at in 0..min(columns.size, row.size - 1) {
      name = columns[at] else continue
      hint = csv.unescape_formula(row[at + 1])
      if not is_filled(hint) { continue }
      language = book.add_language(name)
      book.set_hint(language, word, hint)
      merged.hint_count += 1
    }
  }

  merged
}

fn english_of(row: [Text]) -> Text { unicode.name_key(row.first() else "") }

fn find_word(english: Str) -> Word? { course.first_where(word => word.text() == english) }

// A cell that has just a direction mark, say, is filled but doesn't show. Any filled cell can be a
// hint, as it can in the hint editor. It takes one that shows to name a language or refuse a sheet.
fn is_filled(cell: Str) -> Bool { not unicode.trim(cell).is_empty() }

fn shows(cell: Str) -> Bool { not names.is_blank(cell) }

// The columns that follow the words, up to the last that's headed, and each one's language. A
// column with none is passed over, and whatever is under it does no harm.
fn columns_of(header: [Text], row_count: Int) -> List<Text?> {
  // The page once let a language have a name that doesn't show, and its sheets still have to open.
  // They have a row for each word, so any sheet of that length is given the benefit of the doubt.
  may_be_saved_here = row_count == course.size
  headings = header[1..]
  last = headings.find_last_where(it => shows(it) or (may_be_saved_here and is_filled(it)))
    else return []
  headings[..=last].map(heading => language_of(heading))
}

fn language_of(heading: Str) -> Text? {
  name = csv.unescape_formula(heading)
  if shows(name) { name } else { none }
}

// The first of the drill's words whose row has text to the right of the columns.
fn first_shifted_word(rows: [List<Text>], column_count: Size) -> Word? {
  // With no columns, no hint can go to the wrong language.
  if column_count == 0 { return none }
  width = 1 + column_count
  rows
    .filter(row => row.size > width and row[width..].any(cell => shows(cell)))
    .filter_map(row => find_word(english_of(row)))
    .first()
}

pub data Replacement { language: Text, word: Word, before: Text, after: Text }

// The book's hints that would be lost if the sheet were merged into it.
pub fn replacements(book: Phrasebook, text: Str) -> List<Replacement> {
  var merged = copy book
  _ = merge(edit merged, text)

  var found = List<Replacement>()
  for language in book.languages() {
    for word in course {
      before = book.hint(language, word) else continue
      after = merged.hint(language, word) else panic("a sheet erases no hint")
      if after != before { found.push(Replacement { language, word, before, after }) }
    }
  }

  found
}

const starter_sheet: Str = embed "starter.csv"

// The hints that the page comes with, for the office to correct.
pub fn starter() -> Phrasebook {
  var book = Phrasebook()
  _ = merge(edit book, starter_sheet) catch _ { panic("starter.csv is a sheet of hints") }
  book
}
