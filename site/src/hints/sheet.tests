import json

test "the starter has a hint for every word, in six languages" {
  book = starter()
  expect book.languages() == ["Arabic", "Bengali", "Hindi", "Nepali", "Tagalog", "Urdu"]
  expect book.languages().all(language => book.hint_count(language) == 29)
  expect book.hint("Tagalog", :relation(:behind)) == "sa likod ng"
}

test "a hint reads back as it was written" (hint: Text) {
  var book = starter(), copied = Phrasebook()
  book.set_hint("Hindi", :put, hint)
  _ = merge(edit copied, write(book))
  expect copied.hint("Hindi", :put) == book.hint("Hindi", :put)
  expect copied.hint("Urdu", :the) == book.hint("Urdu", :the)
}

test "a sheet adds to the hints, and erases none" {
  var book = starter()
  merged =
    merge(edit book, "Word;tagalog;Swahili\nPipe;;bomba\nbag;supot;\nhammer;martilyo;nyundo\n")
  expect merged == Merged { hint_count: 2, unknown_words: ["hammer"] }
  expect book.hint("Tagalog", :thing(:pipe)) == "tubo"
    and book.hint("Tagalog", :thing(:bag)) == "supot"
  expect book.hint("Swahili", :thing(:pipe)) == "bomba" and book.languages().size == 7
}

test "a sheet as Excel saves it says which hints it would replace" {
  text = "\u{feff}word;Urdu;Tagalog\r\npipe;پائپ;\"tubo; bakal\"\r\nthe;;'-ng\r\nbag;????\r\n;;\r\n"
  expect replacements(starter(), text) == [
    Replacement { language: "Tagalog", word: :thing(:pipe), before: "tubo", after: "tubo; bakal" },
    Replacement { language: "Tagalog", word: :the, before: "ang", after: "-ng" },
    Replacement { language: "Urdu", word: :thing(:bag), before: "بوری", after: "????" },
  ]
}

test "some other file is refused, and changes nothing" {
  var book = starter()
  text = each("", "name,wage\npipe,9\n", "word\npipe\n", "word,Urdu\npipe,\"x")
  expect merge(edit book, text) fails NotAHintSheet {}
  expect book == starter()
}

test "a last heading that doesn't show is no language, and so doesn't hide a shifted row" {
  text = "word,French,Tagalog,\u{200b}\npipe,tuyau\nladder,échelle, escabeau,hagdan\n"
  expect replacements(starter(), text) fails ShiftedRow { word: :thing(:ladder) }
}

test "a saved sheet that's been edited by hand is refused for a shifted row too" {
  text = write(starter()).replace("hagdan", "hagdan, akyatan")
  expect replacements(starter(), text) fails ShiftedRow { word: :thing(:ladder) }
}

test "a cell that doesn't show is a hint under a language, and refuses no sheet past the last" {
  var book = Phrasebook()
  expect merge(edit book, "word,French\npipe,\u{200f},\u{200f}\n").hint_count == 1
  expect book.hint("French", :thing(:pipe)) == "\u{200f}"
}

// A cell as it's typed in a comma-separated file, and the hints that it makes.
table Cell | typed: Str | hints: List<Text> {
  empty    | ""         | [""]
  blank    | " "        | [""]
  plain    | "a"        | ["a"]
  quoted   | `"b,c"`    | ["b,c"]
  unquoted | "d,e"      | ["d", "e"]
}

table Subject | text: Str | word: Word? {
  pipe        | "Pipe"    | some(Word.thing(:pipe))
  ladder      | "ladder"  | some(Word.thing(:ladder))
  hammer      | "hammer"  | none
}

table Dialect | separator: Str {
  comma       | ","
  semicolon   | ";"
  tab         | "\t"
}

type Cells = List<Cell> where it.size <= 4
type Rows = List<(Subject, Cells)> where it.size <= 4
type BlankHeadings = Int where 0 <= it <= 2

test "a sheet is refused whole if a word has text that no language heads, and otherwise read" (
  rows: Rows,
  blank_headings: BlankHeadings,
  dialect: Dialect,
) {
  var text = "word,French,Tagalog" + ", ".repeat(blank_headings) + "\n"
  var expected = starter(), overlong = List<Word>()
  for (subject, cells) in rows {
    text.add(subject.text + cells.map(cell => ",{cell.typed}").join("") + "\n")
    word = subject.word else continue
    for column, hint in cells.flat_map(cell => cell.hints) {
      if hint.is_empty() { continue }
      if ["French", "Tagalog"].get(column) is some(language) {
        _ = expected.add_language(language)
        expected.set_hint(language, word, hint.replace(",", dialect.separator))
      } else {
        overlong.push(word)
      }
    }
  }

  var book = starter()
  _ = merge(edit book, text.replace(",", dialect.separator)) catch ShiftedRow(refused) {
    expect refused.word == overlong.first() and book == starter()
    return
  }

  expect overlong.is_empty() and book == expected
}

test "a sheet that the page saved is read, here or on a new device, whatever its languages' names" (
  name: Text,
) {
  // The page once let a language have a name that doesn't show, which then heads the last column.
  language = each("Z{name}", "\u{200f}")
  saved = `{"hints":{"Urdu":{"bag":"x"},` + json.encode(language) + `:{"bag":"y"}}}`
  book = json.decode<Phrasebook>(saved)
  var other = Phrasebook()
  _ = merge(edit other, write(book))
  expect other.hint("Urdu", :thing(:bag)) == "x" and replacements(book, write(book)).is_empty()
}
