test "the starter has a hint for every word, in six languages" {
  book = starter()
  expect book.languages() == ["Arabic", "Bengali", "Hindi", "Nepali", "Tagalog", "Urdu"]
  expect book.languages().all(language => book.hint_count(language) == 29)
  expect book.hint("Tagalog", :relation(:behind)) == "sa likod ng"
}

test "a hint reads back as it was written" (hint: Text) {
  var book = starter(), copied = Phrasebook()
  book.set_hint("Hindi", :put, hint)
  _ = merge(edit copied, write(book))
  expect copied.hint("Hindi", :put) == book.hint("Hindi", :put)
  expect copied.hint("Urdu", :the) == book.hint("Urdu", :the)
}

test "a sheet adds to the hints, and erases none" {
  var book = starter()
  merged =
    merge(edit book, "Word;tagalog;Swahili\nPipe;;bomba\nbag;supot;\nhammer;martilyo;nyundo\n")
  expect merged == Merged { hint_count: 2, unknown_words: ["hammer"] }
  expect book.hint("Tagalog", :thing(:pipe)) == "tubo"
    and book.hint("Tagalog", :thing(:bag)) == "supot"
  expect book.hint("Swahili", :thing(:pipe)) == "bomba" and book.languages().size == 7
}

test "a sheet as Excel saves it says which hints it would replace" {
  text = "\u{feff}word;Urdu;Tagalog\r\npipe;پائپ;\"tubo; bakal\"\r\nthe;;'-ng\r\nbag;????\r\n;;\r\n"
  expect replacements(starter(), text) == [
    Replacement { language: "Tagalog", word: :thing(:pipe), before: "tubo", after: "tubo; bakal" },
    Replacement { language: "Tagalog", word: :the, before: "ang", after: "-ng" },
    Replacement { language: "Urdu", word: :thing(:bag), before: "بوری", after: "????" },
  ]
}

test "some other file is refused, and changes nothing" {
  var book = starter()
  text = each("", "name,wage\npipe,9\n", "word\npipe\n", "word,Urdu\npipe,\"x")
  expect merge(edit book, text) fails NotAHintSheet {}
  expect book == starter()
}
