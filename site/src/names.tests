// Wherever a name is entered, what can't be seen doesn't decide whether it's blank or taken.
import json
import test_tabs { BrowserTab, css, open_tab, role }
import ./drill/voice { Voice }
import ./hints/sheet
import ./pages { Silence, enroll, open_hints }
import ./rules/learner { Learner }

// The zero-width characters, and then the direction marks.
const invisibles = [
  "\u{200b}", "\u{200c}", "\u{200d}", "\u{2060}", "\u{feff}", "\u{ad}", "\u{34f}", "\u{180e}",
  "\u{200e}", "\u{200f}", "\u{61c}", "\u{202a}", "\u{202b}", "\u{202c}", "\u{202d}", "\u{202e}",
  "\u{2066}", "\u{2067}", "\u{2068}", "\u{2069}",
]

// Ways of writing the name that all look like it.
fn disguises(name: Str, unseen: Str) -> List<Text> {
  [
    "{name}{unseen}",
    "{unseen} {name} {unseen}",
    name.replace("l", "{unseen}l") + " {unseen}{unseen}",
  ]
}

test "a worker's name is judged by what shows, and kept whole" with test_tabs, Voice = Silence {} {
  unseen = invisibles[each(0..invisibles.size)]
  tab = open_tab("/")
  typed = "{unseen}A{unseen}li{unseen}"
  enroll(tab, typed, "")
  tab.click("Change worker")
  for blank in disguises("", unseen) {
    enroll(tab, blank, "")
    expect tab.texts(role(:alert)) == ["Write your name first."]
  }

  for taken in disguises("Ali", unseen) + ["ALI"] {
    enroll(tab, taken, "")
    expect tab.has_text(role(:alert), "That name is here already.")
  }

  expect tab.attribute(css("li a"), "aria-label") == typed
}

test "a new language's name is judged by what shows" with test_tabs, Voice = Silence {} {
  unseen = invisibles[each(0..invisibles.size)]
  tab = open_hints()
  for blank in disguises("", unseen) {
    tab.type("New language", blank)
    expect tab.is_disabled("Add")
  }

  for taken in disguises("Nepali", unseen) {
    tab.type("New language", taken)
    tab.click("Add")
    expect tab.is_visible("Nepali: 29 of 29 hints") and tab.count(css("option")) == 6
  }
}

test "a spreadsheet's heading is judged by what shows" {
  unseen = invisibles[each(0..invisibles.size)]
  (name, hint_count) = each(("", 0), ("Nepali", 1))
  for heading in disguises(name, unseen) {
    var book = sheet.starter()
    expect sheet.merge(edit book, "word,{heading}\nbag,x\n").hint_count == hint_count
    expect book.languages().size == 6
  }
}

test "workers who were saved with names that look alike, or blank, are all kept"
    with test_tabs, Voice = Silence {} {
  tab = open_tab("/")
  saved = ["Ali", "Ali\u{200b}", "\u{200f}"]
  for id, name in saved {
    fields = `"id":"` + "{id}" + `","language":"","name":"` + name + `","learner":`
    tab.store_file("workers/{id}", (`{` + fields + json.encode(Learner(1)) + `}`).bytes)
  }

  tab.reload()
  expect tab.count(css("li a")) == 3
  for id, name in saved {
    link = css("li a[href$='worker={id}']")
    expect tab.attribute(link, "aria-label") == name
    tab.click(link)
    expect tab.is_visible("New word")
    tab.click("Change worker")
  }
}

test "languages that were saved with names that look alike, or blank, each keep their hints"
    with test_tabs, Voice = Silence {} {
  tab = open_hints()
  saved = ["\u{200f}", "Urdu\u{200b}", "Urdu"]
  columns = List.filled_by(3, at => `"` + saved[at] + `":{"bag":"` + "{at}" + `"}`)
  tab.store(:local, "hints", `{"hints":{` + columns.join(",") + `}}`)
  expect tab.value("Language") == "Urdu"
  for at, language in saved {
    tab.type("Language", language)
    expect tab.value("bag") == "{at}"
  }
}
