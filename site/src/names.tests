// Wherever a name is entered, what can't be seen doesn't decide whether it's blank or taken.
import test_tabs { BrowserTab, css, open_tab, role }
import ./drill/voice { Voice }
import ./hints/sheet
import ./pages { Silence, enroll, open_hints, open_sheet, record_of, store_record }
import ./rules/learner { Learner }
import ./rules/workers

// The zero-width characters, and then the direction marks.
const invisibles = [
  "\u{200b}", "\u{200c}", "\u{200d}", "\u{2060}", "\u{feff}", "\u{ad}", "\u{34f}", "\u{180e}",
  "\u{200e}", "\u{200f}", "\u{61c}", "\u{202a}", "\u{202b}", "\u{202c}", "\u{202d}", "\u{202e}",
  "\u{2066}", "\u{2067}", "\u{2068}", "\u{2069}",
]

// Ways of writing the name that all look like it.
fn disguises(name: Str, unseen: Str) -> List<Text> {
  [
    "{name}{unseen}",
    "{unseen} {name} {unseen}",
    name.replace("l", "{unseen}l") + " {unseen}{unseen}",
  ]
}

test "a worker's name is judged by what shows, and kept whole" with test_tabs, Voice = Silence {} {
  unseen = invisibles[each(0..invisibles.size)]
  tab = open_tab("/")
  typed = "{unseen}A{unseen}li{unseen}"
  enroll(tab, typed, "")
  tab.click("Change worker")
  for blank in disguises("", unseen) {
    enroll(tab, blank, "")
    expect tab.texts(role(:alert)) == ["Write your name first."]
  }

  for taken in disguises("Ali", unseen) + ["ALI"] {
    enroll(tab, taken, "")
    expect tab.has_text(role(:alert), "That name is here already.")
  }

  expect tab.attribute(css("li a"), "aria-label") == typed
}

test "a new language's name is judged by what shows" with test_tabs, Voice = Silence {} {
  unseen = invisibles[each(0..invisibles.size)]
  tab = open_hints()
  for blank in disguises("", unseen) {
    tab.type("New language", blank)
    expect tab.is_disabled("Add")
  }

  for taken in disguises("Nepali", unseen) {
    tab.type("New language", taken)
    tab.click("Add")
    expect tab.is_visible("Nepali: 29 of 29 hints") and tab.count(css("option")) == 6
  }
}

test "a spreadsheet's heading is judged by what shows" {
  unseen = invisibles[each(0..invisibles.size)]
  (name, hint_count) = each(("", 0), ("Nepali", 1))
  for heading in disguises(name, unseen) {
    var book = sheet.starter()
    expect sheet.merge(edit book, "word,{heading}\nbag,x\n").hint_count == hint_count
    expect book.languages().size == 6
  }
}

test "workers who were saved with names that look alike, or blank, are all kept"
    with test_tabs, Voice = Silence {} {
  tab = open_tab("/")
  saved = ["Ali", "Ali\u{200b}", "\u{200f}"]
  for id, name in saved {
    store_record(tab, record_of(Learner(1), id: "{id}", name: name, language: ""), id: "{id}")
  }

  tab.reload()
  expect tab.count(css("li a")) == 3
  for id, name in saved {
    link = css("li a[href$='worker={id}']")
    expect tab.attribute(link, "aria-label") == name
    tab.click(link)
    expect tab.is_visible("New word")
    tab.click("Change worker")
  }
}

test "languages that were saved with names that look alike, or blank, each keep their hints"
    with test_tabs, Voice = Silence {} {
  tab = open_hints()
  saved = ["\u{200f}", "Urdu\u{200b}", "Urdu"]
  columns = List.filled_by(3, at => `"` + saved[at] + `":{"bag":"` + "{at}" + `"}`)
  tab.store(:local, "hints", `{"hints":{` + columns.join(",") + `}}`)
  expect tab.value("Language") == "Urdu"
  for at, language in saved {
    tab.type("Language", language)
    expect tab.value("bag") == "{at}"
  }
}

test "a taken name is refused with other spaces inside it, but not with none"
    with test_tabs, Voice = Silence {} {
  tab = open_tab("/")
  enroll(tab, "Ali Khan", "")
  tab.click("Change worker")
  for gap in ["  ", "\u{a0}", "\u{3000}", " \u{200b} "] {
    enroll(tab, "Ali{gap}Khan", "")
    expect tab.is_visible("Start") and tab.has_text(role(:alert), "That name is here already.")
  }

  typed = each("AliKhan", "Ali \u{a0}Raza")
  enroll(tab, typed, "")
  tab.click("Change worker")
  expect tab.count(css("li a")) == 2 and tab.count(css("li a[aria-label='{typed}']")) == 1
}

const tamil = "Sri Lankan Tamil"
const spaced_tamil = "Sri  Lankan Tamil"

test "a language that's typed or heads a column with other spaces is the one that's there"
    with test_tabs, Voice = Silence {} {
  tab = open_hints()
  for name in [tamil, spaced_tamil] {
    tab.type("New language", name)
    tab.click("Add")
    expect tab.count(css("option")) == 7 and tab.value("Language") == tamil
  }

  open_sheet(tab, "word,{spaced_tamil}\npipe,குழாய்\n".bytes)
  expect tab.count(css("option")) == 7 and tab.value("pipe") == "குழாய்"
}

test "workers who were saved with names that differ only in their spaces keep their own stars"
    with test_tabs, Voice = Silence {} {
  tab = open_tab("/")
  saved = [("Ali Khan", workers.listening()), ("Ali  Khan", workers.reader(1))]
  for id, (name, played) in saved {
    store_record(tab, record_of(played, id: "{id}", name: name), id: "{id}")
  }

  tab.reload()
  for id, score in ["★ 6 / 27", "★ 27 / 27"] {
    tab.click(css("li a[href$='worker={id}']"))
    expect tab.texts(css(".score")) == [score]
    tab.click("Change worker")
  }
}

test "such languages keep their own hints, even through a spreadsheet"
    with test_tabs, Voice = Silence {} {
  tab = open_hints()
  columns = [`"` + tamil + `":{"pipe":"0"}`, `"` + spaced_tamil + `":{"pipe":"1"}`]
  tab.store(:local, "hints", `{"hints":{` + columns.join(",") + `}}`)
  tab.click("Save as a spreadsheet")
  open_sheet(tab, tab.downloads()[0].body)
  expect tab.is_visible("Read 2 hints.") and tab.count(css("option")) == 2
  for at, language in [tamil, spaced_tamil] {
    store_record(tab, record_of(Learner(1), language: language))
    tab.visit("/?screen=drill&worker=jomar")
    expect tab.texts(css(".hint")) == ["{at}"]
  }
}

// Every character that Unicode calls white space.
const spaces = [
  "\t", "\n", "\u{b}", "\u{c}", "\r", " ", "\u{85}", "\u{a0}", "\u{1680}", "\u{2000}", "\u{2001}",
  "\u{2002}", "\u{2003}", "\u{2004}", "\u{2005}", "\u{2006}", "\u{2007}", "\u{2008}", "\u{2009}",
  "\u{200a}", "\u{2028}", "\u{2029}", "\u{202f}", "\u{205f}", "\u{3000}",
]

type Mark = space(u8) | unseen(u8)

// What comes before, between and after the three parts of a name.
data Gaps { before: List<Mark>, first: List<Mark>, second: List<Mark>, after: List<Mark> }

fn typed(gap: [Mark]) -> Text {
  gap
    .map(mark => match mark {
      :space(at) => spaces[Int(at) % spaces.size]
      :unseen(at) => invisibles[Int(at) % invisibles.size]
    })
    .join("")
}

fn Gaps.name(self) -> Text {
  "{typed(@before)}Ali{typed(@first)}Raza{typed(@second)}Khan{typed(@after)}"
}

fn Gaps.breaks(self) -> List<Bool> {
  [@first, @second].map(gap => gap.any(mark => mark is :space(_)))
}

test "two names are alike just when they break into the same words, whatever fills the gaps" (
  one: Gaps,
  other: Gaps,
) {
  expect are_alike(one.name(), other.name()) == (one.breaks() == other.breaks())
}
