import test_tabs { BrowserTab, css, open_tab, role }
import ../pages { enroll, go_to_office, open_hints, open_sheet, start }
import ../rules/words { course }

with test_tabs

const starter_languages = ["Arabic", "Bengali", "Hindi", "Nepali", "Tagalog", "Urdu"]

fn open_editor(tab: BrowserTab) {
  go_to_office(tab)
  tab.click(role(:tab, "Hints"))
}

test "a hint that the office enters in a new language reaches a worker who speaks it" {
  tab = open_tab("/")
  open_editor(tab)
  tab.type("New language", "Swahili")
  tab.click("Add")
  expect tab.is_visible("Swahili: 0 of 29 hints")
  tab.type("pipe", "bomba la maji")
  expect tab.is_visible("Swahili: 1 of 29 hints")

  tab.reload()
  tab.click("The drill")
  enroll(tab, "Baraka", "Swahili")
  expect tab.texts(css(".hint")) == ["bomba la maji"]
}

test "adding a language again opens it, and keeps its hints" {
  tab = open_tab("/")
  open_editor(tab)
  tab.type("New language", " tagalog")
  tab.press("enter")
  expect tab.is_visible("Tagalog: 29 of 29 hints") and tab.value("behind") == "sa likod ng"
}

test "a worker whose language is removed still gets the picture" {
  tab = start()
  open_editor(tab)
  tab.type("Language", "Tagalog")
  tab.click("Remove Tagalog")
  tab.click(css("dialog .danger"))
  expect tab.is_visible("Arabic: 29 of 29 hints")
  tab.click("The drill")
  tab.click("Jomar")
  expect tab.count(css(".hint")) == 0 and tab.count(css(".coach [data-word=pipe]")) == 1
}

test "with every language removed, the page's own don't come back" {
  tab = open_hints()
  for language in starter_languages {
    tab.click("Remove {language}")
    tab.click(css("dialog .danger"))
  }

  tab.reload()
  open_editor(tab)
  expect tab.is_visible("Add a language to enter hints in it.")
  tab.click("The drill")
  expect tab.texts(css("option")) == ["Pictures only"]
}

test "a spreadsheet carries the hints to another device" {
  tab = open_tab("/")
  open_editor(tab)
  tab.type("bag", "شوال")
  tab.click("Save as a spreadsheet")

  phone = open_tab("/", browser: "phone")
  open_editor(phone)
  expect phone.value("bag") == "كيس"
  open_sheet(phone, tab.downloads()[0].body)
  expect phone.is_visible("Replace 1 hint?")
  expect phone.has_text(css("dialog"), "“bag” in Arabic is “كيس” here, and “شوال” in the sheet.")
  phone.click("Replace")
  expect phone.is_visible("Read 174 hints.") and phone.value("bag") == "شوال"
}

test "opening an older spreadsheet doesn't undo a correction unasked" {
  tab = open_tab("/")
  open_editor(tab)
  tab.click("Save as a spreadsheet")
  tab.type("bag", "شوال")
  open_sheet(tab, tab.downloads()[0].body)
  tab.press("escape")
  tab.reload()
  open_editor(tab)
  expect tab.value("bag") == "شوال"
}

table Cell | text: Str {
  empty    | ""
  blank    | " "
  plain    | "sako"
  padded   | " sako "
  other    | "supot"
  garbled  | "????"
}

table Heading | text: Str {
  tagalog     | "Tagalog"
  shouted     | " TAGALOG"
  swahili     | "Swahili"
}

type Columns = List<(Heading, Cell)> where 1 <= it.size <= 3

test "a spreadsheet changes a hint that's here only if the office agrees, and asks nothing else" (
  typed: Cell,
  columns: Columns,
  agrees: Bool,
) {
  tab = open_tab("/")
  open_editor(tab)
  tab.type("Language", "Tagalog")
  tab.type("bag", typed.text)
  headings = columns.map(column => column.0.text).join(",")
  cells = columns.map(column => column.1.text).join(",")
  open_sheet(tab, "word,{headings}\nbag,{cells}\n".bytes)

  here = typed.text.trim()
  offered = columns.last_where(it => it.0 != :swahili and not it.1.text.is_blank())?.1.text.trim()
  is_at_risk = not here.is_empty() and offered is not none and offered != here
  expect tab.is_visible("Replace") == is_at_risk
  if is_at_risk {
    tab.click(if agrees { "Replace" } else { "Cancel" })
  }

  is_read = agrees or not is_at_risk
  expect tab.value("bag").trim() == if is_read { offered else here } else { here }
  expect tab.texts(css("option")).has("Swahili")
    == (is_read and columns.any(it => it.0 == :swahili and not it.1.text.is_blank()))
}

test "a file that can't be used, wholly or in part, is explained" {
  tab = open_tab("/")
  open_editor(tab)
  (contents, complaint) = each(
    ("name,wage\n".bytes, "That isn't a sheet of hints."),
    ([u8(0xff), 0xfe, 0x77][..], "That file can't be read."),
    ("word,Urdu\nhammer,x\n".bytes, "Read 0 hints. Skipped 1 row"),
  )

  open_sheet(tab, contents)
  expect tab.has_text(css(".toast"), complaint) and tab.is_visible("Arabic: 29 of 29 hints")
}

test "a sheet with a shifted row is refused by its word, with no question and no change" {
  tab = open_tab("/")
  open_editor(tab)
  tab.type("Language", "Tagalog")
  header = each("word,French,Tagalog", "word,French,Tagalog,")
  open_sheet(tab, "{header}\npipe,tuyau,TUBO\nladder,échelle, escabeau,hagdan\n".bytes)
  expect not tab.is_visible("Replace") and tab.has_text(css(".toast"), "“ladder”")
  expect not tab.texts(css("option")).has("French") and tab.value("pipe") == "tubo"
}

test "a quoted comma, blank cells at the end and a short row are all read" {
  tab = open_tab("/")
  open_editor(tab)
  text = "word,French,Spanish\nladder,\"échelle, escabeau\",escalera,,\npipe,tuyau\n"
  open_sheet(tab, text.bytes)
  expect tab.is_visible("Read 3 hints.")
  tab.type("Language", "French")
  expect tab.value("ladder") == "échelle, escabeau" and tab.value("pipe") == "tuyau"
  tab.type("Language", "Spanish")
  expect tab.value("ladder") == "escalera" and tab.value("pipe") == ""
}

// The languages that the page didn't come with, each with its hint for "pipe".
fn added_languages(tab: BrowserTab) -> List<Text> {
  var added = List<Text>()
  for language in tab.texts(css("option")) {
    if starter_languages.has(language) { continue }
    tab.type("Language", language)
    added.push("{language}: {tab.value("pipe")}")
  }

  added
}

test "a blank heading is no language, and a word's last row wins" {
  (text, summary, added): (Str, Str, List<Text>) = each(
    ("word,\npipe,tuyau\n", "Read 0 hints.", []),
    ("word,,French\npipe,x,tuyau\n", "Read 1 hint.", ["French: tuyau"]),
    ("word,French\npipe,tuyau\npipe,tube\n", "Read 2 hints.", ["French: tube"]),
  )

  tab = open_hints()
  open_sheet(tab, text.bytes)
  expect tab.is_visible(summary) and added_languages(tab) == added
}

test "a last heading that doesn't show may have text under it only in a sheet of 29 rows" {
  has_cabin = each(true, false)
  rows = course
    .map(word => word.text())
    .filter(word => has_cabin or word != "cabin")
    .map(word => if word == "pipe" { "pipe,tuyau,x\n" } else { "{word},,\n" })
  tab = open_hints()
  open_sheet(tab, "word,French,\u{200f}\n{rows.join("")}".bytes)
  if has_cabin {
    expect tab.is_visible("Read 1 hint.") and added_languages(tab) == ["French: tuyau"]
  } else {
    expect tab.has_text(css(".toast"), "No hints were read, since the row for “pipe”")
    expect added_languages(tab).is_empty()
  }
}
