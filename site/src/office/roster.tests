import test_tabs { BrowserTab, css, open_tab }
import ../drill/voice { Voice }
import ../pages {
  Silence, carry, enroll, finish_scenes, go_from_office_to_yard, go_to_office, hardest_words,
  office_column, resume, start, store_record,
}
import ../rules/judge { Mistake }
import ../rules/samples { busy_yard, ladder_yard, longest, two_short_pipes }
import ../rules/words { course }
import ../rules/workers

with test_tabs, Voice = Silence {}

// Jomar has finished two scenes. Bilal has finished one, and then taken a pipe for a bucket.
fn office_with_two_workers() -> BrowserTab {
  tab = start()
  finish_scenes(tab, 2)
  tab.click("Site Words by Doing")
  enroll(tab, "Bilal", "Urdu")
  finish_scenes(tab, 1)
  carry(tab, "long pipe", "on the mat")
  tab.click("Check")
  go_to_office(tab)
  tab
}

test "an empty office says so" {
  tab = open_tab("/?screen=office")
  expect tab.is_visible("Nobody has started the drill on this device yet.")
  expect tab.is_visible("No word has been misunderstood yet.")
}

test "the table's columns are in this order" {
  expect office_with_two_workers().texts(css("thead th")) == [
    "Name", "Language", "Scenes done", "Words learned", "Known by ear", "Mixed up now",
    "Teach next", "Listening", "Remove",
  ]
}

test "the office sees each worker's figures, and the words that trip them" {
  tab = office_with_two_workers()
  expect office_column(tab, "Name") == ["Bilal", "Jomar"]
  expect office_column(tab, "Scenes done") == ["1", "2"]
  expect office_column(tab, "Words learned") == ["0", "0"]
  expect office_column(tab, "Known by ear") == ["0", "0"]
  expect office_column(tab, "Mixed up now") == ["bucket", ""]
  expect tab.texts(css("ol strong")) == ["bucket"]
  expect tab.texts(css("ol small")) == ["1 worker, 1 mistake"]
}

test "Hardest words stops at eight, and words that tie are in the course's order" {
  missed = ["pipe", "bucket", "one", "two", "mixer", "behind", "short", "truck", "in front of"]
  owed =
    course.filter(word => missed.has(word.text())).map(word => Mistake { word, taken_for: none })
  tab = resume(workers.reminded(two_short_pipes, busy_yard, owed))
  expect hardest_words(tab) == missed[..8].map(word => "{word} 1 worker, 1 mistake")
}

test "a worker's language can be changed" {
  tab = office_with_two_workers()
  tab.type("Language of Bilal", "Arabic")
  go_from_office_to_yard(tab, "Bilal")
  expect tab.texts(css(".hint")) == ["دلو", "ماسورة"]
}

test "each worker has their own Listening switch" {
  tab = office_with_two_workers()
  tab.click("Listening for Bilal")
  tab.reload()
  expect not tab.is_checked("Listening for Bilal") and tab.is_checked("Listening for Jomar")
  tab.click("Listening for Bilal")
  tab.click("Bilal")
  expect tab.is_checked("Listening")
}

test "a worker is removed only once that's confirmed" {
  tab = office_with_two_workers()
  tab.click("Remove Bilal")
  tab.press("escape")
  expect office_column(tab, "Name") == ["Bilal", "Jomar"]
  tab.click("Remove Bilal")
  tab.click(css("dialog .danger"))
  tab.reload()
  expect office_column(tab, "Name") == ["Jomar"]
    and tab.is_visible("No word has been misunderstood yet.")
}

test "a damaged record is reported, and costs nobody else their progress" {
  tab = office_with_two_workers()
  store_record(tab, "\{", id: "damaged")
  tab.reload()
  expect office_column(tab, "Name") == ["Bilal", "Jomar"]
  expect tab.has_text(css(".alert"), "1 saved record couldn't be read")
}

test "the office counts the same learned words as the worker sees" {
  tab = start()
  finish_scenes(tab, 16)
  score = tab.texts(css(".score"))
  go_to_office(tab)
  expect office_column(tab, "Scenes done") == ["16"]
  expect office_column(tab, "Words learned") != ["0"]
  expect score == ["★ {office_column(tab, "Words learned")[0]} / 27"]
}

test "the office can sort its workers by the words that they know by ear" {
  tab = resume(workers.listening_to(longest, ladder_yard, 3))
  tab.click("Change worker")
  enroll(tab, "Zaid", "Urdu")
  go_to_office(tab)
  expect office_column(tab, "Name") == ["Jomar", "Zaid"]
  expect office_column(tab, "Known by ear") == ["27", "0"]
  tab.click("Known by ear")
  expect office_column(tab, "Name") == ["Zaid", "Jomar"]
  tab.click("Known by ear")
  expect office_column(tab, "Name") == ["Jomar", "Zaid"]
}
