import test_tabs { BrowserTab, css, open_tab }
import ../drill/voice { Voice }
import ../pages { Silence, carry, enroll, finish_scenes, go_to_office, resume, start, store_record }
import ../rules/samples { ladder_yard, longest }
import ../rules/workers

with test_tabs, Voice = Silence {}

// Jomar has finished two scenes. Bilal has finished one, and then taken a pipe for a bucket.
fn office_with_two_workers() -> BrowserTab {
  tab = start()
  finish_scenes(tab, 2)
  tab.click("Site Words by Doing")
  enroll(tab, "Bilal", "Urdu")
  finish_scenes(tab, 1)
  carry(tab, "long pipe", "on the mat")
  tab.click("Check")
  go_to_office(tab)
  tab
}

fn column(tab: BrowserTab, number: Int) -> List<Text> {
  tab.texts(css("tbody tr > :nth-child({number})"))
}

test "an empty office says so" {
  tab = open_tab("/?screen=office")
  expect tab.is_visible("Nobody has started the drill on this device yet.")
  expect tab.is_visible("No word has been misunderstood yet.")
}

test "the office sees each worker's figures, and the words that trip them" {
  tab = office_with_two_workers()
  expect column(tab, 1) == ["Bilal", "Jomar"]
  expect column(tab, 3) == ["1", "2"] and column(tab, 4) == ["0", "0"]
  expect column(tab, 5) == ["0", "0"] and column(tab, 6) == ["bucket", ""]
  expect tab.texts(css("ol strong")) == ["bucket"]
  expect tab.texts(css("ol small")) == ["1 worker, 1 mistake"]
}

test "a worker's language can be changed" {
  tab = office_with_two_workers()
  tab.type("Language of Bilal", "Arabic")
  tab.click("Bilal")
  tab.click("To the yard")
  expect tab.texts(css(".hint")) == ["دلو", "ماسورة"]
}

test "each worker has their own Listening switch" {
  tab = office_with_two_workers()
  tab.click("Listening for Bilal")
  tab.reload()
  expect not tab.is_checked("Listening for Bilal") and tab.is_checked("Listening for Jomar")
  tab.click("Listening for Bilal")
  tab.click("Bilal")
  expect tab.is_checked("Listening")
}

test "a worker is removed only once that's confirmed" {
  tab = office_with_two_workers()
  tab.click("Remove Bilal")
  tab.press("escape")
  expect column(tab, 1) == ["Bilal", "Jomar"]
  tab.click("Remove Bilal")
  tab.click(css("dialog .danger"))
  tab.reload()
  expect column(tab, 1) == ["Jomar"] and tab.is_visible("No word has been misunderstood yet.")
}

test "a damaged record is reported, and costs nobody else their progress" {
  tab = office_with_two_workers()
  store_record(tab, "\{", id: "damaged")
  tab.reload()
  expect column(tab, 1) == ["Bilal", "Jomar"]
  expect tab.has_text(css(".alert"), "1 saved record couldn't be read")
}

test "the office counts the same learned words as the worker sees" {
  tab = start()
  finish_scenes(tab, 16)
  score = tab.texts(css(".score"))
  go_to_office(tab)
  expect column(tab, 3) == ["16"] and column(tab, 4) != ["0"]
  expect score == ["★ {column(tab, 4)[0]} / 27"]
}

test "the office can sort its workers by the words that they know by ear" {
  tab = resume(workers.listening_to(longest, ladder_yard, 3))
  tab.click("Change worker")
  enroll(tab, "Zaid", "Urdu")
  go_to_office(tab)
  expect column(tab, 1) == ["Jomar", "Zaid"] and column(tab, 5) == ["27", "0"]
  tab.click("Known by ear")
  expect column(tab, 1) == ["Zaid", "Jomar"]
  tab.click("Known by ear")
  expect column(tab, 1) == ["Jomar", "Zaid"]
}
