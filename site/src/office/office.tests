import test_tabs { BrowserTab, css, role }
import ../drill/voice { Voice }
import ../pages { Silence, go_to_office, resume }
import ../rules/learner { Learner }

with test_tabs, Voice = Silence {}

// The device has a worker, and a hint that the office has typed.
fn office_with_saved_work() -> BrowserTab {
  tab = resume(Learner(1))
  go_to_office(tab)
  tab.click(role(:tab, "Hints"))
  tab.type("bag", "شوال")
  tab.reload()
  expect tab.count(css(".alert")) == 0
  tab
}

test "the office is told when its hints can't be read" {
  tab = office_with_saved_work()
  tab.store(:local, "hints", "\{")
  tab.reload()
  tab.click(role(:tab, "Hints"))
  expect tab.value("bag") == "كيس"
  expect tab.has_text(css(".alert"), "The saved hints couldn't be read")
}

test "damage to anything that people have saved is reported, on either of the office's desks" {
  tab = office_with_saved_work()
  is_worker = each(false, true)
  found = if is_worker {
    tab.stored_file("workers/jomar")?.text()
  } else {
    tab.stored(:local, "hints")
  }

  saved = found else panic("it has been saved")
  damaged: Text =
    each(saved.first_bytes(saved.size / 2), saved + "}", saved.replace(":\{", ":["), "[]", "")
  if is_worker {
    tab.store_file("workers/jomar", damaged.bytes)
  } else {
    tab.store(:local, "hints", damaged)
  }

  tab.reload()
  tab.click(role(:tab, each("Workers", "Hints")))
  expect tab.count(css(".alert"), showing: "couldn't be read") == 1
}
