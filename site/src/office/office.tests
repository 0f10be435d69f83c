import test_tabs { BrowserTab, css, role }
import ../drill/voice { Voice }
import ../pages { Silence, go_to_office, resume }
import ../rules/learner { Learner }

with test_tabs, Voice = Silence {}

// The device has a worker, and a hint that the office has typed.
fn office_with_saved_work() -> BrowserTab {
  tab = resume(Learner(1))
  go_to_office(tab)
  tab.click(role(:tab, "Hints"))
  tab.type("bag", "شوال")
  tab.reload()
  expect tab.count(css(".alert")) == 0
  tab
}

test "the office is told when its hints can't be read" {
  tab = office_with_saved_work()
  tab.store(:local, "hints", "\{")
  tab.reload()
  tab.click(role(:tab, "Hints"))
  expect tab.value("bag") == "كيس"
  expect tab.has_text(css(".alert"), "The saved hints couldn't be read")
}
