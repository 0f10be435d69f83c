import test_tabs { BrowserTab, css, open_tab, role }
import ../drill/voice { Voice }
import ../pages { Silence, go_to_office, record_of, resume, store_record, stored_record }
import ../rules/learner { Learner }

with test_tabs, Voice = Silence {}

// The device has a worker, and a hint that the office has typed.
fn office_with_saved_work() -> BrowserTab {
  tab = resume(Learner(1))
  go_to_office(tab)
  tab.click(role(:tab, "Hints"))
  tab.type("bag", "شوال")
  tab.reload()
  expect tab.count(css(".alert")) == 0
  tab
}

test "the office is told when its hints can't be read" {
  tab = office_with_saved_work()
  tab.store(:local, "hints", "\{")
  tab.reload()
  tab.click(role(:tab, "Hints"))
  expect tab.value("bag") == "كيس"
  expect tab.has_text(css(".alert"), "The saved hints couldn't be read")
}

test "damage to anything that people have saved is reported, on either of the office's desks" {
  tab = office_with_saved_work()
  is_worker = each(false, true)
  saved = if is_worker {
    stored_record(tab)
  } else {
    tab.stored(:local, "hints") else panic("they've been saved")
  }

  damaged: Text =
    each(saved.first_bytes(saved.size / 2), saved + "}", saved.replace(":\{", ":["), "[]", "")
  if is_worker { store_record(tab, damaged) } else { tab.store(:local, "hints", damaged) }

  tab.reload()
  tab.click(role(:tab, each("Workers", "Hints")))
  expect tab.count(css(".alert"), showing: "couldn't be read") == 1
}

type Saved = whole | cut_short | of_another_shape
type Records = List<Saved> where it.size <= 3

test "the office says that there's nobody, or no mistake, only if it has read every record" (
  records: Records,
) {
  tab = open_tab("/?screen=office")
  for id, saved in records {
    whole = record_of(Learner(1), id: "{id}")
    text: Text = match saved {
      :whole => whole
      :cut_short => whole.first_bytes(whole.size / 2)
      :of_another_shape => "[]"
    }

    store_record(tab, text, id: "{id}")
  }

  tab.reload()
  expect tab.is_visible("Nobody has started the drill on this device yet.") == records.is_empty()
  expect tab.is_visible("No word has been misunderstood yet.") == records.all(it => it == :whole)
}
