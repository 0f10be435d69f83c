import test_tabs { BrowserTab, css, open_tab }

test "the first scene asks for a pipe, and has four full piles" with test_tabs {
  tab = open_tab("/")
  expect tab.texts(css("h1")) == ["Pipe"]
  expect tab.count(css(`[aria-label="Store: long pipe"] .piece`)) == 6
  expect tab.count(css(".pile .piece")) == 24
}

fn on_mat(tab: BrowserTab) -> Text? { tab.attribute("on the mat", "aria-description") }

test "a piece can be dragged to the mat, and back to the store" with test_tabs {
  tab = open_tab("/")
  tab.drag("Store: long pipe", "on the mat")
  expect on_mat(tab) == "long pipe" and tab.count(css(".pile .piece")) == 23
  expect tab.count(css(".held")) == 0
  tab.drag(css(".patch .piece"), "Store: short pipe")
  expect on_mat(tab) == "" and tab.attribute("Store: long pipe", "aria-description") == "6 left"
}

test "two taps move a piece, and so do the keys" with test_tabs {
  tab = open_tab("/")
  tab.click("Store: long pipe")
  tab.click("on the mat")
  tab.press_in("Store: short pipe", "enter")
  tab.press_in("on the mat", "space")
  expect on_mat(tab) == "long pipe, short pipe"
}

test "a touch that the browser cancels leaves the piece in the store" with test_tabs {
  tab = open_tab("/")
  tab.finger_down("Store: long pipe", 40.0, 40.0)
  tab.finger_move("on the mat", 40.0, 40.0)
  expect tab.count(css(".dragged")) == 1 and tab.count(css(".aimed")) == 1
  tab.cancel_touch()
  expect tab.count(css(".dragged")) == 0 and on_mat(tab) == ""
}
