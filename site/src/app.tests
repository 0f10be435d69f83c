import test_tabs { css, open_tab }

test "the first scene asks for a pipe, and has four full piles" with test_tabs {
  tab = open_tab("/")
  expect tab.texts(css("h1")) == ["Pipe"]
  expect tab.count(css(`[aria-label="Store: long pipe"] .piece`)) == 6
  expect tab.count(css(".pile .piece")) == 24
}
