// The example in README.md, step for step.
import test_tabs { css }
import ./drill/voice { Voice }
import ./pages { Talker, hardest_words, office_column, sentence, start, word_cards }

test "a newcomer's first session goes as README.md says" with test_tabs, Voice = Talker {} {
  pipe = each("Store: long pipe", "Store: short pipe")
  tab = start()
  expect sentence(tab) == "Pipe" and tab.texts(css(".hint")) == ["tubo"]

  tab.drag(pipe, "on the mat")
  tab.click("Check")
  expect tab.is_visible("Good job!")
  tab.click("Next")

  expect sentence(tab) == "Bucket"
  tab.drag(pipe, "on the mat")
  tab.click("Check")
  expect tab.texts(css(".missed")) == ["Bucket"]
  expect word_cards(tab) == "✓ I said bucket ✗ Not pipe"
  expect tab.texts(css(".hint")) == ["timba", "tubo"]

  tab.click("Clear")
  tab.drag("Store: big bucket", "on the mat")
  tab.click("Check")
  tab.click("Next")
  expect sentence(tab) == "Bucket" and word_cards(tab) == "Remember bucket"

  expect hardest_words(tab) == ["bucket 1 worker, 1 mistake"]
  expect office_column(tab, "Scenes done") == ["2"]
  expect office_column(tab, "Mixed up now") == ["bucket"]
}
