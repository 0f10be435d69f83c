import test_tabs { BrowserTab, css }
import ./pages { carry, finish_scenes, start }

with test_tabs

// Each word that has been met, with what the page says of it.
fn tiles(tab: BrowserTab) -> List<Text> {
  statuses = tab.texts(css("li:has(strong) small"))
  words = tab.texts(css("li strong"))
  List.filled_by(words.size, index => "{words[index]}: {statuses[index]}")
}

test "the list shows the words that have been met, and hides the rest" {
  tab = start()
  finish_scenes(tab, 3)
  tab.click("My words")
  expect tiles(tab) == ["one: 0 of 3", "pipe: 1 of 3", "bucket: 0 of 3"]
  expect tab.count(css("[data-standing=unmet]")) == 26
  expect tab.is_visible("0 of 27 words learned") and tab.count(css(".floor")) == 0
}

test "a misunderstood word is listed with what it was taken for" {
  tab = start()
  finish_scenes(tab, 1)
  carry(tab, "long pipe", "on the mat")
  tab.click("Check")
  tab.click("My words")
  expect tiles(tab) == ["pipe: 0 of 3", "bucket: Taken for “pipe”"]
  tab.click("To the yard")
  expect tab.texts(css(".missed")) == ["Bucket"]
}

test "the tower has a floor for each word that's learned" {
  tab = start()
  finish_scenes(tab, 12)
  tab.click("My words")
  learned = tiles(tab).count(tile => tile.ends_with("★ Learned"))
  expect learned > 1 and tab.count(css(".floor")) == learned
  expect tab.is_visible("{learned} of 27 words learned")
  expect tab.texts(css(".score")) == ["★ {learned} / 27"]
}

test "a worker can change their own language" {
  tab = start()
  tab.click("My words")
  tab.type("My language", "Arabic")
  expect tab.texts(css(".hint")) == ["ماسورة"]
}
