// A word's star, on every screen that shows it.
import test_tabs { BrowserTab, css, open_tab }
import ./drill/voice { Voice }
import ./old_saves/old_saves
import ./pages {
  Order, Silence, carry_out, finish_scenes, go_to_office, office_column, read_order, sentence,
  start, store_record,
}

with test_tabs, Voice = Silence {}

// The worker gets the number, "behind" and "mixer" wrong in the scene that brings in "put", and
// then does four scenes right. That's three credits each for "behind" and "mixer", which are still
// owed a scene. Returns the landmark that "mixer" was taken for.
fn slip_and_do_four_scenes(tab: BrowserTab) -> Text {
  while not sentence(tab).starts_with("Put") { finish_scenes(tab, 1) }
  (order, decoy) = (read_order(tab), other_landmark(tab))
  carry_out(tab, Order { ..order, count: 3, place: "in front of the {decoy}" })
  expect tab.texts(css(".missed")) == [["one", "two"][order.count - 1], "behind", "mixer"]
  tab.click("Clear")
  finish_scenes(tab, 1)

  finish_scenes(tab, 3)
  carry_out(tab, read_order(tab))
  decoy
}

fn other_landmark(tab: BrowserTab) -> Text {
  others = ["truck", "bench", "scaffold", "cabin"]
  others.first_where(it => tab.is_visible("behind the {it}"))
    else panic("there's just one landmark")
}

fn learned_in_my_words(tab: BrowserTab) -> List<Text> {
  tab.click("My words")
  learned = tab.texts(css("[data-standing=learned] strong"))
  expect tab.count(css("li small", text: "★ Learned")) == learned.size
  expect tab.count(css(".floor")) == learned.size
  expect tab.texts(css(".score")) == ["★ {learned.size} / 27"]
  tab.click("To the yard")
  learned
}

fn office_figures(tab: BrowserTab) -> List<Text> {
  go_to_office(tab)
  office_column(tab, "Words learned") + office_column(tab, "Mixed up now")
}

test "a word has its star everywhere at its third credit, even if it's still owed a scene" {
  tab = start()
  _ = slip_and_do_four_scenes(tab)
  praise = tab.texts(css(".praise li"))
  expect praise.has("behind ★") and praise.has("mixer ★")

  learned = learned_in_my_words(tab)
  expect learned.has("behind") and learned.has("mixer")
  tab.click("Change worker")
  expect tab.texts(css("li small")) == ["★ {learned.size} of 27"]
  expect office_figures(tab) == ["{learned.size}", ""]
}

test "the scene that a starred word is owed still comes, and a mistake in it takes the star" {
  tab = start()
  decoy = slip_and_do_four_scenes(tab)
  tab.click("Next")
  expect tab.count(css(".word-card")) == 0 and other_landmark(tab) == decoy

  before = learned_in_my_words(tab)
  carry_out(tab, Order { ..read_order(tab), place: "behind the {decoy}" })
  after = learned_in_my_words(tab)
  expect before.filter(word => not after.has(word)) == ["mixer"]
  expect after.size == before.size - 1 and after.has("behind")
  expect office_figures(tab) == ["{after.size}", "mixer"]
}

test "a worker who was saved with three credits, and a scene owed, has the star" {
  tab = open_tab("/")
  store_record(tab, old_saves.owed_a_scene)
  tab.reload()
  expect tab.texts(css("li small")) == ["★ 1 of 27"]
  tab.click("Jomar")
  expect learned_in_my_words(tab) == ["pipe"]
}
