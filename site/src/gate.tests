import test_tabs { css, open_tab, role }
import ./pages { carry, enroll, on_mat, sentence, start }

with test_tabs

test "a name that's blank or taken is refused, with a reason" {
  tab = start()
  tab.click("Site Words by Doing")
  enroll(tab, "  ", "")
  expect tab.texts(role(:alert)) == ["Write your name first."]
  enroll(tab, " JOMAR", "")
  expect tab.has_text(role(:alert), "That name is here already.")
  expect tab.texts(css("li strong")) == ["Jomar"]
}

test "an invisible name is blank, and an invisible character doesn't make a name new" {
  tab = open_tab("/")
  enroll(tab, "Ali", "")
  tab.click("Change worker")
  unseen = each("\u{200b}", "\u{200f}")
  enroll(tab, unseen, "")
  expect tab.is_visible("Write your name first.")
  enroll(tab, "Ali{unseen}", "")
  expect tab.has_text(role(:alert), "That name is here already.")
  expect tab.texts(css("li strong")) == ["Ali"]
}

test "a name with a non-joiner in it is kept as it was typed" {
  tab = open_tab("/")
  enroll(tab, "علی\u{200c}رضا", "")
  tab.reload()
  tab.click("Change worker")
  expect tab.attribute(css("li a"), "aria-label") == "علی\u{200c}رضا"
}

test "each worker has their own yard and their own language" {
  tab = start()
  carry(tab, "long pipe", "on the mat")
  tab.click("Change worker")
  enroll(tab, "Bilal", "Urdu")
  expect on_mat(tab) == "" and tab.texts(css(".hint")) == ["پائپ"]

  tab.click("Site Words by Doing")
  expect tab.texts(css("li strong")) == ["Bilal", "Jomar"]
  tab.click("Jomar")
  expect on_mat(tab) == "long pipe" and tab.texts(css(".hint")) == ["tubo"]
}

test "a reload keeps the scene, and doesn't wipe out a mistake" {
  tab = start()
  carry(tab, "long pipe", "on the mat")
  tab.click("Check")
  tab.click("Next")
  carry(tab, "long pipe", "on the mat")
  tab.click("Check")
  tab.reload()
  expect sentence(tab) == "Bucket" and on_mat(tab) == "long pipe"
  expect tab.texts(css(".missed")) == ["Bucket"]
}

test "two tabs play the same round" {
  tab = start()
  other = open_tab(tab.address())
  carry(tab, "long pipe", "on the mat")
  carry(other, "short pipe", "on the mat")
  other.click("Check")
  expect on_mat(tab) == "long pipe, short pipe" and tab.is_visible("Good job!")
}

test "a link to a worker who isn't on this device leads to the first screen" {
  expect open_tab("/?screen=drill&worker=nobody").is_visible("Your name")
}
