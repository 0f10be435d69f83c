// Whatever has happened to the yard, what the worker sees in their hand is what they're holding.
import test_tabs { BrowserTab, css, open_tab }
import ../drill/voice { Voice }
import ../pages { Silence, carry, on_mat, resume }
import ../rules/instruction { Instruction }
import ../rules/samples { long_pipe, short_pipe }
import ../rules/scene { Scene }
import ../rules/workers

table Control | label: Str {
  short_pile  | "Store: short pipe"
  long_pile   | "Store: long pipe"
  mat         | "on the mat"
  clear       | "Clear"
  check       | "Check"
}

data Press { control: Control, is_in_other_tab: Bool }
type Presses = List<Press> where it.size <= 6

// The mat has a piece on it, which is a right answer.
fn open_yard() -> BrowserTab {
  yard = Scene { stock: [short_pipe, long_pipe], landmarks: [] }
  tab = resume(workers.facing(Instruction { thing: :pipe }, yard))
  carry(tab, "long pipe", "on the mat")
  tab
}

test "a piece that's held is let go when the scene is finished" with test_tabs, Voice = Silence {} {
  tab = open_yard()
  tab.press_in("Store: short pipe", "enter")
  expect tab.count(css(".held")) == 1
  tab.click("Check")
  expect tab.is_visible("Good job!") and tab.count(css(".held")) == 0
}

test "a piece is held just when one is shown lifted, and with none the keys move a piece" (
  first: Control,
  presses: Presses,
) with test_tabs, Voice = Silence {} {
  set_time_limit(2m)
  tab = open_yard()
  other = open_tab(tab.address())
  for press in [Press { control: first, is_in_other_tab: false }] + presses {
    pressed = if press.is_in_other_tab { other } else { tab }
    if not pressed.is_disabled(press.control.label) {
      pressed.press_in(press.control.label, "enter")
    }

    expect tab.count(css(".held")) == tab.count(css(".holding"))
    if tab.is_visible("Next") {
      expect tab.count(css(".held")) == 0
      return
    }
  }

  if tab.count(css(".held")) > 0 { return }
  before = on_mat(tab) else ""
  carry(tab, "short pipe", "on the mat")
  expect on_mat(tab) == if before.is_empty() { "short pipe" } else { "{before}, short pipe" }
}
