// A press that slips a little is a tap, unless it has dragged a piece somewhere.
import test_tabs { BrowserTab, css, wait }
import ../drill/voice { Voice }
import ../pages { Silence, carry, on_mat, resume, start }
import ../rules/samples { ladder_yard, longest }
import ../rules/workers
import ./layout { Point }

with test_tabs, Voice = Silence {}

const pile = "Store: short ladder"
const patch = "in front of the scaffold"

// A mouse at a desk, or a finger on a phone.
data Player { tab: BrowserTab, is_finger: Bool }

fn open_yard() -> Player { player_at(resume(workers.facing(longest, ladder_yard))) }

fn player_at(tab: BrowserTab) -> Player {
  is_finger = each(false, true)
  tab.resize(if is_finger { 390 } else { 1280 }, 800)
  Player { tab, is_finger }
}

// Presses at a point of the window, passes through each of these offsets from it, and lets go after
// any `rest`.
fn Player.press(self, from: Point, offsets: [(F64, F64)], rest: Duration? = none) {
  stage = css(".stage")
  corner = @tab.bounding_box(stage)
  (x, y) = ((from.x - corner.x).round(), (from.y - corner.y).round())
  if @is_finger {
    @tab.finger_down(stage, x, y)
    for (across, down) in offsets { @tab.finger_move(stage, x + across, y + down) }
    if rest is some(time) { wait(time) }
    @tab.finger_up()
  } else {
    @tab.point_at(stage, x, y)
    @tab.pointer_down()
    for (across, down) in offsets { @tab.point_at(stage, x + across, y + down) }
    if rest is some(time) { wait(time) }
    @tab.pointer_up()
  }
}

fn Player.middle(self, target: Str) -> Point {
  box = @tab.bounding_box(target)
  Point { x: box.x + box.width / 2.0, y: box.y + box.height / 2.0 }
}

// How many pieces are lifted, and how many lie in the yard.
fn Player.counts(self) -> (Int, Int) {
  (@tab.count(css(".held")), @tab.count(css(".patch .piece")))
}

test "an unsteady tap lifts a piece from a pile, and lays it on a patch that's empty or not" {
  set_time_limit(2m)
  player = open_yard()
  slip = each((3.0, 3.0), (8.0, 8.0), (-12.0, 0.0))
  for laid, offsets in [List<(F64, F64)>(), [slip]] {
    player.press(player.middle(pile), [slip])
    expect player.counts() == (1, laid)
    player.press(player.middle(patch), offsets)
    expect player.counts() == (0, laid + 1)
  }

  expect player.tab.attribute(patch, "aria-description") == "short ladder, short ladder"
  player.tab.click("Clear")
  for place in [pile, patch] { player.press(player.middle(place), [slip]) }
  expect player.counts() == (0, 1)
}

test "it does so on every patch, however narrow" {
  set_time_limit(2m)
  player = open_yard()
  for relation in ["behind", "left of", "right of", "in front of", "on", "under"] {
    place = "{relation} the scaffold"
    for target in [pile, place, pile, place] { player.press(player.middle(target), [(8.0, 8.0)]) }
    expect player.tab.attribute(place, "aria-description") == "short ladder, short ladder"
    player.tab.click("Clear")
  }
}

test "a press that rests for a second lifts one piece, and another lays it" {
  player = player_at(start())
  player.press(player.middle("Store: long pipe"), [], rest: 1s)
  expect player.counts() == (1, 0)
  player.press(player.middle("on the mat"), [], rest: 1s)
  expect player.counts() == (0, 1) and on_mat(player.tab) == "long pipe"
}

test "a drag lays one piece and lifts none, and one that comes back to its pile does neither" {
  player = open_yard()
  (from, to) = (player.middle(pile), player.middle(patch))
  player.press(from, [(to.x - from.x, to.y - from.y)])
  expect player.counts() == (0, 1)
  player.press(from, [each((0.0, -100.0), (9.0, 9.0)), (0.0, 0.0)])
  expect player.counts() == (0, 1)
}

test "a short drag over the edge of a patch moves the piece" {
  player = open_yard()
  carry(player.tab, "short ladder", patch)
  chalk = player.tab.bounding_box(css("[aria-label='{patch}'] .chalk"))
  player.press(Point { x: chalk.x + chalk.width / 2.0, y: chalk.y + 2.0 }, [(0.0, -11.0)])
  expect player.tab.attribute("under the scaffold", "aria-description") == "short ladder"
  expect player.counts() == (0, 1)
}

test "a press that slips onto the next pile lifts nothing" {
  player = open_yard()
  shelf = player.tab.bounding_box(css("[aria-label='{pile}'] .shelf"))
  player.press(Point { x: shelf.x + shelf.width - 2.0, y: player.middle(pile).y }, [(10.0, 0.0)])
  expect player.counts() == (0, 0)
}

test "a double tap on a patch lays the piece, and doesn't lift it again" {
  tab = open_yard().tab
  tab.click(pile)
  tab.double_click(patch)
  expect tab.count(css(".held")) == 0 and tab.count(css(".patch .piece")) == 1
}
