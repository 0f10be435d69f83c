import test_tabs { BrowserTab, css }
import ../art/boxes { Edges, measure }
import ../drill/voice { Voice }
import ../pages { Order, Silence, carry, finish_scenes, read_order, resume, sentence, start }
import ../rules/instruction { Instruction }
import ../rules/samples { ladder_yard, long_pipe, longest, short_pipe, small_bucket }
import ../rules/scene { Piece, Scene }
import ../rules/words { Thing }
import ../rules/workers

with test_tabs, Voice = Silence {}

// Plays on until the instruction has this in it.
fn play_until(tab: BrowserTab, text: Str) -> Order {
  for _ in 0..20 {
    if sentence(tab).contains(text) { return read_order(tab) }
    finish_scenes(tab, 1)
  }

  panic("no instruction said that")
}

// Drags the pieces with the mouse to a point that's this far down the mixer, from 0 to 1.
fn drag_to_mixer(tab: BrowserTab, order: Order, depth: F64) {
  mixer = css(".landmark[aria-label=mixer]")
  for _ in 0..order.count {
    tab.hover("Store: {order.size} {order.thing}")
    tab.pointer_down()
    (drawn, yard) = (tab.bounding_box(mixer), tab.bounding_box(css(".stage")))
    tab.point_at(
      css(".stage"),
      drawn.x - yard.x + drawn.width / 2.0,
      drawn.y - yard.y + drawn.height * depth,
    )
    tab.pointer_up()
  }
}

test "when an arrow points to the mixer, dropping the pieces right on it will do" {
  tab = start()
  drag_to_mixer(tab, play_until(tab, "→"), 0.5)
  tab.click("Check")
  expect tab.is_visible("Good job!")
}

test "what's drawn behind the mixer counts as behind it, on a desk or a phone" {
  tab = start()
  (width, height) = each((1280, 720), (390, 760))
  tab.resize(width, height)
  order = play_until(tab, "behind")
  drag_to_mixer(tab, order, 0.5)
  expect tab.is_disabled("Check")

  drag_to_mixer(tab, order, -0.15)
  mixer = tab.bounding_box(css(".landmark[aria-label=mixer]"))
  pieces = tab.bounding_boxes(css(".patch .piece"))
  expect pieces.size == order.count and pieces.all(piece => piece.y < mixer.y)
  tab.click("Check")
  expect tab.is_visible("Good job!")
}

test "a long or big piece is drawn much wider than a short or small one" {
  thing = Thing.all[each(0..Thing.all.size)]
  stock: List<Piece> = [Piece { thing, scale: :lesser }, Piece { thing, scale: :greater }]
  tab = resume(workers.facing(Instruction { thing }, Scene { stock, landmarks: [] }))
  (greater, lesser) = if thing.shape == :slender { ("long", "short") } else { ("big", "small") }
  expect drawn_width(tab, "{greater} {thing.name}")
    > 1.5 * drawn_width(tab, "{lesser} {thing.name}")
}

fn drawn_width(tab: BrowserTab, piece: Str) -> F64 {
  tab.bounding_boxes(css("[aria-label='Store: {piece}'] .body"))[0].width
}

const piles = ["short pipe", "long pipe", "small bucket", "big bucket"]

// Opens a yard with those piles, and with the landmark at this position in the list and the next.
fn open_yard(position: Size) -> (BrowserTab, List<Text>) {
  landmarks: List<Landmark> = [Landmark.all[position], Landmark.all[(position + 1) % 5]]
  stock: List<Piece> = [
    short_pipe,
    long_pipe,
    small_bucket,
    Piece { ..small_bucket, scale: :greater },
  ]
  said = Instruction { thing: :pipe, relation: :behind, landmark: landmarks[0] }
  (
    resume(workers.facing(said, Scene { stock, landmarks })),
    landmarks.flat_map(it => places_by(it.name)),
  )
}

fn places_by(landmark: Str) -> List<Text> {
  var relations: List<Text> = ["behind", "left of", "right of", "in front of"]
  if landmark is "truck" | "bench" | "scaffold" { relations.push("on") }
  if landmark is "bench" | "scaffold" { relations.push("under") }
  relations.map(relation => "{relation} the {landmark}")
}

test "every pile and patch is in the window, and a drag or a tap reaches it" {
  set_time_limit(2m)
  (tab, places) = open_yard(each(0..5))
  (width, height) = each((1280, 720), (360, 640), (800, 360))
  tab.resize(width, height)
  expect tab.count(css(".patch")) == places.size and tab.count(css(".pile")) == 4
  for box in tab.bounding_boxes(css(".chalk, .shelf")) {
    expect box.x >= 0.0 and box.x + box.width <= F64(width)
    expect box.y >= 0.0 and box.y + box.height <= F64(height)
  }

  for index, place in places {
    (dragged, tapped) = (piles[index % 4], piles[(index + 1) % 4])
    tab.drag("Store: {dragged}", place)
    tab.click("Store: {tapped}")
    tab.click(place)
    expect tab.attribute(place, "aria-description") == "{dragged}, {tapped}"
  }

  // With every patch in use, each piece can still be taken back.
  for place in places {
    for _ in 0..2 {
      tab.drag(css("[aria-label='{place}'] > g:last-child .piece"), "Store: short pipe")
    }

    expect tab.attribute(place, "aria-description") == ""
  }

  expect tab.count(css(".pile .piece")) == 24
}

// Expects the page not to scroll, and each of these parts to be in the window and clear of the
// rest.
fn expect_to_fit_sideways(tab: BrowserTab, selectors: [Str]) {
  window = Edges { left: 0.0, right: 800.0, top: 0.0, bottom: 360.0 }
  expect measure(tab, ".app") == window and not tab.overflows_horizontally(css("html"))
  parts = selectors.map(selector => measure(tab, selector))
  for at, part in parts {
    expect window.contains(part) and parts[..at].all(other => other.is_clear_of(part))
  }
}

test "on a phone held sideways, all of a scene shows, and each pile can be dragged to each patch" {
  set_time_limit(2m)
  worker = workers.meeting(:landmark(:scaffold))
  tab = resume(worker)
  tab.resize(800, 360)
  expect tab.is_visible("New word") and tab.count(css(".landmark")) == 2
  expect_to_fit_sideways(tab, ["h1", ".chalk", ".shelf", ".word-picture", ".hint", ".hi-vis"])
  expect measure(tab, ".stage").contains(measure(tab, ".chalk, .shelf, .pile .piece"))

  stocked = worker.round.scene().stock.map(piece => "{piece.size().name} {piece.thing.name}")
  for place in worker.round.scene().landmarks.flat_map(it => places_by(it.name)) {
    for pile in stocked { tab.drag("Store: {pile}", place) }
    expect tab.attribute(place, "aria-description") == stocked.join(", ")
    tab.click("Clear")
  }
}

test "so does a correction, with all three buttons" {
  tab = resume(workers.facing(longest, ladder_yard))
  tab.resize(800, 360)
  for _ in 0..3 { carry(tab, "short ladder", "left of the scaffold") }
  tab.click("Check")
  expect tab.count(css(".controls button")) == 3
  expect_to_fit_sideways(tab, ["h1", ".stage", ".asked", ".taken", ".controls"])
}
