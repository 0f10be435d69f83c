import test_tabs { BrowserTab, css }
import ../pages { Order, finish_scenes, read_order, sentence, start }

with test_tabs

// Plays on until the instruction has this in it.
fn play_until(tab: BrowserTab, text: Str) -> Order {
  for _ in 0..20 {
    if sentence(tab).contains(text) { return read_order(tab) }
    finish_scenes(tab, 1)
  }

  panic("no instruction said that")
}

// Drags the pieces with the mouse to a point that's this far down the mixer, from 0 to 1.
fn drag_to_mixer(tab: BrowserTab, order: Order, depth: F64) {
  mixer = css(".landmark[aria-label=mixer]")
  for _ in 0..order.count {
    tab.hover("Store: {order.size} {order.thing}")
    tab.pointer_down()
    (drawn, yard) = (tab.bounding_box(mixer), tab.bounding_box(css(".stage")))
    tab.point_at(
      css(".stage"),
      drawn.x - yard.x + drawn.width / 2.0,
      drawn.y - yard.y + drawn.height * depth,
    )
    tab.pointer_up()
  }
}

test "when an arrow points to the mixer, dropping the pieces right on it will do" {
  tab = start()
  drag_to_mixer(tab, play_until(tab, "→"), 0.5)
  tab.click("Check")
  expect tab.is_visible("Good job!")
}

test "what's drawn behind the mixer counts as behind it, on a desk or a phone" {
  tab = start()
  (width, height) = each((1280, 720), (390, 760))
  tab.resize(width, height)
  order = play_until(tab, "behind")
  drag_to_mixer(tab, order, 0.5)
  expect tab.is_disabled("Check")

  drag_to_mixer(tab, order, -0.15)
  mixer = tab.bounding_box(css(".landmark[aria-label=mixer]"))
  pieces = tab.bounding_boxes(css(".patch .piece"))
  expect pieces.size == order.count and pieces.all(piece => piece.y < mixer.y)
  tab.click("Check")
  expect tab.is_visible("Good job!")
}

test "a long or big piece is drawn much wider than a short or small one" {
  tab = start()
  finish_scenes(tab, 1)
  for (greater, lesser) in [("long pipe", "short pipe"), ("big bucket", "small bucket")] {
    expect drawn_width(tab, greater) > 1.5 * drawn_width(tab, lesser)
  }
}

fn drawn_width(tab: BrowserTab, piece: Str) -> F64 {
  tab.bounding_boxes(css("[aria-label='Store: {piece}'] .body"))[0].width
}
