import test_tabs { BrowserTab, css }
import ../pages { resume }
import ../rules/instruction { Instruction }
import ../rules/samples { busy_yard }
import ../rules/scene { Scene }
import ../rules/workers
import ./boxes { Edges, measure, shape }

fn chalk(tab: BrowserTab, place: Str, landmark: Landmark) -> Edges {
  measure(tab, "[aria-label='{place} the {landmark.name}'] .chalk")
}

fn expect_among_its_patches(tab: BrowserTab, landmark: Landmark) {
  art = ".landmark[aria-label={landmark.name}]"
  drawn = measure(tab, "{art} {shape}")
  (back, front) = (chalk(tab, "behind", landmark), chalk(tab, "in front of", landmark))
  (left, right) = (chalk(tab, "left of", landmark), chalk(tab, "right of", landmark))

  // It fills the ground between the four patches. Its top may hide a little of the one behind.
  near = front.height() * 0.4
  expect -near < drawn.top - back.bottom < 2.0 * near
  expect 0.0 < front.top - drawn.bottom < near
  expect -near / 4.0 < drawn.left - left.right < 2.0 * near
  expect -near / 4.0 < right.left - drawn.right < 2.0 * near

  expect tab.count(css("{art} .deck")) == tab.count("on the {landmark.name}")
  if tab.is_visible("on the {landmark.name}") {
    expect measure(tab, "{art} .deck").contains(chalk(tab, "on", landmark))
  }

  expect tab.count(css("{art} .legs")) == tab.count("under the {landmark.name}")
  if tab.is_visible("under the {landmark.name}") {
    (deck, legs) = (measure(tab, "{art} .deck"), measure(tab, "{art} .legs"))
    below = chalk(tab, "under", landmark)
    expect below.top > deck.bottom and deck.spans(below)
    expect legs.spans(below) and legs.top < below.top and below.bottom - legs.bottom < near / 4.0
  }
}

test "each landmark is drawn where its patches say, in either bay, on a desk or a phone"
    with test_tabs {
  position = each(0..Landmark.all.size)
  landmarks: List<Landmark> = [
    Landmark.all[position],
    Landmark.all[(position + 1) % Landmark.all.size],
  ]
  said = Instruction { thing: :bucket, relation: :behind, landmark: landmarks[0] }
  tab = resume(workers.facing(said, Scene { ..busy_yard, landmarks }))
  for (width, height) in [(1280, 720), (360, 640)] {
    tab.resize(width, height)
    for landmark in landmarks { expect_among_its_patches(tab, landmark) }
  }
}
