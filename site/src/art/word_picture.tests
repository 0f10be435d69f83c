import test_tabs { BrowserTab, css }
import ../pages { Order, carry_out, open_hints, read_order, resume }
import ../rules/words { course }
import ../rules/workers
import ./boxes { measure, measure_each, shape }

with test_tabs

// The picture that the hint editor has beside this word.
pub fn picture(word: Str) -> Text { ".word-picture[data-word='{word}']" }

test "each word has its own picture, which is whole and large enough to see" {
  tab = open_hints()
  for word in course {
    art = picture(word.text())
    expect tab.texts(css("{art} + label")) == [word.text()]

    // A digit's box has empty room above it.
    (frame, drawn) = (measure(tab, art), measure(tab, "{art} {shape}"))
    expect frame.contains(measure(tab, "{art} {shape}:not(text)"))
    expect drawn.height() > frame.height() / 3.0
  }
}

test "a number's picture has its digit, and that many dots with gaps between them" {
  tab = open_hints()
  for index, word in ["one", "two", "three", "four", "five"] {
    dots = measure_each(tab, "{picture(word)} circle")
    expect tab.texts(css(picture(word))) == ["{index + 1}"] and dots.size == index + 1
    for at in 1..dots.size { expect dots[at - 1].right < dots[at].left }
  }
}

test "a size's picture fills in the shape that's meant, and outlines its opposite" {
  tab = open_hints()
  for word in ["short", "long", "small", "big"] {
    expect tab.count(css("{picture(word)} {shape}")) == 2
    filled = tab.bounding_box(css("{picture(word)} rect:not([fill=none])"))
    hollow = tab.bounding_box(css("{picture(word)} rect[fill=none][stroke]"))
    (greater, lesser) = if word is "long" | "big" { (filled, hollow) } else { (hollow, filled) }
    expect greater.width > 1.5 * lesser.width and not filled.overlaps(hollow)
    if word is "short" | "long" {
      expect (greater.height - lesser.height).abs() < 0.5
    } else {
      expect greater.height > 1.5 * lesser.height
    }
  }
}

// Each word that's true of the ball in a picture.
fn places_of_ball(tab: BrowserTab, art: Str) -> List<Text> {
  (ball, prop) = (measure(tab, "{art} circle"), measure(tab, "{art} {shape}:not(circle)"))
  middle = (ball.top + ball.bottom) / 2.0
  var places = List<Text>()
  if tab.count(css("{art} .deck")) > 0 {
    (deck, legs) = (measure(tab, "{art} .deck"), measure(tab, "{art} .legs"))
    if deck.spans(ball) and middle < deck.top < ball.bottom { places.push("on") }
    if legs.contains(ball) and ball.top > deck.bottom { places.push("under") }
  } else if ball.left > prop.right or ball.right < prop.left {
    if (ball.bottom - prop.bottom).abs() < ball.height() / 2.0 { places.push("next to") }
  } else {
    // What's nearer is lower down, and is painted later.
    is_painted_first = tab.count(css("{art} circle:first-child")) == 1
    is_painted_last = tab.count(css("{art} circle:last-child")) == 1
    if is_painted_first and ball.top < prop.top < ball.bottom { places.push("behind") }
    if is_painted_last and ball.top < prop.bottom < ball.bottom { places.push("in front of") }
  }

  places
}

test "a place's picture has the ball there, and in no other place" {
  tab = open_hints()
  for relation in Relation.all {
    expect places_of_ball(tab, picture(relation.text)) == [relation.text]
  }
}

test "the strip has the right picture for a new word, and for both sides of a correction" {
  tab = resume(workers.meeting(:relation(:under)))
  expect tab.is_visible("New word") and places_of_ball(tab, ".word-card") == ["under"]
  carry_out(tab, Order { ..read_order(tab), place: "on the bench" })
  expect places_of_ball(tab, ".asked") == ["under"] and places_of_ball(tab, ".taken") == ["on"]
}

test "“put” has the arrow, which is all straight lines, and “the” has the hand, which isn't" {
  tab = open_hints()
  for word in ["put", "the"] {
    outline = tab.attribute(css("{picture(word)} path"), "d") else panic("an icon is one path")
    has_arcs = outline.lower_ascii().has('a')
    expect has_arcs == (word == "the")
  }
}
