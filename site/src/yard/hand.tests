import ../rules/samples { behind_mixer, long_pipe, short_pipe }

const pipe = Grip { piece: short_pipe, from: none, index: 5 }
const delivery = Move { piece: short_pipe, from: none, to: behind_mixer }

fn at(x: F64) -> Point { Point { x, y: 0.0 } }

fn dragging() -> Hand {
  var hand = Hand()
  hand.press_on(:store, pipe, 1, at(0.0), 0.0)
  hand.follow(1, at(50.0), at(50.0))
  hand
}

test "a drag makes one move, and the click that ends it picks nothing up" {
  var hand = dragging()
  expect hand.release(1, :spot(behind_mixer), 100.0) == delivery
  expect hand.release(1, :spot(behind_mixer), 100.0) is none
  expect hand.tap(:store, pipe, true) is none and hand.held() is none
}

test "a shaky tap is still a tap" {
  var hand = Hand()
  hand.press_on(:store, pipe, 1, at(0.0), 0.0)
  hand.follow(1, at(3.0), at(3.0))
  expect hand.release(1, :store, 100.0) is none and hand.tap(:store, pipe, true) is none
  expect hand.tap(:spot(behind_mixer), none, true) == delivery
  expect hand.held() is none
}

test "tapping another pile changes the choice, and tapping the same one drops it" {
  var hand = Hand()
  other = Grip { ..pipe, piece: long_pipe }
  for grip in [pipe, other] { _ = hand.tap(:store, grip, true) }
  expect hand.held() == other
  _ = hand.tap(:store, other, true)
  expect hand.held() is none
}

test "a second finger can't take over a drag, or end it" {
  var hand = dragging()
  hand.press_on(:store, Grip { ..pipe, piece: long_pipe }, 2, at(9.0), 0.0)
  hand.follow(2, at(90.0), at(90.0))
  expect hand.release(2, :spot(:mat), 100.0) is none and hand.drag()?.point == at(50.0)
  expect hand.release(1, :spot(behind_mixer), 100.0) == delivery
}

test "a drag that's called off moves nothing" {
  var hand = dragging()
  hand.let_go()
  expect hand.release(1, :spot(behind_mixer), 100.0) is none
    and hand.tap(:store, pipe, true) is none
  expect hand.held() is none
}

test "a press that the browser cancels isn't a tap" {
  var hand = Hand()
  hand.press_on(:store, pipe, 1, at(0.0), 0.0)
  hand.follow(1, at(8.0), at(8.0))
  hand.cancel(1)
  expect hand.held() is none and hand.drag() is none
}

test "a finger that rests on an empty patch doesn't stop another from dragging" {
  var hand = Hand()
  hand.press_on(:spot(:mat), none, 2, at(9.0), 0.0)
  hand.press_on(:store, pipe, 1, at(0.0), 0.0)
  hand.follow(1, at(50.0), at(50.0))
  expect hand.release(1, :spot(behind_mixer), 100.0) == delivery
}

test "a drag puts down the piece that a tap had lifted, wherever it ends" {
  var hand = Hand()
  _ = hand.tap(:store, Grip { ..pipe, piece: long_pipe }, true)
  hand.press_on(:store, pipe, 1, at(0.0), 0.0)
  hand.follow(1, at(50.0), at(50.0))
  _ = hand.release(1, each(some(Target.store), some(Target.spot(behind_mixer)), none), 100.0)
  expect hand.held() is none
}
