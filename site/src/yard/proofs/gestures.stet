// A piece can be moved in each of three ways, though the page gives the keys only a patch's last
// piece. The page doesn't call these functions. Each gives a hand the events of one gesture, in the
// order that a browser sends them, and returns its moves.
part of hand

// `under` is any piece that's already at the place where the move ends.
pub fn by_keys(edit hand: Hand, move: Move, index: Int, under: Grip?) -> List<Move> {
  proved require hand.is_free() and move.from != move.to
  claim result == [move] and hand.is_free()

  first = hand.tap(target_of(move.from), grip_for(move, index), false)
  second = hand.tap(target_of(move.to), under, false)
  made([first, second])
}

// A press at `start` that passes through `path`, and is let go after this many milliseconds. Its
// limits below are written out, so that a slip in the hand's own can't change them too.
pub data Stroke {
  pointer: Int,
  start: Point,
  path: List<Point>,
  duration: F64,
  ends_in_click: Bool,
}

// It stays within 12 pixels. The browser may send no click if it has slipped or rested.
spec fn Stroke.is_tap(self) -> Bool {
  @path.all(point => @is_near(point)) and (@ends_in_click or @duration >= 300.0 or @slips())
}

spec fn Stroke.slips(self) -> Bool { @path.any(point => @is_slip(point)) }

spec fn Stroke.is_near(self, point: Point) -> Bool {
  (across, down) = (point.x - @start.x, point.y - @start.y)
  across * across + down * down <= 144.0
}

spec fn Stroke.is_slip(self, point: Point) -> Bool {
  (point.x - @start.x).abs() + (point.y - @start.y).abs() >= 6.0
}

pub fn by_taps(
  edit hand: Hand,
  move: Move,
  index: Int,
  under: Grip?,
  first: Stroke,
  second: Stroke,
) -> List<Move> {
  proved require hand.is_free() and move.from != move.to
  proved require first.is_tap() and second.is_tap()

  // A tap that slips also drags the piece under it, so letting go would fetch that piece if it were
  // from another place. The page only gives a patch its own. A steady tap drags nothing.
  proved require if second.slips() and under is some(grip) { grip.from == move.to }

  claim result == [move] and hand.is_free()

  (a, b) = tap_at(edit hand, target_of(move.from), grip_for(move, index), first)
  (c, d) = tap_at(edit hand, target_of(move.to), under, second)
  made([a, b, c, d])
}

fn tap_at(edit hand: Hand, target: Target, grip: Grip?, stroke: Stroke) -> (Move?, Move?) {
  proved require hand.gesture.press() is none and stroke.is_tap()
  proved require if stroke.slips() and grip is some(pressed) { target == target_of(pressed.from) }

  // It lays the piece that was lifted, just once, or else lifts its own.
  spec laid = if old hand.chosen is some(chosen) { move_of(chosen, target) } else { none }
  claim result == (laid, none) or result == (none, laid)
  claim hand.chosen == if laid is none and old hand.chosen != grip { grip } else { none }
  claim hand.gesture.press() is none

  hand.press_on(target, grip, stroke.pointer, stroke.start, 0.0)
  for at, point in stroke.path {
    invariant hand.chosen == old hand.chosen
    invariant identical(
      hand.gesture.press(),
      some(Press { target, grip, pointer: stroke.pointer, start: stroke.start, time: 0.0 }),
    )
    invariant if stroke.path[..at].any(it => stroke.is_slip(it)) {
      hand.gesture is :slipped(_, _)
    } else {
      hand.gesture is :steady(_)
    }

    hand.follow(stroke.pointer, point, point)
  }

  lift = hand.release(stroke.pointer, target, stroke.duration)
  (lift, if stroke.ends_in_click { hand.tap(target, grip, true) } else { none })
}

// The browser ends the drag with a click on the piece.
pub fn by_dragging(
  edit hand: Hand,
  move: Move,
  index: Int,
  start: Point,
  end: Point,
  duration: F64,
) -> List<Move> {
  proved require hand.is_free() and move.from != move.to
  proved require (end.x - start.x).abs() + (end.y - start.y).abs() >= 6.0
  claim result == [move] and hand.is_free()

  hand.press_on(target_of(move.from), grip_for(move, index), 1, start, 0.0)
  hand.follow(1, end, end)
  drop = hand.release(1, target_of(move.to), duration)
  click = hand.tap(target_of(move.from), grip_for(move, index), true)
  made([drop, click])
}

// Nothing is chosen, and no finger is down.
pub spec fn Hand.is_free(self) -> Bool { @chosen is none and @gesture.press() is none }

fn grip_for(move: Move, index: Int) -> Grip { Grip { piece: move.piece, from: move.from, index } }

fn target_of(end: Spot?) -> Target {
  if end is some(spot) { :spot(spot) } else { :store }
}

fn made(moves: [Move?]) -> List<Move> { moves.filter_map(move => move) }
