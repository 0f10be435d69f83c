// A piece can be moved in each of three ways, though the page gives the keys only a patch's last
// piece. The page doesn't call these functions. Each gives a hand the events of one gesture, in the
// order that a browser sends them, and returns its moves.
part of hand

// `under` is any piece that's already at the place where the move ends.
pub fn by_keys(edit hand: Hand, move: Move, index: Int, under: Grip?) -> List<Move> {
  proved require hand.is_free() and move.from != move.to
  claim result == [move] and hand.is_free()

  first = hand.tap(target_of(move.from), grip_for(move, index), false)
  second = hand.tap(target_of(move.to), under, false)
  made([first, second])
}

// A press at `start` that passes through `path` and is let go. The browser may not follow it with a
// click, if a finger has slipped or rested.
pub data Stroke { start: Point, path: List<Point>, ends_in_click: Bool }

spec fn Stroke.stays_near(self) -> Bool {
  every point in @path {
    (across, down) = (point.x - @start.x, point.y - @start.y)
    across * across + down * down <= 144.0
  }
}

pub fn by_taps(
  edit hand: Hand,
  move: Move,
  index: Int,
  under: Grip?,
  first: Stroke,
  second: Stroke,
) -> List<Move> {
  proved require hand.is_free() and move.from != move.to
  proved require first.stays_near() and second.stays_near()
  claim result == [move] and hand.is_free()

  (a, b) = tap_at(edit hand, target_of(move.from), grip_for(move, index), first)
  (c, d) = tap_at(edit hand, target_of(move.to), under, second)
  made([a, b, c, d])
}

fn tap_at(edit hand: Hand, target: Target, grip: Grip?, stroke: Stroke) -> (Move?, Move?) {
  hand.press_on(grip, 1, stroke.start)
  for point in stroke.path { hand.follow(1, point, point) }
  lift = hand.release(1, target)
  (lift, if stroke.ends_in_click { hand.tap(target, grip, true) } else { none })
}

// The browser ends the drag with a click on the piece.
pub fn by_dragging(
  edit hand: Hand,
  move: Move,
  index: Int,
  start: Point,
  end: Point,
) -> List<Move> {
  proved require hand.is_free() and move.from != move.to
  proved require (end.x - start.x).abs() + (end.y - start.y).abs() >= 6.0
  claim result == [move] and hand.is_free()

  hand.press_on(grip_for(move, index), 1, start)
  hand.follow(1, end, end)
  drop = hand.release(1, target_of(move.to))
  click = hand.tap(target_of(move.from), grip_for(move, index), true)
  made([drop, click])
}

// Nothing is chosen, and no finger is down.
pub spec fn Hand.is_free(self) -> Bool {
  @chosen is none and @press is none and @dragged_to is none
}

fn grip_for(move: Move, index: Int) -> Grip { Grip { piece: move.piece, from: move.from, index } }

fn target_of(end: Spot?) -> Target {
  if end is some(spot) { :spot(spot) } else { :store }
}

fn made(moves: [Move?]) -> List<Move> { moves.filter_map(move => move) }
