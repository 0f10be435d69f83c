// A piece can be moved in each of three ways, though the page gives the keys only a patch's last
// piece. The page doesn't call these functions. Each gives a hand the events of one gesture, in the
// order that a browser sends them, and returns its moves.
part of hand

// `under` is any piece that's already at the place where the move ends.
pub fn by_keys(edit hand: Hand, move: Move, index: Int, under: Grip?) -> List<Move> {
  proved require hand.is_free() and move.from != move.to
  claim result == [move] and hand.is_free()

  first = hand.tap(target_of(move.from), grip_for(move, index), false)
  second = hand.tap(target_of(move.to), under, false)
  made([first, second])
}

pub fn by_taps(edit hand: Hand, move: Move, index: Int, under: Grip?, at: Point) -> List<Move> {
  proved require hand.is_free() and move.from != move.to
  claim result == [move] and hand.is_free()

  hand.press_on(grip_for(move, index), 1, at)
  first_lift = hand.release(1, target_of(move.from))
  first = hand.tap(target_of(move.from), grip_for(move, index), true)
  hand.press_on(under, 2, at)
  second_lift = hand.release(2, target_of(move.to))
  second = hand.tap(target_of(move.to), under, true)
  made([first_lift, first, second_lift, second])
}

// The browser ends the drag with a click on the piece.
pub fn by_dragging(
  edit hand: Hand,
  move: Move,
  index: Int,
  start: Point,
  end: Point,
) -> List<Move> {
  proved require hand.is_free() and move.from != move.to
  proved require (end.x - start.x).abs() + (end.y - start.y).abs() >= 6.0
  claim result == [move] and hand.is_free()

  hand.press_on(grip_for(move, index), 1, start)
  hand.follow(1, end, end)
  drop = hand.release(1, target_of(move.to))
  click = hand.tap(target_of(move.from), grip_for(move, index), true)
  made([drop, click])
}

// Nothing is chosen, and no finger is down.
pub spec fn Hand.is_free(self) -> Bool {
  @chosen is none and @press is none and @dragged_to is none
}

fn grip_for(move: Move, index: Int) -> Grip { Grip { piece: move.piece, from: move.from, index } }

fn target_of(end: Spot?) -> Target {
  if end is some(spot) { :spot(spot) } else { :store }
}

fn made(moves: [Move?]) -> List<Move> { moves.filter_map(move => move) }
