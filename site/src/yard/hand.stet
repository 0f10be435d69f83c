// What the learner is holding. A piece can be dragged, or tapped and then sent somewhere by a
// second tap, which is also how the keyboard works.
import ../rules/round { Move }
import ../rules/scene { Piece, Spot }
import ./layout { Point, Target }

part proofs/gestures

// `from` is none for a piece in the store, and `index` is its place in its heap.
pub data Grip { piece: Piece, from: Spot?, index: Int }

// A pointer has slipped once it has gone this many pixels, across and down together. It then drags
// the piece that it pressed.
const slack = 6.0

// A press that stays within this many pixels of its start is still a tap, unless it moves a piece.
const tap_radius = 12.0

// A press that lasts this many milliseconds has rested.
const rest = 300.0

// `grip` is none on a patch or a pile that's empty.
data Press {
  target: Target,
  grip: Grip?,
  pointer: Int,
  start: Point,
  time: F64,
  has_slipped: Bool = false,
  may_be_tap: Bool = true,
}

pub type Hand {
  chosen: Grip? = none,
  press: Press? = none,
  // Where in the drawing the piece is being dragged.
  pub readonly dragged_to: Point? = none,
  // The browser may end a drag, or a tap that's been taken, with a click that mustn't count.
  ignores_click: Bool = false,
}

pub fn Hand.new() -> Hand {
  claim result.is_free()

  Hand {}
}

pub fn Hand.held(self) -> Grip? {
  if @dragged_to is none { @chosen } else { @press?.grip }
}

// A second finger is ignored while the first is down on a piece.
pub fn Hand.press_on(
  edit self,
  target: Target,
  grip: Grip?,
  pointer: Int,
  start: Point,
  time: F64,
) {
  if @press is some(press) and press.pointer != pointer and press.grip is not none { return }
  self = Hand { chosen: @chosen, press: Press { target, grip, pointer, start, time } }
}

// The pointer is at `position` in the window, which is `point` in the drawing.
pub fn Hand.follow(edit self, pointer: Int, position: Point, point: Point) {
  if edit @press is some(press) and press.pointer == pointer {
    (across, down) = (position.x - press.start.x, position.y - press.start.y)
    if across.abs() + down.abs() >= slack { press.has_slipped = true }
    if across * across + down * down > tap_radius * tap_radius { press.may_be_tap = false }
    if press.has_slipped and press.grip is not none {
      @dragged_to = point
      @ignores_click = true
    }
  }
}

pub fn Hand.rule_out_tap(edit self, pointer: Int) {
  if edit @press is some(press) and press.pointer == pointer { press.may_be_tap = false }
}

// Lets go over `target`. With no target, a dragged piece stays where it came from.
pub fn Hand.release(edit self, pointer: Int, target: Target?, time: F64) -> Move? {
  if @press?.pointer != pointer { return none }
  press = try @press.take()
  dragged = if @dragged_to.take() is none { none } else { press.grip }
  move = if dragged is some(grip) and target is some(end) { move_of(grip, end) } else { none }

  // A phone may send no click for a finger that has slipped or rested. Any other tap is left to its
  // click, which the page drops if it's the second half of a double tap on what the first laid.
  if move is none and press.may_be_tap and (press.has_slipped or time - press.time >= rest) {
    @ignores_click = true
    return @tap(press.target, press.grip, false)
  }

  if dragged is not none { @chosen = none }
  move
}

pub fn Hand.cancel(edit self, pointer: Int, time: F64) {
  @rule_out_tap(pointer)
  _ = @release(pointer, none, time)
}

// `grip` is the piece that was tapped, if there was one.
pub fn Hand.tap(edit self, target: Target, grip: Grip?, is_by_pointer: Bool) -> Move? {
  if (is_by_pointer and @ignores_click) or @dragged_to is not none { return none }
  earlier = @chosen.take()
  if earlier is some(chosen) and move_of(chosen, target) is some(move) { return move }
  if earlier != grip { @chosen = grip }
  none
}

pub fn Hand.let_go(edit self) {
  claim @is_free()

  self = Hand { ignores_click: @ignores_click }
}

fn move_of(grip: Grip, target: Target) -> Move? {
  to: Spot? = if target is :spot(spot) { spot } else { none }
  if to == grip.from { none } else { Move { piece: grip.piece, from: grip.from, to } }
}
