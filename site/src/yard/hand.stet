// What the learner is holding. A piece can be dragged, or tapped and then sent somewhere by a
// second tap, which is also how the keyboard works.
import ../rules/round { Move }
import ../rules/scene { Piece, Spot }
import ./layout { Point, Target }

part proofs/gestures

// `from` is none for a piece in the store, and `index` is its place in its heap.
pub data Grip { piece: Piece, from: Spot?, index: Int }

// A pointer has slipped once it has gone this many pixels, across and down together.
const slack = 6.0

// It has strayed once it's more than this many pixels from its start, in a straight line.
const tap_radius = 12.0

// A press that lasts this many milliseconds has rested.
const rest = 300.0

// How a pointer went down. `grip` is none on a patch or a pile that's empty.
data Press { target: Target, grip: Grip?, pointer: Int, start: Point, time: F64 }

// What the latest press has become. One that has slipped or strayed drags any piece that it
// pressed, to this point of the drawing.
type Gesture =
  | idle
  | steady(Press)
  // It's still a tap, unless it's let go where that moves its piece.
  | slipped(Press, Point)
  // It can't be a tap any more.
  | strayed(Press, Point)
  // It's over, and has been taken as a drag or a tap. So the browser's click for it mustn't count.
  | spent

fn Gesture.press(self) -> Press? {
  if self is :steady(press) | :slipped(press, _) | :strayed(press, _) { press } else { none }
}

pub data Drag { grip: Grip, point: Point }

// `chosen` is the piece that a tap has lifted.
pub type Hand { chosen: Grip? = none, gesture: Gesture = :idle }

pub fn Hand.new() -> Hand {
  claim result.is_free()

  Hand {}
}

pub fn Hand.drag(self) -> Drag? {
  :slipped(press, point) | :strayed(press, point) = @gesture else return none
  Drag { grip: try press.grip, point }
}

pub fn Hand.held(self) -> Grip? { @drag()?.grip else @chosen }

// A second finger is ignored while the first is down on a piece.
pub fn Hand.press_on(
  edit self,
  target: Target,
  grip: Grip?,
  pointer: Int,
  start: Point,
  time: F64,
) {
  if @gesture.press() is some(press) and press.pointer != pointer and press.grip is not none {
    return
  }

  @gesture = :steady(Press { target, grip, pointer, start, time })
}

// The pointer is at `position` in the window, which is `point` in the drawing.
pub fn Hand.follow(edit self, pointer: Int, position: Point, point: Point) {
  press = @press_by(pointer) else return
  (across, down) = (position.x - press.start.x, position.y - press.start.y)
  if @gesture is :strayed(_, _) or across * across + down * down > tap_radius * tap_radius {
    @gesture = :strayed(press, point)
  } else if @gesture is :slipped(_, _) or across.abs() + down.abs() >= slack {
    @gesture = :slipped(press, point)
  }
}

// The pointer is about to be let go outside the pile or patch that it pressed, which is no tap.
pub fn Hand.rule_out_tap(edit self, pointer: Int) {
  press = @press_by(pointer) else return
  match @gesture {
    :steady(_) => @gesture = :idle
    :slipped(_, point) => @gesture = :strayed(press, point)
    else => {}
  }
}

// Lets go over `target`. With no target, a dragged piece stays where it came from.
pub fn Hand.release(edit self, pointer: Int, target: Target?, time: F64) -> Move? {
  press = try @press_by(pointer)
  move = if @drag() is some(drag) and target is some(end) { move_of(drag.grip, end) } else { none }

  // A phone may send no click for a finger that has slipped or rested. Any other tap is left to its
  // click, which the page drops if it's the second half of a double tap on what the first laid.
  has_rested = @gesture is :steady(_) and time - press.time >= rest
  if move is none and (@gesture is :slipped(_, _) or has_rested) {
    @gesture = :spent
    return @lay_or_lift(press.target, press.grip)
  }

  @end_press()
  move
}

pub fn Hand.cancel(edit self, pointer: Int) {
  if @press_by(pointer) is not none { @end_press() }
}

// A click, or else a key. `grip` is the piece that was tapped, if there was one.
pub fn Hand.tap(edit self, target: Target, grip: Grip?, is_by_pointer: Bool) -> Move? {
  if (is_by_pointer and @gesture is :spent) or @drag() is not none { return none }
  @lay_or_lift(target, grip)
}

pub fn Hand.let_go(edit self) {
  claim @is_free()

  @chosen = none
  if @gesture.press() is not none { @end_press() }
}

fn Hand.press_by(self, pointer: Int) -> Press? {
  press = try @gesture.press()
  if press.pointer == pointer { press } else { none }
}

// A drag puts down any piece that a tap had lifted, however it ends.
fn Hand.end_press(edit self) {
  if @drag() is none { @gesture = :idle } else { self = Hand { gesture: :spent } }
}

// What a tap does. Tapping the piece that's lifted puts it down.
fn Hand.lay_or_lift(edit self, target: Target, grip: Grip?) -> Move? {
  earlier = @chosen.take()
  if earlier is some(chosen) and move_of(chosen, target) is some(move) { return move }
  if earlier != grip { @chosen = grip }
  none
}

fn move_of(grip: Grip, target: Target) -> Move? {
  to: Spot? = if target is :spot(spot) { spot } else { none }
  if to == grip.from { none } else { Move { piece: grip.piece, from: grip.from, to } }
}
