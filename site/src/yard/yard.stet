// The drawn yard, where the learner moves pieces between the store and the patches.
import ../art/landmarks { LandmarkArt }
import ../art/pieces { PieceArt }
import ../art/scenery { Ground, Skyline, Slab, Surroundings }
import ../rules/round { Move, Round }
import ../rules/words { Landmark }
import ./hand { Drag, Hand }
import ./heap
import ./layout { Layout, Point }
import ./places { Patch, Pile, Touch, spot_label }
import ./pointer { Pointer }

// `suggestion` is a move to act out for the learner.
pub view Yard(round: Round, is_tall: Bool, suggestion: Move?, on.move: Move) {
  var grasp = Hand()
  live plan = Layout {
    scene: round.scene(),
    is_tall,
    any_side_will_do: round.instruction().relation is none,
  }

  live held = @grasp.held()
  live aim = if @grasp.drag() is some(drag) { @plan.target_at(drag.point) } else { none }

  // Clear, or a move in another tab, can take away the piece that's held.
  task let_go_when_the_yard_changes {
    restart on round.arrangement, round.is_done

    @grasp.let_go()
  }

  fn point_of(event: PointerEvent) -> Point {
    @plan.point_at(Point { x: event.x, y: event.y }, event.width, event.height)
  }

  fn handle(touch: Touch) {
    if round.is_done { return }
    match touch {
      :press(target, grip, pointer, at, time) => @grasp.press_on(target, grip, pointer, at, time)
      :slip_off(pointer) => @grasp.rule_out_tap(pointer)
      :tap(target, grip, is_by_pointer) => send(@grasp.tap(target, grip, is_by_pointer))
    }
  }

  fn send(move: Move?) {
    if move is some(made) { on.move(made) }
  }

  <svg
    class="yard"
    class.holding={@held is not none}
    class.done={round.is_done}
    viewBox="0 0 {@plan.width()} {@plan.height()}"
    role="group"
    aria-label="The yard"
    on.pointermove={@grasp.follow(event.id, places.window_position(event), point_of(event))}
    on.pointerup={send(
      @grasp.release(event.id, @plan.target_at(point_of(event)), event.time_stamp)
    )}
    on.pointercancel={@grasp.cancel(event.id)}
    on.pointerleave={@grasp.cancel(event.id)}
    on.keydown.escape={@grasp.let_go()}
  >
    <Backdrop plan={@plan}/>
    for index, piece in @plan.scene.stock key index {
      <Pile
        piece={piece}
        count={round.left_in_store(piece)}
        shelf={@plan.shelf(index)}
        held={@held}
        on.touch={handle(value)}
      />
    }
    for spot in @plan.spots() key spot_label(spot) {
      <Patch
        round={round}
        spot={spot}
        area={@plan.area(spot)}
        held={@held}
        is_aimed_at={@aim == :spot(spot)}
        on.touch={handle(value)}
      />

      // A landmark is drawn over the patch behind it, and under all the others.
      if spot is :by(landmark, :back) {
        <Standing landmark={landmark} corner={@plan.bay(landmark)}/>
      }
    }
    if suggestion is some(move) { <Pointer move={move} plan={@plan}/> }
    if @grasp.drag() is some(Drag { grip, point }) {
      <g
        class="dragged"
        transform="translate({point.x} {point.y + heap.slot_of(grip.piece).height / 2.0})"
      >
        <PieceArt piece={grip.piece}/>
      </g>
    }
  </svg>
}

view Backdrop(plan: Layout) {
  live middle = plan.width() / 2.0

  <g aria-hidden="true">
    <g transform="translate({@middle} {plan.horizon()})"><Skyline/><Ground/></g>
    // A bay that's lower down has its own fence, or its back would be the front of the one above.
    for landmark in plan.scene.landmarks if plan.bay(landmark).y > plan.horizon() {
      <g transform="translate({@middle} {plan.bay(landmark).y})"><Ground/></g>
    }
    <g transform="translate({@middle} {plan.store_top()})"><Slab/></g>
    if plan.scene.landmarks.is_empty() {
      <g transform="translate({plan.bay(none).x} {plan.horizon()})"><Surroundings/></g>
    }
  </g>
}

view Standing(landmark: Landmark, corner: Point) {
  <g
    class="landmark"
    transform="translate({corner.x} {corner.y})"
    role="img"
    aria-label={landmark.name}
  >
    <LandmarkArt landmark={landmark}/>
  </g>
}
