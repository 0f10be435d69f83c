import ../rules/samples { busy_yard }

const wide = Layout { scene: busy_yard, is_tall: false }

fn landing(x: F64, y: F64) -> Target? { wide.target_at(Point { x, y }) }

test "a piece that's dropped on a patch lands there" (
  first: Landmark,
  second: Landmark,
  is_tall: Bool,
) {
  landmarks: List<Landmark> = if first == second { [] } else { [first, second] }
  layout = Layout { scene: Scene { ..busy_yard, landmarks }, is_tall }
  for spot in layout.spots() {
    expect layout.scene.has_spot(spot)
    expect layout.target_at(layout.area(spot).center()) == :spot(spot)
  }

  expect layout.target_at(layout.shelf(0).center()) == :store
}

test "a piece that's dropped on open ground goes to the nearest patch" {
  expect landing(260.0, 100.0) == :spot(:by(:mixer, :back))
  expect landing(510.0, 240.0) == :spot(:by(:mixer, :right))
  expect landing(530.0, 240.0) == :spot(:by(:truck, :left))
}

test "a piece can't land on the mixer's drum, on the truck's cab or in the sky" {
  expect landing(260.0, 210.0) is none and landing(780.0, 310.0) is none
  expect landing(260.0, 50.0) is none
}

test "a position allows for the margins around the drawing" {
  // The drawing is 1040 by 556, so here it's half size, with 100 to spare on each side.
  expect wide.point_at(Point { x: 110.0, y: 20.0 }, 720.0, 278.0) == Point { x: 20.0, y: 40.0 }
}
