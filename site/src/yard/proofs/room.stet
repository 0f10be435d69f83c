// Each of a scene's patches and piles has room of its own in the drawing, in either layout.
part of layout

pub proof fn each_patch_has_room(layout: Layout, spot: Spot, other: Spot) {
  require layout.scene.fits_the_yard()
  require layout.scene.has_spot(spot) and layout.scene.has_spot(other)

  spec area = layout.area(spot)
  claim area.is_modest()
  claim area.width >= 120.0 and area.height >= 40.0
  claim area.is_within(0.0, layout.width(), layout.horizon(), layout.store_top() - 2.0)
  claim spot == other or area.is_apart_from(layout.area(other), 2.0)
}

// A patch is where its word says, so that what looks right to a worker is what's accepted.
pub proof fn each_patch_is_where_its_word_says(layout: Layout, landmark: Landmark, patch: Patch) {
  require layout.scene.fits_the_yard() and layout.scene.has_spot(:by(landmark, patch))

  spec area = layout.area(:by(landmark, patch))
  spec body = landmark_body.moved_by(layout.bay(landmark))
  spec (left, right) = (body.x, body.x + body.width)
  spec (top, middle, foot) = (body.y, body.center().y, body.y + body.height)
  claim match patch.relation {
    :behind => area.is_within(left - 20.0, right + 20.0, top - 80.0, top)
    :in_front_of => area.is_within(left - 20.0, right + 20.0, foot, foot + 80.0)
    :next_to => area.is_within(left - 140.0, left, top, foot)
      or area.is_within(right, right + 140.0, top, foot)
    :on => area.is_within(left, right, top, middle)
    :under => area.is_within(left, right, middle, foot)
  }
}

// The shelves touch each other and the drawing's edges, so this allows a hundredth for rounding.
pub proof fn each_pile_has_room(layout: Layout, index: Size, other: Size) {
  require layout.scene.fits_the_yard()
  require index < layout.scene.stock.size and other < layout.scene.stock.size

  spec shelf = layout.shelf(index)
  claim shelf.width >= 120.0 and shelf.height >= 40.0
  claim shelf.is_within(-0.01, layout.width() + 0.01, layout.store_top(), layout.height()) by {
    cases layout.is_tall, layout.scene.stock.size, index
  }

  claim if index < other { shelf.x + shelf.width <= layout.shelf(other).x + 0.01 } by {
    cases layout.is_tall, layout.scene.stock.size, index, other
  }
}

pub proof fn a_drop_on_a_patch_lands_there(layout: Layout, spot: Spot, point: Point) {
  require layout.scene.fits_the_yard() and layout.scene.has_spot(spot)
  require layout.area(spot).has(point)
  claim layout.target_at(point) == :spot(spot)

  each_patch_has_room(layout, spot, spot)
  prove layout.horizon() <= point.y < layout.store_top()
  prove layout.area(spot).distance_to(point) == 0.0
  prove every other in layout.spots() {
    other == spot or layout.area(other).distance_to(point) >= 0.5
  } by {
    each_patch_has_room(layout, spot, other)
    each_patch_has_room(layout, other, spot)
    keeps_its_distance(layout.area(spot), layout.area(other), point)
  }

  prove layout.spots().min_by(other => layout.area(other).distance_to(point)) == spot
  if spot is not :by(_, :top | :below) {
    prove every landmark in layout.scene.landmarks {
      landmark_body.moved_by(layout.bay(landmark)).distance_to(point) >= 0.5
    } by {
      is_clear_of_landmarks(layout, spot, landmark)
      keeps_its_distance(layout.area(spot), landmark_body.moved_by(layout.bay(landmark)), point)
    }
  }
}

proof fn is_clear_of_landmarks(layout: Layout, spot: Spot, landmark: Landmark) {
  require layout.scene.fits_the_yard() and layout.scene.has_spot(spot)
  require layout.scene.landmarks.has(landmark) and spot is not :by(_, :top | :below)

  spec body = landmark_body.moved_by(layout.bay(landmark))
  claim body.is_modest() and layout.area(spot).is_apart_from(body, 2.0)
}

proof fn keeps_its_distance(area: Area, other: Area, point: Point) {
  require area.is_modest() and other.is_modest()
  require area.has(point)
  claim if area.is_apart_from(other, 2.0) { other.distance_to(point) >= 0.5 }

  prove -1.0 <= point.x <= 4001.0 and -1.0 <= point.y <= 4001.0

  spec across = max(0.0, max(other.x - point.x, point.x - other.x - other.width))
  spec down = max(0.0, max(other.y - point.y, point.y - other.y - other.height))
  prove 0.0 <= across <= 5000.0 and 0.0 <= down <= 5000.0
  if area.is_apart_from(other, 2.0) {
    prove across >= 1.0 or down >= 1.0
    if across >= 1.0 {
      prove across * across + down * down >= 0.9
    } else {
      prove across * across + down * down >= 0.9
    }
  }
}

spec fn Area.is_modest(self) -> Bool {
  0.0 <= @x <= 2000.0
    and 0.0 <= @y <= 2000.0
    and 0.0 <= @width <= 2000.0
    and 0.0 <= @height <= 2000.0
}

spec fn Area.has(self, point: Point) -> Bool {
  @x <= point.x and point.x - @x <= @width and @y <= point.y and point.y - @y <= @height
}

spec fn Area.is_within(self, left: F64, right: F64, top: F64, bottom: F64) -> Bool {
  left <= @x and @x + @width <= right and top <= @y and @y + @height <= bottom
}

spec fn Area.is_apart_from(self, other: Area, gap: F64) -> Bool {
  @x + @width + gap <= other.x
    or other.x + other.width + gap <= @x
    or @y + @height + gap <= other.y
    or other.y + other.height + gap <= @y
}
