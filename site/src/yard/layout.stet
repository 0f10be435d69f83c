// Where everything is in the drawing of the yard, in the drawing's own units.
import ../rules/scene { Patch, Piece, Scene, Spot }
import ../rules/words { Landmark, has_room }

part proofs/room

pub data Point { x: F64, y: F64 }

pub data Area { x: F64, y: F64, width: F64, height: F64 }

pub fn Area.center(self) -> Point { Point { x: @x + @width / 2.0, y: @y + @height / 2.0 } }

fn Area.moved_by(self, offset: Point) -> Area {
  Area { ..self, x: @x + offset.x, y: @y + offset.y }
}

// This is zero for a point inside the area.
fn Area.distance_to(self, point: Point) -> F64 {
  across = max(0.0, max(@x - point.x, point.x - @x - @width))
  down = max(0.0, max(@y - point.y, point.y - @y - @height))
  (across * across + down * down).sqrt()
}

// Each landmark stands in a bay of its own, with its patches around it.
pub const bay_width = 520.0
pub const bay_height = 320.0
pub const store_height = 140.0
const sky_height = 96.0

// The next three are measured from the corner of a bay.
const mat_area = Area { x: 110.0, y: 110.0, width: 300.0, height: 140.0 }
const landmark_body = Area { x: 146.0, y: 98.0, width: 228.0, height: 146.0 }

table patch_area(landmark: Landmark, patch: Patch) -> Area {
  _      | :back  => Area { x: 130.0, y: 36.0, width: 260.0, height: 56.0 }
  _      | :left  => Area { x: 12.0, y: 164.0, width: 126.0, height: 76.0 }
  _      | :right => Area { x: 382.0, y: 164.0, width: 126.0, height: 76.0 }
  _      | :below => Area { x: 152.0, y: 194.0, width: 216.0, height: 50.0 }
  :truck | :top   => Area { x: 152.0, y: 118.0, width: 216.0, height: 44.0 }
  _      | :top   => Area { x: 152.0, y: 126.0, width: 216.0, height: 40.0 }
  _      | :front => Area { x: 130.0, y: 256.0, width: 260.0, height: 58.0 }
}

// The bays are side by side under a strip of sky. In a tall window, they're one above the other.
// `any_side_will_do` is true when the instruction names a landmark but no relation to it.
pub data Layout { scene: Scene, is_tall: Bool, any_side_will_do: Bool = false }

fn Layout.is_stacked(self) -> Bool { @is_tall and @scene.landmarks.size > 1 }

pub fn Layout.horizon(self) -> F64 {
  if @is_stacked() { 0.0 } else { sky_height }
}

pub fn Layout.width(self) -> F64 {
  if @is_tall { bay_width + 40.0 } else { 2.0 * bay_width }
}

pub fn Layout.store_top(self) -> F64 {
  @horizon() + if @is_stacked() { 2.0 * bay_height } else { bay_height }
}

pub fn Layout.height(self) -> F64 { @store_top() + store_height }

// The top left corner of the bay that has this landmark, or else the mat.
pub fn Layout.bay(self, landmark: Landmark?) -> Point {
  centered = Point { x: (@width() - bay_width) / 2.0, y: @horizon() }
  index = @scene.landmarks.find_where(it => it == landmark) else return centered
  if @is_tall {
    return Point { ..centered, y: @horizon() + F64(index) * bay_height }
  }

  Point { x: F64(index) * bay_width, y: @horizon() }
}

fn spots_by(landmark: Landmark) -> List<Spot> {
  claim every patch: Patch {
    result.has(:by(landmark, patch)) == has_room(landmark, patch.relation)
  }

  claim every spot in result { spot is :by(beside, _) and beside == landmark }

  Patch.all
    .filter(patch => has_room(landmark, patch.relation))
    .map(patch => Spot.by(landmark, patch))
}

pub fn Layout.spots(self) -> List<Spot> {
  claim every spot: Spot { result.has(spot) == @scene.has_spot(spot) }

  if @scene.landmarks.is_empty() { [:mat] } else { @scene.landmarks.flat_map(it => spots_by(it)) }
}

pub fn Layout.area(self, spot: Spot) -> Area {
  match spot {
    :mat => mat_area.moved_by(@bay(none))
    :by(landmark, patch) => patch_area(landmark, patch).moved_by(@bay(landmark))
  }
}

// Where the store keeps its pile with this index.
pub fn Layout.shelf(self, index: Size) -> Area {
  piles = F64(max(1, @scene.stock.size))
  width = min(200.0, @width() / piles)
  x = (@width() - width * piles) / 2.0 + width * F64(index)
  Area { x, y: @store_top() + 10.0, width, height: store_height - 24.0 }
}

// Turns a position in an element of this size into a point of the drawing, which is centered in the
// element and as large as fits.
pub fn Layout.point_at(self, position: Point, width: F64, height: F64) -> Point {
  scale = min(width / @width(), height / @height())
  Point {
    x: (position.x - width / 2.0) / scale + @width() / 2.0,
    y: (position.y - height / 2.0) / scale + @height() / 2.0,
  }
}

pub type Target = store | spot(Spot)

// Where a piece lands if it's let go at this point. Nobody has to hit a patch exactly, since the
// nearest one takes it. But where the side matters, a piece that's dropped on a mixer's drum
// mustn't slide into a place that the learner never chose, so it lands nowhere, and nor does one
// that's dropped in the sky.
pub fn Layout.target_at(self, point: Point) -> Target? {
  if point.y >= @store_top() { return :store }
  if point.y < @horizon() { return none }
  nearest = try @spots().min_by(spot => @area(spot).distance_to(point))
  if @any_side_will_do { return :spot(nearest) }
  is_on_landmark = @scene.landmarks.any(landmark => {
    landmark_body.moved_by(@bay(landmark)).distance_to(point) == 0.0
  })

  is_part_of_landmark =
    nearest is :by(_, :top | :below) and @area(nearest).distance_to(point) < 20.0
  if is_on_landmark and not is_part_of_landmark { none } else { :spot(nearest) }
}
