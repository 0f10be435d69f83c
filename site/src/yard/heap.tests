import ../rules/samples { long_pipe, short_pipe, small_bucket }

const patch = Area { x: 0.0, y: 0.0, width: 126.0, height: 112.0 }

fn feet(pieces: [Piece], headroom: F64) -> List<(F64, F64)> {
  arrange(pieces, patch, headroom).map(foot => (foot.x, foot.y))
}

test "a row is centered, and the next stands on it" {
  expect feet(List.filled(4, small_bucket), 99.0)
    == [(29.0, 100.0), (63.0, 100.0), (97.0, 100.0), (63.0, 72.0)]
}

test "two short pipes never lie end to end in one long pipe's room" {
  expect feet([short_pipe, short_pipe], 99.0) == [(63.0, 100.0), (63.0, 82.0)]
}

test "a high heap closes up to fit" {
  expect feet(List.filled(3, long_pipe), 18.0) == [(63.0, 100.0), (63.0, 91.0), (63.0, 82.0)]
}

test "every piece gets a place of its own" (pieces: List<Piece>) {
  places = feet(pieces, 40.0)
  expect places.size == pieces.size
  expect places.all(place => places.count(other => other == place) == 1)
}
