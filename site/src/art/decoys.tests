// A worker has only the drawing to tell a thing or a landmark from its decoy.
import test_tabs { BrowserTab, css }
import ../pages { carry, open_hints, resume }
import ../rules/instruction { Instruction }
import ../rules/samples { busy_yard }
import ../rules/scene { Piece, Scene }
import ../rules/words { Landmark, Scale, Thing, Word, course }
import ../rules/workers
import ./boxes { measure, measure_each, shape }
import ./word_picture { picture }

with test_tabs

// The color that each is known by. Shapes alone wouldn't show that two drawings had changed places.
table paint(word: Str) -> Str {
  "pipe"     => "#2f86d0"
  "plank"    => "#e0a257"
  "ladder"   => "#d8402f"
  "chain"    => "#8d99a4"
  "bucket"   => "#2fa36b"
  "brick"    => "#c24f30"
  "cone"     => "#ff6a1a"
  "bag"      => "#f4efe2"
  "mixer"    => "#f47b20"
  "truck"    => "#2ba3c9"
  "bench"    => "#d99a52"
  "scaffold" => "#aeb9c2"
  "cabin"    => "#f6f3ea"
  else       => ""
}

// `outline` has the edges of each part, as fractions of the whole, so size and color don't count.
data Sighting { word: Word, outline: List<F64> }

// Expects a drawing to have this word's color, and that of no other word of its kind.
fn look_at(tab: BrowserTab, art: Str, word: Word) -> Sighting {
  kin = course.filter(other => other.kind() == word.kind())
  expect kin.filter(it => tab.count(css("{art} [fill='{paint(it.text())}']")) > 0) == [word]

  whole = measure(tab, "{art} {shape}")
  var outline = List<F64>()
  for part in measure_each(tab, "{art} {shape}") {
    for x in [part.left, part.right] { outline.push((x - whole.left) / whole.width()) }
    for y in [part.top, part.bottom] { outline.push((y - whole.top) / whole.height()) }
  }

  Sighting { word, outline }
}

fn are_alike(one: [F64], other: [F64]) -> Bool {
  one.size == other.size
    and List.filled_by(one.size, at => (one[at] - other[at]).abs()).all(gap => gap < 0.1)
}

fn expect_no_twins(seen: [Sighting]) {
  for one in seen {
    for other in seen {
      expect one.word == other.word or not are_alike(one.outline, other.outline)
    }
  }
}

test "each thing has a shape and a color of its own, in either size, in the store and the yard" {
  set_time_limit(2m)
  var seen = List<Sighting>()
  for thing in Thing.all {
    stock = Scale.all.map(scale => Piece { thing, scale })
    tab = resume(workers.facing(Instruction { thing }, Scene { stock, landmarks: [] }))
    for piece in stock {
      name = "{piece.size().name} {thing.name}"
      carry(tab, name, "on the mat")
      for art in ["[aria-label='Store: {name}'] .piece:last-child .body", ".patch .body"] {
        seen.push(look_at(tab, art, :thing(thing)))
      }

      tab.click("Clear")
    }

    tab.close()
  }

  expect_no_twins(seen)
}

test "each landmark has a shape and a color of its own, whether it's named or is the decoy" {
  set_time_limit(2m)
  var seen = List<Sighting>()
  for position, named in Landmark.all {
    landmarks: List<Landmark> = [named, Landmark.all[(position + 1) % Landmark.all.size]]
    said = Instruction { thing: :pipe, landmark: named }
    tab = resume(workers.facing(said, Scene { ..busy_yard, landmarks }))
    for landmark in landmarks {
      seen.push(look_at(tab, ".landmark[aria-label={landmark.name}]", :landmark(landmark)))
    }

    tab.close()
  }

  expect_no_twins(seen)
}

test "the picture for a thing or a landmark is of that one, and like no other" {
  tab = open_hints()
  var seen = List<Sighting>()
  for word in course {
    if word is :thing(_) | :landmark(_) { seen.push(look_at(tab, picture(word.text()), word)) }
  }

  expect_no_twins(seen)
}
