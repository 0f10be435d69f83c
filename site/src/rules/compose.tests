import ./judge { Mistake }
import ./words { course }
import ./workers { can_tempt }

fn having_met(count: Size) -> Progress {
  var progress = Progress()
  for word in course[..count] { progress.meet(word) }
  progress
}

fn text_at(position: Size) -> Text {
  var rng = random.new(1)
  compose(having_met(position), course[position], edit rng).instruction.text()
}

test "the first instructions are a single word" {
  expect text_at(0) == "Pipe" and text_at(1) == "Bucket"
}

test "each word of the course can be introduced with only the words before it" (seed: u32) {
  var rng = random.new(seed)
  for position, word in course {
    exercise = compose(having_met(position), word, edit rng)
    expect exercise.focus == word and exercise.instruction.has(word)
    expect exercise.instruction.words().all(said => course[..=position].has(said))
  }
}

// The mistakes that the judge can report for a word.
fn decoys_of(word: Word) -> List<Word> {
  course.filter(decoy => match (word, decoy) {
    (:size(size), :size(other)) => size != other and size.shape == other.shape
    else => decoy != word and decoy.kind() == word.kind()
  })
}

test "a misunderstood word's scene has the very decoy that it was taken for" {
  var rng = random.new(each(0..8))
  for position, word in course {
    if not word.is_scored() { continue }
    for decoy in decoys_of(word) {
      for met in [position + 1, course.size] {
        var progress = having_met(met)
        progress.miss(Mistake { word, taken_for: decoy })
        exercise = compose(progress, word, edit rng)
        expect exercise.instruction.has(word)
        expect exercise.scene.is_decoy(exercise.instruction, word, decoy)
          == can_tempt(progress, decoy)
      }
    }
  }
}

test "the answer isn't always in the same pile, or at the same landmark" {
  var rng = random.new(1), piles = Set<Int>(), bays = Set<Int>()
  for _ in 0..40 {
    exercise = compose(having_met(course.size), :size(:short), edit rng)
    piles.add(exercise.scene.stock.find_where(piece => piece.fits(exercise.instruction)) else -1)
    bays.add(exercise.scene.landmarks.find_where(it => it == exercise.instruction.landmark) else -1)
  }

  expect piles == Set.of([0, 1, 2, 3]) and bays == Set.of([0, 1])
}
