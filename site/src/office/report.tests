import ../rules/judge { Mistake }

fn having_missed(words: [Word]) -> Progress {
  var progress = Progress()
  for word in words {
    progress.meet(word)
    progress.miss(Mistake { word, taken_for: none })
  }

  progress
}

test "a word that trips two workers ranks above one that trips a single worker often" {
  (pipe, under) = (Word.thing(:pipe), Word.relation(:under))
  crew_progress = [having_missed([pipe, pipe, pipe, under]), having_missed([under]), Progress()]
  expect hard_words(crew_progress) == [
    HardWord { word: under, workers: 2, mistakes: 2 },
    HardWord { word: pipe, workers: 1, mistakes: 3 },
  ]
  expect hard_words([]).is_empty()
}
