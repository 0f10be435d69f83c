const pipe = Word.thing(:pipe)
const bucket = Word.thing(:bucket)

// The first words of the course have been met, and each has the credits that are given.
fn with_credits(credits: [Int]) -> Progress {
  var progress = Progress()
  for index, count in credits {
    progress.meet(course[index])
    for _ in 0..count { progress.credit([course[index]]) }
  }

  progress
}

test "three credits in a row learn a word, and a mistake undoes that" {
  expect with_credits([2]).standing(pipe) == :learning
  var progress = with_credits([3])
  expect progress.standing(pipe) == :learned and progress.standing(bucket) == :unmet
  progress.miss(Mistake { word: pipe, taken_for: bucket })
  expect progress.standing(pipe) == :mixed_up and progress.learned_count() == 0
  expect progress.record(pipe) is Record { credits: 3, misses: 1, streak: 0, .. }
}

test "new words come in the course's order, but wait while two have no credit" {
  expect Progress().next_focus(none) == pipe
  expect with_credits([0]).next_focus(pipe) == bucket
  expect with_credits([0, 0]).next_focus(bucket) == pipe
  expect with_credits([1, 0]).next_focus(pipe) == :number(:one)
}

test "new words wait while five are still being learned" {
  expect with_credits([2, 1, 2, 2, 2]).next_focus(none) == bucket
  expect with_credits([3, 1, 2, 2, 2]).next_focus(none) == :the
}

test "a misunderstood word comes back at once with its hint, and after a rest without it" {
  var progress = with_credits([3, 3])
  progress.miss(Mistake { word: bucket, taken_for: pipe })
  expect progress.next_focus(bucket) == bucket

  progress.advance_review(bucket, false)
  expect progress.record(bucket).review == Review { taken_for: pipe, shows_hint: false }
  expect progress.next_focus(bucket) == :number(:one)
  expect progress.next_focus(pipe) == bucket

  progress.advance_review(bucket, true)
  expect progress.standing(bucket) == :learning
}

test "a word that gets its star before either of its scenes is still owed both" {
  var progress = with_credits([3, 3])
  progress.miss(Mistake { word: bucket, taken_for: pipe })
  for _ in 0..3 { progress.credit([bucket]) }
  expect progress.standing(bucket) == :learned and progress.next_focus(bucket) == bucket

  progress.advance_review(bucket, false)
  expect progress.standing(bucket) == :learned and progress.next_focus(pipe) == bucket

  progress.advance_review(bucket, true)
  expect progress.next_focus(pipe) == :number(:one)
}

test "with every star, a listener gets the words that they don't know by ear, after a rest" {
  var progress = with_credits(List.filled(course.size, 3))
  for _ in 0..3 {
    progress.credit(course, by_ear: course.filter(word => word != bucket))
  }

  progress.credit([bucket])
  expect progress.next_focus(none, is_listening: true) == bucket
  expect progress.next_focus(bucket, is_listening: true) == pipe
  expect progress.next_focus(none, is_listening: false) == pipe

  // An owed word still goes first.
  progress.miss(Mistake { word: pipe, taken_for: bucket })
  for _ in 0..3 { progress.credit([pipe], by_ear: [pipe]) }
  expect progress.next_focus(none, is_listening: true) == pipe
}
