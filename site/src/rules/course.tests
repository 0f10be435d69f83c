// The order in which a worker is given the words.
import codec
import json
import random
import sha256
import ./learner { Learner }
import ./words { Word, course, scored_words }
import ./workers { answer, answer_right, go_on, meeting, misunderstand }

// The scene that brings in "scaffold", and a digest of all that's dealt in the first 100.
fn course_of(seed: Int, chance_of_slip: F64) -> (Int?, Text) {
  var rng = random.new(seed), worker = Learner(seed)
  var met_at: Int? = none
  var dealt = ""
  for number in 1..=100 {
    if met_at is none and worker.progress.has_met(:landmark(:scaffold)) { met_at = number }
    dealt.add(json.encode(worker.round.exercise) + worker.round.purpose.name)
    dealt.add(worker.round.blanks.map(word => word.text()).join(","))
    worker.apply(:hear)
    if rng.chance(chance_of_slip) { answer(edit worker, misunderstand(worker.round, edit rng)) }
    go_on(edit worker, seed: rng.below(1_000_000))
  }

  (met_at, codec.hex(sha256.sha256(dealt)).first_bytes(16))
}

// These answers come from the page as it was before the office could choose a word.
test "a worker who has never had a word chosen gets the usual course, scene for scene" {
  expect course_of(1, 0.0) == (32, "402f437a6efcb6c4")
  expect course_of(2, 0.1) == (46, "7c01394cc85bc143")
  expect course_of(3, 0.2) == (44, "f73e738e7df9478f")
}

// Goes on to the next scene, and returns the word that it's about.
fn next_word(edit worker: Learner) -> Word {
  go_on(edit worker)
  worker.round.exercise.focus
}

// The words that the scenes are about, from choosing this one until it comes.
fn way_to(word: Word, worker: Learner) -> Text {
  var later = worker, way = List<Text>()
  later.apply(:choose(word))
  while later.chosen is not none { way.push(next_word(edit later).text()) }
  way.join(", ")
}

test "a chosen word comes at once, or after the earliest word that can go with it" {
  expect scored_words[1..].map(word => way_to(word, Learner(1))).filter(way => way.contains(","))
    == [
      "mixer, behind", "mixer, in front of", "mixer, next to", "bucket, big", "bucket, small",
      "truck, on", "bench, under",
    ]

  expect way_to(:relation(:on), meeting(:landmark(:mixer))) == "truck, on"
  expect way_to(:relation(:on), meeting(:landmark(:truck))) == "on"
  expect way_to(:relation(:under), meeting(:landmark(:truck))) == "bench, under"
}

test "any landmark with room will do for a place, even one that was chosen itself" {
  var worker = Learner(1)
  worker.apply(:choose(:landmark(:scaffold)))
  expect next_word(edit worker) == :landmark(:scaffold)
  worker.apply(:choose(:relation(:under)))
  expect next_word(edit worker) == :relation(:under)
  expect worker.round.instruction().text() == "Pipe under scaffold"
}

test "five words that are still being learned don't hold a chosen word back" {
  var worker = Learner(1)
  loop {
    answer_right(edit worker)
    if worker.progress.words_that_are(:learning).size == 5 { break }
    go_on(edit worker)
  }

  expect not worker.progress.has_met(:thing(:cone))
  expect worker.after(:next(1)).round.purpose == :practice
  worker.apply(:choose(:thing(:cone)))
  expect next_word(edit worker) == :thing(:cone) and worker.round.purpose == :new_word
}

test "a word that's been met or isn't scored can't be chosen, or be read from a save as chosen" {
  var worker = Learner(1)
  worker.apply(:choose(:thing(:bag)))
  (word, written): (Word, Text) = each((:thing(:pipe), `{"thing":"pipe"}`), (:put, `"put"`))
  expect worker.after(:choose(word)) == worker

  saved = json.encode(worker)
  expect json.try_decode<Learner>(saved) == worker
  expect json.try_decode<Learner>(saved.replace(`{"thing":"bag"}`, written)) is none
}

// What has to be met before this word can be, worked out by hand.
fn needed_first(word: Word, met: [Text]) -> Text? {
  any_of: List<Text> = match word.text() {
    "big" | "small" => ["bucket", "brick", "cone", "bag"]
    "behind" | "in front of" | "next to" => ["mixer", "truck", "bench", "scaffold", "cabin"]
    "on" => ["truck", "bench", "scaffold"]
    "under" => ["bench", "scaffold"]
    else => return none
  }

  if any_of.any(it => met.has(it)) { none } else { any_of[0] }
}

test "words come as a plain model says, and all are learned, whatever the office chooses" (
  seed: u16,
) {
  set_time_limit(2m)
  var rng = random.new(seed), worker = Learner(seed)
  var met: List<Text> = ["pipe"]
  var wanted: Word? = none
  for count in 0..300 {
    if count < 40 and rng.chance(0.15) {
      answer(edit worker, misunderstand(worker.round, edit rng))
    }

    unmet = course.filter(word => not met.has(word.text()))
    if rng.chance(0.4) {
      wanted = if rng.chance(0.2) { none } else { rng.choice(unmet.filter(it => it.is_scored())) }
      before = copy worker
      worker.apply(:choose(wanted))
      expect worker.progress == before.progress and worker.round == before.round
    }

    answer_right(edit worker)
    scene_seed = rng.below(1_000_000)
    usual = worker.after(:choose(none)).after(:next(scene_seed)).round
    worker.apply(:next(scene_seed))
    dealt = worker.round
    focus = dealt.exercise.focus
    if wanted is some(word) and usual.purpose is :new_word | :practice {
      expect focus.text() == (needed_first(word, met) else word.text())
    } else {
      expect dealt == usual and (dealt.purpose != :new_word or focus == unmet[0])
    }

    if dealt.purpose == :new_word { met.push(focus.text()) }
    if focus == wanted { wanted = none }
    expect worker.chosen == wanted and dealt.instruction().words().all(it => met.has(it.text()))
    if worker.progress.learned_count() == 27 and met.size == 29 { break }
  }

  expect worker.progress.learned_count() == 27 and met.size == 29
}
