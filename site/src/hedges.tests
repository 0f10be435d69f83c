// What a worker and the office are shown when a right answer has more right pieces somewhere else.
import json
import test_tabs { BrowserTab, css }
import ./drill/voice { Voice }
import ./pages { Silence, carry, deliver_two_pipes, hardest_words, resume }
import ./rules/learner { Learner }
import ./rules/round { Move }
import ./rules/samples { before_mixer, behind_mixer, busy_yard, short_pipe, two_short_pipes }
import ./rules/workers

with test_tabs, Voice = Silence {}

// "Put two short pipes behind the mixer", for a worker whose only star is for "behind".
fn open_scene() -> BrowserTab {
  var worker = workers.facing(two_short_pipes, busy_yard)
  workers.give_star(edit worker, :relation(:behind))
  tab = resume(worker)
  expect tab.texts(css(".score")) == ["★ 1 / 27"]
  tab
}

fn marked(tab: BrowserTab) -> List<Text> { tab.texts(css("h1 .missed")) }

fn earned(tab: BrowserTab) -> List<Text> { tab.texts(css("h1 .earned")) }

// What the strip under the yard says, without its hints.
fn strip(tab: BrowserTab) -> Text { tab.texts(css(".coach small, .coach strong")).join(" ") }

// He tilts his head.
fn is_foreman_puzzled(tab: BrowserTab) -> Bool { tab.count(css(".foreman [transform]")) > 0 }

test "a hedge on another side earns its credit, but the place is corrected and recorded" {
  tab = open_scene()
  carry(tab, "short pipe", "in front of the mixer")
  deliver_two_pipes(tab)
  for _ in 0..2 {
    expect strip(tab) == "✓ I said behind ✗ Not in front of"
    expect marked(tab) == ["behind"] and earned(tab) == ["short", "pipes", "mixer"]
    expect tab.texts(css(".score")) == ["★ 0 / 27"] and is_foreman_puzzled(tab)
    tab.reload()
  }

  tab.click("Next")
  expect strip(tab) == "Remember behind"
  expect hardest_words(tab) == ["behind 1 worker, 1 mistake"]
}

test "a hedge behind the other landmark marks the landmark alone" {
  tab = open_scene()
  carry(tab, "short pipe", "behind the truck")
  deliver_two_pipes(tab)
  expect strip(tab) == "✓ I said mixer ✗ Not truck"
  expect marked(tab) == ["mixer"] and earned(tab) == ["short", "pipes", "behind"]
  expect hardest_words(tab) == ["mixer 1 worker, 1 mistake"]
}

test "a hedge in front of the other landmark is a mistake for each of the two words" {
  tab = open_scene()
  carry(tab, "short pipe", "in front of the truck")
  deliver_two_pipes(tab)
  expect marked(tab) == ["behind", "mixer"] and earned(tab) == ["short", "pipes"]
  expect strip(tab) == "✓ I said behind ✗ Not in front of"
  tab.click(css("h1 button", text: "mixer"))
  expect strip(tab) == "✓ I said mixer ✗ Not truck"
  expect hardest_words(tab) == ["mixer 1 worker, 1 mistake", "behind 1 worker, 1 mistake"]
}

test "a stray of the wrong size is no hedge" {
  tab = open_scene()
  carry(tab, "long pipe", "in front of the mixer")
  deliver_two_pipes(tab)
  expect strip(tab) == "Good job!" and not is_foreman_puzzled(tab)
  expect marked(tab).is_empty() and earned(tab) == ["pipes", "mixer"]
  expect hardest_words(tab).is_empty()
}

test "pieces that are left over from a refusal are no hedge" {
  tab = open_scene()
  for _ in 0..2 { carry(tab, "short pipe", "in front of the mixer") }
  tab.click("Check")
  expect not tab.is_visible("Next")
  deliver_two_pipes(tab)
  expect strip(tab) == "Good job!"
  expect marked(tab).is_empty() and earned(tab).is_empty()
  expect hardest_words(tab) == ["behind 1 worker, 1 mistake"]
}

test "a hedge that was saved with no word marked opens as it was" {
  var worker = workers.facing(two_short_pipes, busy_yard)
  for spot in [behind_mixer, behind_mixer, before_mixer] {
    worker.apply(:move(Move { piece: short_pipe, from: none, to: spot }))
  }

  saved = json.encode(worker).replace(`"is_done":false`, `"is_done":true`)
  tab = resume(json.decode<Learner>(saved))
  expect strip(tab) == "Good job!" and marked(tab).is_empty()
  tab.click("Next")
  expect hardest_words(tab).is_empty()
}
