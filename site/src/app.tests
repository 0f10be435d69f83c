import test_tabs { css, role }
import ./art/boxes { Edges, measure, measure_each }
import ./drill/voice { Voice }
import ./pages { Silence, Talker, enroll, finish_scenes, resume, start }
import ./rules/samples { ladder_yard, longest }
import ./rules/workers

with test_tabs, Voice = Silence {}

test "no screen runs off the side of a small phone, even for a long name" {
  tab = start()
  tab.resize(340, 640)
  tab.click("Change worker")
  enroll(tab, "Venkatanarasimharajuvaripeta Subramaniam", "Tagalog")
  for link in ["My words", "Change worker", "Office", role(:tab, "Hints")] {
    expect not tab.overflows_horizontally(css("html"))
    tab.click(link)
  }

  expect not tab.overflows_horizontally(css("html"))
}

test "pressing things at random never breaks the page" {
  set_time_limit(2m)
  tab = start()
  finish_scenes(tab, each(0, 12))
  tab.run_random_steps(80)
}

test "nor does it while there are blanks" with Voice = Talker {} {
  set_time_limit(2m)
  resume(workers.listening()).run_random_steps(80)
}

test "a phone's top bar has both totals side by side, with nothing overlapping or cut off" {
  tab = resume(workers.listening_to(longest, ladder_yard, 3))
  tab.resize(390, 800)
  expect tab.texts(css(".score, .ear-score")) == ["★ 27 / 27", "27 known by ear"]

  parts = measure_each(tab, "header > :not(progress)")
  expect parts.size == 6 and not tab.overflows_horizontally(css(".name bdi"))
  expect Edges { left: 0.0, right: 390.0, top: 0.0, bottom: 48.0 }.contains(measure(tab, "header"))
  for at in 1..parts.size {
    expect parts[at - 1].right < parts[at].left and parts[at].right <= 390.0
  }
}
