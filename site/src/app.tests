import test_tabs { css, role }
import ./drill/voice { Voice }
import ./pages { Silence, enroll, finish_scenes, start }

with test_tabs, Voice = Silence {}

test "no screen runs off the side of a small phone, even for a long name" {
  tab = start()
  tab.resize(340, 640)
  tab.click("Change worker")
  enroll(tab, "Venkatanarasimharajuvaripeta Subramaniam", "Tagalog")
  for link in ["My words", "Change worker", "Office", role(:tab, "Hints")] {
    expect not tab.overflows_horizontally(css("html"))
    tab.click(link)
  }

  expect not tab.overflows_horizontally(css("html"))
}

test "pressing things at random never breaks the page" {
  set_time_limit(2m)
  tab = start()
  finish_scenes(tab, each(0, 12))
  tab.run_random_steps(80)
}
