import test_tabs { css, open_tab, wait }
import ../pages {
  Silence, Talker, blanked, finish_scenes, nth_word, resume, start, stored_record, voiced, whole,
  written,
}
import ../rules/workers

test "each instruction is read out once, and when muted only on request"
    with test_tabs, Voice = Silence {} {
  tab = start()
  finish_scenes(tab, 1)
  expect voiced() == ["Pipe", "Bucket"]

  tab.click("Mute")
  finish_scenes(tab, 1)
  tab.click("Pipe")
  expect voiced().size == 2
  tab.click("Listen")
  expect voiced() == ["Pipe", "Bucket", "Pipe"]
}

test "a voice that's silent has three seconds, however often Listen is pressed"
    with test_tabs, Voice = Talker { first: :silent } {
  tab = resume(workers.listening())
  wait(2s)
  if each(false, true) { tab.click("Listen") }
  wait(800ms)
  expect written(tab) == blanked
  wait(300ms)
  expect written(tab) == whole
}

test "a voice that's slow, but begins in time, keeps the blanks"
    with test_tabs, Voice = Talker { first: :silent } {
  tab = resume(workers.listening())
  wait(2800ms)
  Voice.stage = :talking
  wait(100ms)
  Voice.stage = :finished
  wait(1m)
  expect written(tab) == blanked
}

test "a voice that fails partway through opens the blanks" with test_tabs, Voice = Talker {} {
  tab = resume(workers.listening())
  wait(5s)
  expect written(tab) == blanked
  Voice.stage = :broken
  wait(100ms)
  expect written(tab) == whole
}

test "a voice that fails when it's asked again, or for one word, opens the blanks"
    with test_tabs, Voice = Talker { first: :finished } {
  tab = resume(workers.listening())
  expect written(tab) == blanked
  Voice.first = :broken
  tab.click(each("Listen", nth_word(2)))
  expect written(tab) == whole
}

test "with the browser's own voice, the instruction is soon either spoken or written"
    with test_tabs {
  tab = resume(workers.listening())
  wait(3100ms)
  expect written(tab) == whole or stored_record(tab).contains(`"is_spoken":true`)
}
