import test_tabs
import ../pages { Silence, finish_scenes, start }

fn heard() -> List<Text> { Voice.say.calls.map(call => call.args.text) }

test "each instruction is read out once, and when muted only on request"
    with test_tabs, Voice = Silence {} {
  tab = start()
  finish_scenes(tab, 1)
  expect heard() == ["Pipe", "Bucket"]

  tab.click("Mute")
  finish_scenes(tab, 1)
  tab.click("Pipe")
  expect heard().size == 2
  tab.click("Listen")
  expect heard() == ["Pipe", "Bucket", "Pipe"]
}
