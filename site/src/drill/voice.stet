// Reads English aloud, since on a site an instruction is heard and not read.
import browser
import storage

// A voice that hasn't begun in this time counts as missing.
const patience = 3s

// `say` cuts off whatever was being said, and the two waits are about the latest text.
pub port Voice {
  say(text: Str)
  wait_for_start() within forever -> begun | failed
  wait_for_end() within forever -> ended | failed
}

pub data BrowserVoice {}

// What the browser has reported of the latest text.
data Reports { has_begun: Bool = false, has_ended: Bool = false, has_failed: Bool = false }

var reports = Reports {}

pub BrowserVoice is Voice {
  fn say(self, text: Str) {
    voice.reports = Reports {}
    if not window.supports("speechSynthesis") or not window.supports("SpeechSynthesisUtterance") {
      voice.reports.has_failed = true
      return
    }

    window.speech_synthesis.cancel()
    utterance = SpeechSynthesisUtterance(text)
    utterance.lang = "en-GB"
    utterance.rate = 0.8

    // The listeners come first, since a browser may refuse before `speak` returns. Being cut off
    // isn't a failure.
    utterance.on_start(_ => voice.reports.has_begun = true)
    utterance.on_end(_ => voice.reports.has_ended = true)
    utterance.on_error(report => {
      if report.error is not :canceled | :interrupted { voice.reports.has_failed = true }
    })

    window.speech_synthesis.speak(utterance) catch _ { voice.reports.has_failed = true }
  }

  fn wait_for_start(self) -> Voice.wait_for_start {
    await until voice.reports.has_begun or voice.reports.has_failed
    if voice.reports.has_begun { :begun } else { :failed }
  }

  fn wait_for_end(self) -> Voice.wait_for_end {
    await until voice.reports.has_ended or voice.reports.has_failed
    if voice.reports.has_failed { :failed } else { :ended }
  }
}

live muted = storage.slot("muted", false)

pub live is_muted = @muted.value

pub fn toggle_mute() { @muted.change(it => it = not it) }

type Line = instruction | word(Text)

// The voice of one scene. It starts by saying the instruction, if `announces` and the sound is on.
// `on.begin` is run when the instruction has begun, which a single word doesn't count for.
pub helper speaker(instruction: Str, announces: Bool, on.begin, on.fail) {
  var line: Line? = if announces and not @is_muted { :instruction } else { none }
  var is_waiting = false

  // This was asked for, so it's said even if the sound is muted.
  pub fn repeat() {
    @line = :instruction
    speak.restart()
  }

  pub fn mention(word: Str) {
    if @is_muted { return }
    @line = :word(word)
    speak.restart()
  }

  // A restart drops the listeners of the line that's cut off, so it can't be taken for this one.
  task speak {
    said = @line else return
    @is_waiting = true
    Voice.say(if said is :word(word) { word } else { instruction })
    has_begun = await Voice.wait_for_start() is :begun
    @is_waiting = false
    if has_begun and said == :instruction { on.begin() }
    if not has_begun or await Voice.wait_for_end() is not :ended { on.fail() }
  }

  // Asking again doesn't put this off, or pressing Listen would keep a silent voice's blanks shut.
  task give_up {
    run while @is_waiting

    await sleep(patience)
    on.fail()
  }
}
