import test_tabs
import ../drill/voice { Voice }
import ../pages { Silence, carry, resume }
import ../rules/samples { ladder_yard, longest }
import ../rules/workers
import ./boxes { measure_each }

test "each ladder in a stack stands apart from the next, and out of line with it"
    with test_tabs, Voice = Silence {} {
  tab = resume(workers.facing(longest, ladder_yard))
  for _ in 0..5 { carry(tab, "short ladder", "left of the bench") }
  test_tabs.wait(1s)
  for (stack, count) in [("Store: long ladder", 6), ("left of the bench", 5)] {
    ladders = measure_each(tab, "[aria-label='{stack}'] .body")
      .sorted_by(it => it.top.to_int_clamped(0, 9999))
    expect ladders.size == count
    for at in 1..count {
      (upper, lower) = (ladders[at - 1], ladders[at])
      expect lower.top - upper.bottom > upper.height() / 4.0
      expect (lower.left - upper.left).abs() > upper.height() / 2.0
    }
  }
}
