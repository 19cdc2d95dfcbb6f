// What sealed.tests does for the plates, for a measurement. test/sealed_measurement.sh runs it.
import test_tabs { browser_only }
import ./reader { look_while_measurement_is_sealed }
import ./screenshots { Screenshots, boxes, expect_true_paint, grown }

with test_tabs
with Screenshots = process("../../support/screenshots.mjs")

test "no pixel but the reader's own patch depends on a study's answer while it's sealed" {
  browser_only()
  set_time_limit(240s)

  // This reader is exactly right, then one step under, and then well over.
  for answer in [30, 31, 22] {
    var width = 1280
    look_while_measurement_is_sealed(answer, (tab, moment) => {
      width -= 2
      tab.resize(width, 800)
      shot = "answer-{answer}-{moment}"
      if moment.ends_with("results") {
        tab.screenshot(shot)
      } else {
        expect_true_paint(tab, shot, "#b98a3e")
      }

      patch = boxes(tab, ".right-patch rect").map(box => grown(box, 1.0, 1.0))
      expect (moment, Screenshots.difference("answer-30-{moment}", shot, patch)) == (moment, none)
    })
  }
}
