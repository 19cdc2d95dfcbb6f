// A hint needn't be words, so this compares screenshots. test/sealed.sh runs it.
import test_tabs { BrowserTab, browser_only }
import ./reader { look_while_plates_are_sealed }
import ./screenshots { Screenshots, boxes, expect_true_paint, grown, paint }

with test_tabs
with Screenshots = process("../../support/screenshots.mjs")

// Chromium repaints only what has changed, and smooths an edge a little differently according to
// how much that was. A new width for each look makes it paint the whole picture again.
fn look_at_fresh_paint(reference: Int, look: fn(BrowserTab, Str)) {
  var width = 1280
  look_while_plates_are_sealed(reference, (tab, moment) => {
    width -= 2
    tab.resize(width, 800)
    look(tab, moment)
  })
}

test "no pixel but the reference's own depends on the answer while it's sealed" {
  browser_only()
  set_time_limit(240s)

  // This reader is exactly right, which mustn't put a mark on the reference either.
  look_at_fresh_paint(50, (tab, moment) => {
    if moment.ends_with("results") {
      tab.screenshot("right-{moment}")
    } else {
      expect_true_paint(tab, "right-{moment}", paint(tab, ".left-patch"))
    }
  })

  // These are one step under, and far over.
  for reference in [51, 30] {
    look_at_fresh_paint(reference, (tab, moment) => {
      tab.screenshot("wrong-{moment}")
      patch = boxes(tab, ".left-patch :is(rect, polygon)").map(box => grown(box, 1.0, 1.0))
      place = Screenshots.difference("right-{moment}", "wrong-{moment}", patch)
      expect (moment, place) == (moment, none)
    })
  }
}
