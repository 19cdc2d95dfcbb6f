# Reviews

## 2027-01-08, at 4b74ff4

I drove the built page in Chromium by mouse, keys and emulated touch, in windows from 360 by 640 to 1366 by 650. No real phone was used.

These showed nothing wrong:
- 1,200 random steps in two tabs (submit, take back, nudge, bridge, try again, reload) against a plain model. A match that was asked again always had its first picture and start.
- 106 paints on all three scales, against a separate CIELAB model: the refusals, the sliders, 9,790 colors, and 153 verdicts with their advice. The results open in under a second with those 153 studies.
- A bias equal to the scatter, a pure lean, tied and reversed effects, the CSV, Escape in the four dialogs that erase matches, a notebook cut short, the Back button, and double taps on the last submit and on "Take back".

### Bugs

**1. Scrolling down to "Take back" with a finger can lay the bridge, and the slip is then kept for good.**
- Input: on a touch screen of 844 by 390, submit 12, -8, 10, -14, 11 and a slip of 20 on Light and dark. "Take back" is now below the fold, at y = 377 to 421. Put a finger on patch B, and swipe straight up by 100 pixels to scroll, with no sideways movement.
- Right: the page scrolls and the button stays. The ticket says that a slip on the last match can be taken back, and she hasn't dragged a bridge. A swipe that starts on the words does just that, and taking back and submitting -11 then gives "The grounds moved you 11.0 steps."
- Seen: the bridge jumps to 100%, and the page says "No effect to claim here." The button is gone, even after a reload, so she has to make all six again. A swipe that starts midway between the patches sends the bridge to 50%, and loses the button too.
- It also happens at 390 by 800, 390 by 664 and 375 by 553. On Ochre, with the ticket's 9, -7, 8, -8, 7 and 14, the swipe files the slip as a kept study, with "These matches give no reason to change your paint."

**2. A study whose paint is also one of its companies shows the answer while she matches.**
- Input: in the Studio, press "Dusk", "On grounds" or "In stripes", and "Measure this study". Dusk's paint and Company 1 are both #7a665c, so no color has to be picked.
- Right: SPEC.md says "Nothing reveals the answer before a match is submitted." She shouldn't get to match with the reference's own paint lying against her patch, which is what a bridge does.
- Seen: it starts with no warning. On grounds, patch A is invisible in match 1, and in match 2 patch B shows plainly when it's 3 steps off and vanishes at the true match. In stripes, B merges with the stripes at the true match in both arrangements. Submitting those settings keeps a study that says "You have no bias and no scatter."

### For the owner to decide

- **A small move of the knob costs the button, though it shows nothing.** After First look's match, one Page Up sends the bridge to 10%. That's still inside patch A, so neither patch nor the space between them changes by a pixel, but "Take back" is gone. README.md allows only 5%.
- **With storage full, she can see the answer and then take the match back.** I drew Stripes' bridge to 70% and reloaded, and the button was back. The page did say that it couldn't save. README.md names this gap.
- **"Start over" in another tab changes First look's reference with no word,** as from #b4664a to #b96c4f. README.md promises that notice only for plates of six matches.
- **Dusk in its own layout is a milder case of bug 2.** With the reference in the shadow, tile B touches tiles of the reference's exact paint at its corners.
- **One step can be a large jump for a vivid yellow.** For #bfbf00 on Lightness, 21 steps lighter is #fdfa56 and 22 is #fffab7, about 43 units of CIELAB apart. That follows the rule of giving up only as much chroma as needed.
- **A scroll that starts on the matching slider moves it.** At 390 by 800 it went from 3 to 63, and "They look the same" became ready to press.
