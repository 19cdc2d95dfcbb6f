# Reviews

## 2027-01-08, at 4b74ff4

I drove the built page in Chromium by mouse, keys and emulated touch, in windows from 360 by 640 to 1366 by 650. No real phone was used.

These showed nothing wrong:
- 1,200 random steps in two tabs (submit, take back, nudge, bridge, try again, reload) against a plain model. A match that was asked again always had its first picture and start.
- 106 paints on all three scales, against a separate CIELAB model: the refusals, the sliders, 9,790 colors, and 153 verdicts with their advice. The results open in under a second with those 153 studies.
- A bias equal to the scatter, a pure lean, tied and reversed effects, the CSV, Escape in the four dialogs that erase matches, a notebook cut short, the Back button, and double taps on the last submit and on "Take back".

### Bugs

**1. Scrolling down to "Take back" with a finger can lay the bridge, and the slip is then kept for good.**
- Input: on a touch screen of 844 by 390, submit 12, -8, 10, -14, 11 and a slip of 20 on Light and dark. "Take back" is now below the fold, at y = 377 to 421. Put a finger on patch B, and swipe straight up by 100 pixels to scroll, with no sideways movement.
- Right: the page scrolls and the button stays. The ticket says that a slip on the last match can be taken back, and she hasn't dragged a bridge. A swipe that starts on the words does just that, and taking back and submitting -11 then gives "The grounds moved you 11.0 steps."
- Seen: the bridge jumps to 100%, and the page says "No effect to claim here." The button is gone, even after a reload, so she has to make all six again. A swipe that starts midway between the patches sends the bridge to 50%, and loses the button too.
- It also happens at 390 by 800, 390 by 664 and 375 by 553. On Ochre, with the ticket's 9, -7, 8, -8, 7 and 14, the swipe files the slip as a kept study, with "These matches give no reason to change your paint."

**2. A study whose paint is also one of its companies shows the answer while she matches.**
- Input: in the Studio, press "Dusk", "On grounds" or "In stripes", and "Measure this study". Dusk's paint and Company 1 are both #7a665c, so no color has to be picked.
- Right: SPEC.md says "Nothing reveals the answer before a match is submitted." She shouldn't get to match with the reference's own paint lying against her patch, which is what a bridge does.
- Seen: it starts with no warning. On grounds, patch A is invisible in match 1, and in match 2 patch B shows plainly when it's 3 steps off and vanishes at the true match. In stripes, B merges with the stripes at the true match in both arrangements. Submitting those settings keeps a study that says "You have no bias and no scatter."

### For the owner to decide

- **A small move of the knob costs the button, though it shows nothing.** After First look's match, one Page Up sends the bridge to 10%. That's still inside patch A, so neither patch nor the space between them changes by a pixel, but "Take back" is gone. README.md allows only 5%.
- **With storage full, she can see the answer and then take the match back.** I drew Stripes' bridge to 70% and reloaded, and the button was back. The page did say that it couldn't save. README.md names this gap.
- **"Start over" in another tab changes First look's reference with no word,** as from #b4664a to #b96c4f. README.md promises that notice only for plates of six matches.
- **Dusk in its own layout is a milder case of bug 2.** With the reference in the shadow, tile B touches tiles of the reference's exact paint at its corners.
- **One step can be a large jump for a vivid yellow.** For #bfbf00 on Lightness, 21 steps lighter is #fdfa56 and 22 is #fffab7, about 43 units of CIELAB apart. That follows the rule of giving up only as much chroma as needed.
- **A scroll that starts on the matching slider moves it.** At 390 by 800 it went from 3 to 63, and "They look the same" became ready to press.

## 2027-01-08, second review, at 04cefdf

I drove the built page in Chromium, where the first review hadn't looked: tabs that sleep, storage that fails partway, display settings and held keys. Freezing, touch and high contrast were emulated. The code hasn't changed since bugs 1 and 2, so they're still open.

These showed nothing wrong:
- Storage that's blocked, or that fills during a plate or a study and is then freed. A tab that couldn't save said so, and never wrote over what another tab had saved.
- "Take back" and submitting in an open tab, after the saved notebook was damaged or cleared.
- Enter held on the slider and on "Take back". In five windows, pressing the same spot again after taking back the last match harmed no other match, and the last submit left no control under the finger.
- Sorting the table of twelve studies, and removing one while it was sorted. Select all, and Shadow's finding in seven windows down to 320 by 256.

### Bugs

**3. A tab that slept through a new attempt shows its answer, and still offers "Take back".**
- Input: finish Light and dark, lay the bridge, and slide "Fade the surroundings" to its end. Go to another page in that tab. In a second tab, press "Try again" and "Erase and try again", and submit 12, -8, 10, -14, 11 and 20. Leave the bridge alone, return to the first tab, and press the browser's Back.
- Right: the last match in its grounds, with the knob at A, as a tab that stayed awake shows it. README.md says that "no match may be made after a look at the answer", and the figures and tools wait for the bridge.
- Seen: under "They look the same. Are they?", the grounds are gone, and both patches lie on one plain gray, so the real difference shows. There's no fader to bring them back. "Take back" is there, and asks match 6 again with the same reference.
- With "Show the true match" left on in place of the fade, patch B is the reference's exact paint, and is labeled "The true match". In the other tab it's her own, 20 steps lighter.
- The knob is also already at B, with no bridge drawn, so End does nothing. One Left arrow, which should be a harmless nudge, lays the bridge: "No effect to claim here.", and the slip stands.
- It's the same if the first tab is frozen in the background, and in a single tab if she opens the page a second time and then goes Back to the first visit. It also crosses studies. A fade left on Ochre's finding showed a new measurement of Plum with no company, and I then took its sixth match back, made it again and bridged it.

### For the owner to decide

- **One click on patch B lays the bridge, with no drag.** After 12, -8, 10, -14, 11 and a slip of 20, a mouse click there gives "No effect to claim here.", and "Take back" is gone. It's bug 1's loss without a touch screen, so mending only the scroll would leave it.
- **The Studio forgets the chosen scale.** Choose "Green to red", and then abandon the measurement, or just visit Your results. The colors stay, but the scale is "Lightness" again, and "Measure this study" measures that.
- **A study can have the same company on both sides.** With #777777 and both companies #000000, misses of 2, -1, 1, -2, 2 and -1 give "To look like #777777 on #000000, use #7c7c7c on #000000." The verdict follows its rule, but that advice can't be true.
- **A dark high-contrast theme hides parts of the page.** At 683 by 384, which is a small laptop at 200%, the tabs of the four plates that aren't open can't be seen at all. In a wide window the sliders have no track, the chart's three unswapped dots are nearly black on black, and its keys for "Match" and "Swapped" look alike. The pictures keep their colors.
- **A reload opens the first unfinished plate, wherever she was.** If she has skipped First look, a reload during a study or after Stripes' last match shows "Can you make two colors match?", as on a first visit. Nothing is lost.
