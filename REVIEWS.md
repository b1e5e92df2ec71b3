# Reviews

## 2027-01-09, of 432b0cb

I found two bugs, both in the logbook, and neither comes up in ordinary play in one tab. I found no wrong mark, gap, whole-degree figure or deal.

### What I tried

I drove the built page in Chromium by mouse, touch and keys, at seven sizes from 320 to 1280 px wide.

- **Figures.** I opened 150 saved flights, with halves, ties, a perfect seven and blades 18° apart among them. Their marks, and their figures in tenths and whole degrees, matched a separate model. So did the petals and grades under all six choices, and the verdicts on progress under all twelve. Sixteen hubs in a row started twice in each direction, and even ones of 5, 7 and 9 blades earned 100.
- **Input.** Double presses on the main buttons, two fingers, a canceled touch, letting go outside the table, and keys under a dialog.
- **Saving.** A reload at takeoff, two tabs finishing at once, clearing while another tab looks back, the browser's Back button, and storage that's full, damaged, refused or slow. With 5,000 flights, loading and clearing each took about half a second.

### Bugs

**1. A flight that's flown before the logbook could be read is filed among the oldest, for good. That can change the verdict on progress.**

- Input: save 20 flights of five even blades, the first ten with both braces 6° too wide (mark 94), and the next ten with both 2° too wide (mark 98). Progress says "You've improved". Open the page while its storage can't be read, build three perfect hubs, and reload once storage works again. I staged that in two ways, with the same outcome:
  - `indexedDB.open` throws for the page's first second, and works from then on.
  - Another tab holds a write transaction on the `files` store of `stet-files/` until the third hub has flown.
- Right: the new flights are Nos. 21 to 23, the old ones keep their numbers, and the verdict is still "You've improved". That's what the same steps give with healthy storage. README.md compares the first ten flights with the latest ten, and lets you play on when the logbook hasn't answered.
- Seen: all 23 are kept, but the new ones were Nos. 2, 3 and 6 in one run, and 2, 4 and 5 in the other. Older flights were renumbered, and the verdict became "No clear change". After the reload there's no notice, and only clearing puts it right.

**2. A hub that has flown can be finished again, and then counts twice.** This one is minor.

- Input: build a five-blade hub as far as opening its second brace. Go to another page in the same tab, and return by the game's address. Press "Tighten it and fly". Press the browser's Back button twice, and then "Tighten it and fly" again.
- Right: one flight and 7 angles. README.md says that a finished hub can't be finished again, and that flying a hub again doesn't log it again.
- Seen: Back shows the flown hub on the bench again, above "Hubs flown" 1. The second press makes that 2, with two identical hubs saved and 14 angles in the flower. It also happens in a second tab that starts with a copy of the first one's session, which I opened by `window.open`.

### For the owner to decide

I saw each of these but the last. The first three follow from gaps that README.md names.

- **A flight that there was no room for is lost on a reload,** even when there has been room again for 15 s. There's a notice, and the browser asks before leaving, but only another flight saves it. It also outlasts another tab's "Clear the logbook", and comes back in both tabs with the next flight.
- **Closing a tab loses its half-built hub.** A reload deals a hub with no blades added afresh, and forgets that you chose nine blades.
- **If no saved flight can be read,** the notice stays and there's no "Clear the logbook" until you've flown another.
- **The bench's keys work while it's scrolled out of sight.** With the focus on the logbook's page buttons, the right arrow moves a blade and Backspace removes one, with no undo. With the focus on a chart's button, the arrow also made it forget four blades that were set aside.
- **Luck can still earn a verdict on progress.** I simulated 4,000 players who never change, by the README's rule and not in the page. About 0.5% were told "You've improved" or "You've slipped" at flight 20, and 8% at some time in their first 100.

## 2027-01-09, second review, of a09c9a6

I looked where the review above didn't, and found three small bugs. None loses a flight. The first needs a short window, and the other two need an interruption. I didn't try that review's two bugs again, and the code hasn't changed since.

### What I tried

I drove the released page in Chromium. Phones and touch were emulated.

- **The flight.** Five hubs, from 0 to 3,008 g out, flown to the end. The wobble matched its formula, and each hoop was judged as it was drawn. I also landed under both dialogs, and while scrolled away.
- **The bench's proved rules.** About 2,900 random steps by keyboard, with 104 reloads, 138 old flights opened, 49 new flights and 3 clearings. The blades, those set aside, the braces, the starts and the saved hubs all matched a separate model.
- **Upgrades.** Flights saved by the builds of 07cd776 and 7735b02 came back in order, and so did the latter's half-built hub.
- **The browser.** Plain HTTP, a private window, blocked site data, data wiped during play, a frozen tab, a page restored by Back, a slow script, and a kill just after takeoff. With 3,000 flights and the processor slowed four times, the longest pause in building and flying a hub was half a second.
- **The screen.** Phones held sideways, widths down to 260 px, large text, dark mode, forced colors, the Tab order, and every way to sort the logbook.

### Bugs

**1. On a phone that's held sideways, the page scrolls away from the flight as it starts.**

- Input: in a window of 844 × 340, build an even hub with exact braces, and press "Tighten it and fly". Touch the sky at the height of each hoop, or as near as the screen allows.
- Right: the helicopter and the hoops are in view, since the flight starts at once and doesn't wait. At 390 × 664 they are, and the same steps clear 6 of 6.
- Seen: the page jumps to its top, and half of the sky is below the screen. The helicopter takes off out of sight. The third hoop's middle is 50 px below the edge, so it's missed unless you scroll in midair, and I got 5 of 6. At 667 × 331 and 568 × 280 the takeoff is hidden too, though the whole sky would fit. At 915 × 360, nine blades span 396 px, so no scrolling shows the whole hub that you're judging.

**2. If the page doesn't hear the mouse button come up, the blade goes on following the pointer.** I staged this by sending a press and then moves with no button down. That's what I'd expect when a menu or another window takes the release, but I couldn't try those here.

- Input: place blades 72°, 144°, 216° and 288° from the red one. Press on the first of them, lose the release, and move the pointer to 110°.
- Right: the blade stays at 72°, since nothing is held. A canceled touch does let go.
- Seen: it moves to 110°, and follows the pointer until the next click. There's no undo.

**3. Cleared flights can come back after a crash,** if the first version of the page saved them.

- Input: fly two hubs in the build of 07cd776, and wait a minute. Load today's build at the same address, fly one more, and clear the logbook. Kill the browser 1.5 s later, and open the page again.
- Right: no flights, since the dialog says "Every flight is forgotten", and the page had shown that they were.
- Seen: "Hubs flown" is 2, with no notice. Clearing was only partly undone.

### For the owner to decide

- **The flower can say that you squeeze your blades' gaps in every direction,** though they always total 360°. Save eight hubs of nine blades, one for each start, with eight gaps of 39° and a last one of 48°. Under "Blades only", every petal is −1.0°, and all three findings are "You squeeze these". Under "All angles", with exact braces, only the diagonals say so, though they were treated like the rest. That follows README.md's rule, but this player's fault is working round the hub in short steps, and has no direction. In a simulation of the rule, and not in the page, 2 to 3% of players with only random errors were told of a habit in their gaps within 30 hubs.
- **A swipe to scroll moves a blade, if it starts on the table.** At 375 × 553, the table fills the lower 63% of the screen, and "Bolt them down" is below it. One upward swipe of 200 px scrolled nothing, and moved a blade from 144° to 49.5°, with no undo.
- **"Nudge clockwise" is cut off at 280 px wide, and is out of sight at 260 px.** That's a 390 px phone zoomed to 150%. All the buttons fit at 320 px.
- **A reload straight after clearing can undo it.** With 2,000 flights, the browser asked before leaving, and on a yes they were all back.
- **A tab that still runs the first version files its flights among the oldest,** ahead of all that later versions saved.
