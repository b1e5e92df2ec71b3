# Reviews

## 2027-01-09, of 432b0cb

I found two bugs, both in the logbook, and neither comes up in ordinary play in one tab. I found no wrong mark, gap, whole-degree figure or deal.

### What I tried

I drove the built page in Chromium by mouse, touch and keys, at seven sizes from 320 to 1280 px wide.

- **Figures.** I opened 150 saved flights, with halves, ties, a perfect seven and blades 18° apart among them. Their marks, and their figures in tenths and whole degrees, matched a separate model. So did the petals and grades under all six choices, and the verdicts on progress under all twelve. Sixteen hubs in a row started twice in each direction, and even ones of 5, 7 and 9 blades earned 100.
- **Input.** Double presses on the main buttons, two fingers, a canceled touch, letting go outside the table, and keys under a dialog.
- **Saving.** A reload at takeoff, two tabs finishing at once, clearing while another tab looks back, the browser's Back button, and storage that's full, damaged, refused or slow. With 5,000 flights, loading and clearing each took about half a second.

### Bugs

**1. A flight that's flown before the logbook could be read is filed among the oldest, for good. That can change the verdict on progress.**

- Input: save 20 flights of five even blades, the first ten with both braces 6° too wide (mark 94), and the next ten with both 2° too wide (mark 98). Progress says "You've improved". Open the page while its storage can't be read, build three perfect hubs, and reload once storage works again. I staged that in two ways, with the same outcome:
  - `indexedDB.open` throws for the page's first second, and works from then on.
  - Another tab holds a write transaction on the `files` store of `stet-files/` until the third hub has flown.
- Right: the new flights are Nos. 21 to 23, the old ones keep their numbers, and the verdict is still "You've improved". That's what the same steps give with healthy storage. README.md compares the first ten flights with the latest ten, and lets you play on when the logbook hasn't answered.
- Seen: all 23 are kept, but the new ones were Nos. 2, 3 and 6 in one run, and 2, 4 and 5 in the other. Older flights were renumbered, and the verdict became "No clear change". After the reload there's no notice, and only clearing puts it right.

**2. A hub that has flown can be finished again, and then counts twice.** This one is minor.

- Input: build a five-blade hub as far as opening its second brace. Go to another page in the same tab, and return by the game's address. Press "Tighten it and fly". Press the browser's Back button twice, and then "Tighten it and fly" again.
- Right: one flight and 7 angles. README.md says that a finished hub can't be finished again, and that flying a hub again doesn't log it again.
- Seen: Back shows the flown hub on the bench again, above "Hubs flown" 1. The second press makes that 2, with two identical hubs saved and 14 angles in the flower. It also happens in a second tab that starts with a copy of the first one's session, which I opened by `window.open`.

### For the owner to decide

I saw each of these but the last. The first three follow from gaps that README.md names.

- **A flight that there was no room for is lost on a reload,** even when there has been room again for 15 s. There's a notice, and the browser asks before leaving, but only another flight saves it. It also outlasts another tab's "Clear the logbook", and comes back in both tabs with the next flight.
- **Closing a tab loses its half-built hub.** A reload deals a hub with no blades added afresh, and forgets that you chose nine blades.
- **If no saved flight can be read,** the notice stays and there's no "Clear the logbook" until you've flown another.
- **The bench's keys work while it's scrolled out of sight.** With the focus on the logbook's page buttons, the right arrow moves a blade and Backspace removes one, with no undo. With the focus on a chart's button, the arrow also made it forget four blades that were set aside.
- **Luck can still earn a verdict on progress.** I simulated 4,000 players who never change, by the README's rule and not in the page. About 0.5% were told "You've improved" or "You've slipped" at flight 20, and 8% at some time in their first 100.
