# Space the Fan Blades

An inventor is building a helicopter out of ceiling fans, and has lost the protractor. You set the angles by eye, and then fly the result. It's a web page in HTML and SVG, written in Stet, whose pages are experimental. It has only been tried in Chromium.

1. **Space five, seven or nine blades.** Press the table to add one, and drag it to move it.
2. **Open two braces** to the angles that the inventor asks for.
3. **Fly through the hoops,** with the pointer or the up and down keys, or skip the flight.
4. **Read the report,** which measures every gap. Drag the hub to see the same gaps another way up.

Below the workshop, a flower shows which directions you squeeze or stretch, and a logbook lists your flights. They're kept in your browser. The Keys button lists the keyboard's shortcuts.

    stet run --watch                 # serves it at http://127.0.0.1:8080
    stet prove --thorough
    stet test --thorough --scripts   # needs Node 22.15 or later, and Chromium
    stet release                     # writes the site to site/dist

## The rules that it keeps

| Rule | Proved | Only tested |
|-|-|-|
| Turning a finished hub never changes its score. | Any hub, turned by any angle, has the same marks and the same gaps. | Dragging on the report makes such a turn, and leaves the logbook and the flower alone. |
| The displayed gaps always total 360°. | Every hub's gaps add up to exactly 360°, and each runs from one blade to the next. A finished hub has just the blades and braces that were on the bench. | The page prints those gaps without rounding them. |
| Evenness is scored apart from balance, so errors that cancel can't earn a perfect mark. | Evenness is 100 just when every gap is less than 0.1° from an equal share. An overall 100 needs that, exact braces and a balance of 100. | The size of each deduction, and that 100 can be earned with each number of blades. |
| New hubs start at the orientations least tested so far. | Given the hubs that have flown, the new one's first blade points into whichever of eight directions has had the fewest starts. | The page passes in the whole logbook. Ties and braces are chosen as below. |
| The flight wobbles by the combined imbalance. | Nothing. | The imbalance agrees with a second formula, and the drawn helicopter sways by the amount that's expected. |
| The flower shows what you squeeze or stretch. | A petal's counts are those of the readings in its direction. A tally is called a habit only if most of its readings show it. | Turning hubs into readings, the medians, grouping petals into upright, diagonal and level, and the drawing. |

The proofs are about calls that return, and no proof covers what a view draws. Page tests read the figures and drawings back, and try the mouse, touch, keys, a small screen, two tabs, and storage that's damaged or full.

## What the brief left open

- **Angles** are whole tenths of a degree. Seven doesn't go into 360, so 51.4° and 51.5° both count as even.
- **Marks** start at 100. Evenness loses 5 points for each degree of average miss, braces lose 3, and balance loses 1 for each 4 g. The overall mark is their average, with evenness counted twice. Hoops don't count.
- **Imbalance** adds up the pull of each 500 g blade, and of each 200 g brace by as much as it misses its angle. It makes the slow wobble. Misses also make a fast rattle, even when their pulls cancel.
- **Blades** have to be 18° apart before they can be bolted down. A nudge is 0.3° and a swing is 4.7°, which makes presses awkward to count.
- **A hub is logged as it takes off,** the way that it lay on the bench. Flying it again doesn't log it again. A hub that isn't finished is lost on a reload.
- **An angle belongs to the petal that its middle faced.** A petal's length is its median error, drawn up to 8° either way. The dots are the latest 200 angles. A habit is named after six angles or more, if they lean one way by more than luck is likely to explain.
- **Among equally tested starts,** the one whose gaps would face the least measured petals wins. The braces face the two directions that have had the fewest braces. Each leans at random within its direction. If another tab flies a hub, this tab's is dealt again, unless you've added a blade to it.

## The code

site/src/rules/ has the rules and their claims, with no vars or views. workshop.stet, pilot.stet and logbook.stet hold the page's state, and site/src/views/ draws it. Each file's tests are next to it.

It uses Stet's look, icons, dialog, shortcuts and data_table. It leaves out tabs, so that the flower stays on the same page as the bench; tooltips, since the petals' figures are always printed; gestures, which pans and zooms, where the table needs a bearing from its center; and toasts, since the only notice is the one that storage gives by itself.
