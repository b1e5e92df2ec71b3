# Space the Fan Blades

An inventor is building a helicopter out of ceiling fans, and has lost the protractor. You set the angles by eye, and then fly the result. It's a web page in HTML and SVG, written in Stet, whose pages are experimental. It has only been tried in Chromium.

1. **Space five, seven or nine blades.** Press the table to add one, and drag it to move it.
2. **Open two braces** to the angles that the inventor asks for.
3. **Fly through the hoops,** with the pointer or the up and down keys, or skip the flight.
4. **Read the report,** which measures every gap, in tenths or whole degrees. Drag the hub to see the same gaps another way up.

Below the workshop, a flower shows which directions you squeeze or stretch, a chart shows whether you're improving, and a logbook lists your flights and opens any of them again. They're kept in your browser. The Keys button lists the keyboard's shortcuts.

    stet run --watch                 # serves it at http://127.0.0.1:8080
    stet prove --thorough
    stet test --thorough --scripts   # needs Node 22.15 or later, and Chromium
    stet release                     # writes the site to site/dist

## The rules that it keeps

| Rule | Proved | Only tested |
|-|-|-|
| Turning a finished hub never changes its score. | Any hub, turned by any angle, has the same marks, gaps, wobble and rattle. | Dragging on the report makes such a turn, and leaves the flower alone. |
| The displayed gaps always total 360°. | Every hub's gaps add up to exactly 360°, and each runs from one blade to the next. A finished hub has just the blades and braces that were on the bench, and no gap under 18°. The report's figures for them total 360° too: in tenths they're those gaps, and in whole degrees they're each gap's nearest degree whenever those total 360°. | That the page prints those figures, and which gaps are rounded the other way, which is compared with a second method. |
| Whole degrees change only how the report's angles are written. | Each gap's and brace's figure, and its miss, is whole and less than a degree from what was measured. A brace's figure is its nearest degree, with a half going up, and the misses are as below, given that a brace was asked for whole degrees. No gap's miss points the wrong way, and an even gap has none. Turning a hub changes no gap's figure or miss. | That the hub and the line under Evenness print the same figures, the words around them, and how long the choice lasts. That it leaves the marks, the drawing, the flower and the logbook alone. |
| Evenness is scored apart from balance, so errors that cancel can't earn a perfect mark. | Evenness depends on the gaps alone, in any order. It's 100 just when every gap is less than 0.1° from an equal share, and making misses larger, either way, never raises it. An overall 100 needs that 100, exact braces and a balance of 100. Each mark is worked out as below. | The grams that balance is marked from, and that an overall 100 can be earned with each number of blades. |
| New hubs start at the orientations least tested so far. | Given the hubs that have flown, the new one's first blade points into whichever of eight directions has had the fewest starts, and its braces face the two that have had the fewest braces. Adding, moving or removing a blade, or opening a brace, can't turn it or change what its braces ask for. | The page passes in the whole logbook, and brings the same hub back after a reload. Ties are broken, and each deal leans, as below. |
| The flight wobbles by the combined imbalance. | Given the imbalance in grams, the wobble is as below. It's zero just when they are, and more grams always make more of it. It rattles just when evenness or the braces lost a point. A flight keeps its hub's wobble and rattle from start to end. | Adding the pulls up into grams, which is compared with a second formula, and that the helicopter swings by that wobble. Both use sines, which the prover can't follow. |
| The flower shows what you squeeze or stretch. | Each gap and each brace of each hub makes just one reading, where its middle faced, which is positive if it was too wide and negative if too narrow. A hub with a perfect mark has no errors. A petal's counts and median are those of the readings in its direction, and likewise for upright, diagonal and level. Each of those three is graded by its lead, just as below, so none gets a habit on less than 3√n. If all of its angles lean one way, six are at least a leaning, and nine are a habit. The median under a habit or a leaning never points the other way. The dots are the latest 200 readings. | The words for each grade, showing only blades or braces, the directions' names, and the drawing. |
| Choosing fewer blades can be undone. | Changing the number of blades loses none, moves none and keeps their order, and as many are on as fit. Changing it back leaves the hub just as it was. Adding, moving or removing a blade forgets those that were set aside, as does bolting down, and an action that leaves the blades as they were forgets nothing. A finished hub has none of them. | That the page's controls take those actions, that blades which are set aside outlast a reload and aren't drawn, and that a hub from an earlier version comes back. |
| The logbook keeps every flight until you clear it. | The page asks to clear it only after a yes in a dialog. It asks to add a hub only when that's finished, just as it was finished, once for each press, and before it takes off. However many flights there are, adding one calls `save_new` exactly once, with that hub, and uses the browser's storage in no other way. So no other line of `record` can remove or change a flight. A new entry is numbered above those that it's given, and sorting entries puts them in that order and loses none. A best mark is the highest among the hubs with that many blades. | That `save_new`, which is one line, adds a flight and keeps the others, that no other code in logbook.stet but clearing removes one, and that they're all read back. Those are checked with up to 600 flights saved. That a finished hub can't be finished again. The rows that are listed. |
| Every flight is in just one of "Lately" and "Before". | The logbook divides into the last 20 flights and all those before them, with none lost, repeated or out of order. | Which of the two each petal, outline and grade is drawn from. |
| The verdict on progress doesn't mistake luck for learning. | The marks that are judged are those of just the flights with the given number of blades, in order. There's a verdict just when there are 20 or more. It's "improved" just when the later mark is higher in 85 pairs or more, and "slipped" just when it's lower in as many. Each median is halfway between its ten's middle two marks, and under either of those verdicts the medians differ that same way. | That the page passes in the whole logbook and your choices, the words and figures that it prints, and the chart. |
| Looking back changes nothing. | Opening an old flight, turning it and taking off in it each leave the hub on the bench as it was, with its blades that are set aside. Opening one forgets the last flight's hoops. However many are opened, going back to a hub that was being built returns to the same step, with that hub unchanged. As above, only finishing a hub adds to the logbook, and only a yes clears it. | That a row opens its own flight, that no other key or button reaches the bench meanwhile, and what happens after a reload, a new hub's flight, clearing or another tab's flight. |

It's also proved that a press takes hold of no blade but the nearest, and that one on the red blade takes none that's more than 12° away. Marking a hub, and working out its shake and its gaps' figures, never panic. The other proofs about values cover calls that return, and no proof covers what a view draws. Those on looking back at an old flight, and on clearing and adding to the logbook, rely on Stet's experimental model of a page. The compiler lets only logbook.stet and bench.stet use the browser's storage.

Page tests read the figures and drawings back, and try the mouse, touch, keys, a small screen, a hidden tab, reloads, two tabs, and storage that's damaged or full. Two tabs that save at the same moment, a killed browser, and storage that refuses or never answers have only been tried by hand.

## What the brief left open

- **Angles** are whole tenths of a degree. Seven doesn't go into 360, so 51.4° and 51.5° both count as even, and neither is shown as an error.
- **Marks** start at 100. Evenness loses 5 points for each degree of average miss, braces lose 3, and balance loses 1 for each 4 g. The overall mark is their average, with evenness counted twice. Hoops don't count.
- **Imbalance** adds up the pull of each 500 g blade, and of each 200 g brace by as much as it misses its angle. It makes the slow wobble, which for g grams is 130 × g / (g + 160) each way, in the picture's units. Misses also make a fast rattle, even when their pulls cancel.
- **Blades** have to be 18° apart before they can be bolted down. A nudge is 0.3° and a swing is 4.7°, which makes presses awkward to count.
- **Choosing fewer blades sets the latest aside.** Choosing more puts them back exactly where they were, earliest placed first, as many as fit. They outlast a reload, and never count in a mark, a flight or the flower. They're forgotten once you add, move or remove a blade, or bolt the blades down. Picking a blade without moving it forgets nothing.
- **A hub is logged as it takes off,** the way that it lay on the bench. Flying it again doesn't log it again. A hub that isn't finished outlasts a reload, but not the closing of its tab.
- **A flight that can't be read** is left out, with a notice, and stays in storage until the logbook is cleared. One that there's no room for gets a notice too. It's saved with that tab's next flight, and is lost if the tab is reloaded or closed first. The bench waits up to 3 s for the logbook before it deals.
- **An angle belongs to the petal that its middle faced.** A petal's length is its median error, drawn up to 8° either way. The dots are the latest 200 angles.
- **A habit is named only when it's sure.** In a family of n angles, one side's lead is the number that lean that way, less all the others, exact ones included. Under six angles, it's "Too early to say". A lead of 3√n or more is a habit, "You stretch these" or "You squeeze these", which takes at least nine angles. Otherwise a lead of 2√n or more is "Leaning wide, but it may be luck" or "Leaning narrow, but it may be luck", and is drawn more faintly. Anything less is "No clear habit". That goes for all three choices of angles to show.
- **"Least tested" goes by the way that the first blade points,** over all numbers of blades together. The petals' counts only break ties.
- **Among equally tested starts,** the one whose gaps would face the least measured petals wins, going by the number of blades that was chosen when it was dealt. The braces face the two directions that have had the fewest braces. Each leans at random within its direction. If another tab flies a hub, this tab's is dealt again, unless you've added a blade to it.

## Looking back

Looking back changes nothing: not the logbook, a mark, the flower's readings or the hub on the bench. New hubs are dealt from the whole logbook. A reload goes back to the bench, and the choices below start afresh, as do "Latest 20" and the chart's once the logbook is cleared.

- **With more than 20 flights, the flower offers "All hubs" and "Latest 20".** "Latest 20" draws it from the last 20 flights, whatever their blades, and outlines the earlier flights' petals wherever they measured something. Each finding has a second grade: "Lately", of the last 20, under "All hubs", and "Before", of all the others, under "Latest 20". All of it follows the choice of angles to show.
- **"Your progress" has a dot for each flight with the chosen number of blades,** which follows your latest flight until you choose. It shows Mark, Evenness, Balance or Braces. The scale runs up to 100, from the multiple of 20 that's at or below the lowest dot, and from 80 at most. Past 50 flights, the first ten and the latest ten each keep a fifth of the width, and those between are packed closer.
- **Its verdict takes 20 such flights.** Each of the first ten is paired with each of the latest ten. It's "You've improved" if the later mark is higher in at least 85 of those 100 pairs, "You've slipped" if it's lower in at least 85, and otherwise "No clear change". Equal marks count for neither. Each ten's median is halfway between its middle two marks, and isn't rounded.
- **A logbook row opens that flight's report,** with its number and the hub lying as it was built. Hoops aren't logged, so it gives them only once you've flown it again.
- **"Back to the bench" brings back the hub that was there,** at the same step. If the row was opened from a new hub's flight or report, it deals the next hub. An old flight closes in the same way when it's no longer in the logbook, as when any tab clears that. A hub with no blades added is still dealt again if another tab flies one meanwhile.

## Whole degrees

The report offers "Tenths" and "Whole degrees". It starts on "Tenths", and your choice lasts until you reload, through new hubs, old flights and clearing the logbook. It changes only how the report's angles are written. The marks, the flower and the hub's drawing still go by the tenths, so a gap whose miss reads "0°" may keep its wide or narrow color. No figure is as much as a degree from what was measured.

- **The gaps still total 360°.** Each goes to its nearest degree, and a half goes up, unless those wouldn't total 360°. Then as few as it takes are rounded the other way, starting with those nearest to a half. Among equals, the earlier ones clockwise from the red blade are the ones that go up. So equal gaps can read a degree apart, as a perfect seven's do: 52° + 52° + 51° + 51° + 51° + 52° + 51°. Turning the hub changes none of them.
- **With five or nine blades, a gap's miss is its figure less 72° or 40°.** With seven, it's the miss from 51.4° that "Tenths" gives, to the nearest degree, and a half goes up: +0.5° reads "+1°", and −0.5° reads "0°". So a perfect seven has no misses, even where a gap reads 52°.
- **A brace's "Set to" goes to the nearest degree,** and a half goes up. Its miss is that figure less the angle that was asked for.

## The code

site/src/rules/ has the rules and their claims, with no vars or views. workshop.stet and pilot.stet hold the page's state, logbook.stet and bench.stet keep it in the browser, and site/src/views/ draws it. The claims about what any handler may do are at the top of app.stet. Each file's tests are next to it.

It uses Stet's look, icons, dialog, shortcuts and data_table. It leaves out tabs, so that the flower stays on the same page as the bench; tooltips, since the petals' figures are always printed; gestures, which pans and zooms, where the table needs a bearing from its center; and toasts, since storage gives its own notice of a failed save, and the one about unreadable flights has to stay. There's no part for charts, so those are drawn by hand.
