# Space the Fan Blades

An inventor is building a helicopter out of ceiling fans, and has lost the protractor. You set the angles by eye, and then fly the result. It's a web page in HTML and SVG, written in Stet, whose pages are experimental. It has only been tried in Chromium.

1. **Space five, seven or nine blades.** Press the table to add one, and drag it to move it.
2. **Open two braces** to the angles that the inventor asks for.
3. **Fly through the hoops,** with the pointer or the up and down keys, or skip the flight.
4. **Read the report,** which measures every gap, in tenths or whole degrees. Drag the hub to see the same gaps another way up.

Below the workshop, a flower shows which directions you squeeze or stretch, a chart shows whether you're improving, and a logbook lists your flights and opens any of them again. They're kept in your browser. The Keys button lists the keyboard's shortcuts.

    stet run --watch                 # serves it at http://127.0.0.1:8080
    stet prove --thorough
    stet test --thorough --scripts   # needs Node 22.15 or later, and Chromium
    stet release                     # writes the site to site/dist

## The rules that it keeps

The proofs cover how each answer is worked out. Unless a rule below says otherwise, **the page around them is only tested:** that each control does its job, that the right hubs and choices are passed in, and all that's printed or drawn. The formulas and thresholds are in the sections that follow.

**Turning a finished hub never changes its score.**
- Proved: any hub, turned by any angle, has the same marks, gaps, wobble and rattle.
- Only tested: turning it leaves the flower alone.

**The displayed gaps always total 360°.**
- Proved: each gap runs from one blade to the next, and their figures total exactly 360°, in tenths and in whole degrees. In tenths, they're just what was measured. In whole degrees, each is its nearest degree whenever those total 360°.
- Proved: a finished hub has just the blades and braces that were on the bench, and no gap under 18°.
- Only tested: which gaps are rounded the other way when the nearest degrees don't total 360°.

**Whole degrees change only how the report's angles are written.**
- Proved: each gap, brace and miss gets a whole figure that's less than a degree from what was measured. Braces and misses are rounded as "Whole degrees" says below, given that a brace was asked for in whole degrees. No gap's miss points the wrong way, and an even gap has none. Turning a hub changes no gap's figure or miss.
- Only tested: the choice leaves the marks, the drawing, the flower and the logbook alone, and lasts until a reload. The hub and the line under Evenness print the same figures.

**Evenness is scored apart from balance, so errors that cancel can't earn a perfect mark.**
- Proved: evenness depends on the gaps alone, in any order, and larger misses never raise it. It's 100 just when every gap is less than 0.1° from an equal share. An overall 100 needs that, exact braces and a balance of 100. Each mark follows its formula.
- Only tested: the grams of imbalance that balance is marked from, and that 100 can be earned with each number of blades.

**New hubs start at the orientations least tested so far.**
- Proved: of eight directions, a new hub's first blade points in one that has had the fewest starts, and its braces face two that have had the fewest braces. Adding, moving or removing a blade, or opening a brace, can't turn the hub or change what its braces ask for.
- Only tested: how ties are broken, and the lean within a direction. A reload brings the same hub back if you've added a blade to it.

**The flight wobbles by the combined imbalance.**
- Proved: given the grams of imbalance, the wobble follows its formula. No grams make no wobble, and more always make more. It rattles just when evenness or the braces lost a point. Neither steering nor time changes either amount, though the wobble fades near the ground.
- Only tested: adding the pulls up into grams, and that the helicopter swings by that wobble. Both use sines, which the prover can't follow.

**The flower shows what you squeeze or stretch.**
- Proved: each gap and brace counts once, in the direction that its middle faced, as too wide, too narrow or exact. A hub with a perfect mark adds no errors. Each petal counts just its own angles, and no more than half of their errors lie on either side of its figure. So does each finding for upright, diagonal and level. The dots are the latest 200 angles.
- Proved: a finding is graded by its thresholds, so no habit is named on less. The figure under a habit or a leaning never points the other way.
- Only tested: with an even number of angles, the figure is halfway between the middle two.

**Choosing fewer blades can be undone.**
- Proved: changing the number of blades loses none, moves none and keeps their order, with as many on as fit. Changing it back leaves the hub just as it was. Blades that are set aside are forgotten just when you add, move or remove one, or bolt down. A finished hub has none of them.
- Only tested: those blades outlast a reload, and a half-built hub from an earlier version comes back.

**The logbook keeps every flight until you clear it.** Most of this is only tested.
- Proved, for the whole page: the logbook is asked to clear itself only after a yes in a dialog, and to add a hub only as that's finished. Finishing logs the hub at most once, just as it was built, and before it takes off.
- Proved: adding a flight asks for one save, of that hub, however many flights there are. It uses storage in just two other steps, which are only tested: noting its place and id, and holding it until it's saved. A new flight is placed after those that could be read, after the last place that was noted, and no earlier than the clock. Flights are sorted by place with none lost. A best mark is the highest among the hubs with that many blades.
- Only tested, with up to 600 flights: every hub that you finish is logged, the save keeps the other flights, and they're all read back. No code in logbook.stet or bench.stet adds or removes one except to log a hub, to save one that was held, or to clear them all.
- Only tested: flights are listed in the order that they flew, even when storage refuses or is slow, or the clock is wrong.

**Each hub counts once.**
- Proved: no work on a hub changes the id that it was dealt, and it's logged under that id. Of the saved flights, just one counts for each id, and all those that have no id do.
- Only tested: the one that counts is the first, hubs that are dealt separately get different ids, and a copy of a flown hub gives way to a new one.

**Scrolling from outside the table, or pressing keys while it's out of sight, never changes a hub.** This is only tested, as is all of "On the screen" below.

**Every flight is in just one of "Lately" and "Before".**
- Proved: the logbook divides into its last 20 flights and all those before them, with none lost, repeated or out of order.

**The verdict on progress doesn't mistake luck for learning.** It makes that unlikely, and can't rule it out.
- Proved: only flights with the chosen number of blades are judged, in the logbook's order, and there's a verdict just when there are 20 or more. It's "improved" just when the later mark is higher in 85 pairs or more, and "slipped" just when it's lower in as many. Each median is halfway between its ten's middle two marks, and under either verdict the medians differ that same way.

**Looking back changes nothing.**
- Proved: opening an old flight, turning it and taking off in it each leave the bench's hub as it was, with any blades that are set aside. Opening one forgets the last flight's hoops. However many you open, going back to a hub that was being built returns to the same step, and doesn't change the hub.
- Only tested: a row opens its own flight, no other key or button reaches the bench meanwhile, and the logbook stays as it was. So is what happens after a reload, a new hub's flight, clearing or another tab's flight.

It's also proved that a press picks no blade but the nearest one that can move, and that a press on the red blade picks none more than 12° away. Marking a hub, and working out its shake and its gaps' figures, never panic. The other proofs don't rule out a panic. Those on looking back, and on clearing and adding to the logbook, rely on Stet's experimental model of a page. The compiler lets only logbook.stet and bench.stet use the browser's storage.

Page tests read the figures and drawings back, and try the mouse, touch, keys, a small screen, a hidden tab, reloads, two tabs, and storage that's damaged or full. The scripts in site/test/ play the built page in Chromium, with storage that refuses or is slow, a wrong clock, and the Back button. Two tabs that save at the same moment and a killed browser have only been tried by hand.

## What the brief left open

- **Angles** are whole tenths of a degree. Seven doesn't go into 360, so 51.4° and 51.5° both count as even, and neither is shown as an error.
- **Marks** start at 100. Evenness loses 5 points for each degree of average miss, braces lose 3, and balance loses 1 for each 4 g. The overall mark is their average, with evenness counted twice. Hoops don't count.
- **Imbalance** adds up the pull of each 500 g blade, and of each 200 g brace by as much as it misses its angle. It makes the slow wobble, which for g grams is 130 × g / (g + 160) each way, in the picture's units. Misses also make a fast rattle, even when their pulls cancel.
- **Blades** have to be 18° apart before they can be bolted down. A nudge is 0.3° and a swing is 4.7°, which makes presses awkward to count.
- **Choosing fewer blades sets the latest aside.** Choosing more puts them back exactly where they were, earliest placed first, as many as fit. They outlast a reload, and never count in a mark, a flight or the flower. They're forgotten once you add, move or remove a blade, or bolt the blades down. Picking a blade without moving it forgets nothing.
- **A hub is logged as it takes off,** the way that it lay on the bench. Flying it again doesn't log it again. A hub that isn't finished outlasts a reload, but not the closing of its tab.
- **A flight that can't be read** is left out, with a notice, and stays in storage until the logbook is cleared. One that there's no room for gets a notice too. It's saved with that tab's next flight, and is lost if the tab is reloaded or closed first. The bench waits up to 3 s for the logbook before it deals.
- **A new flight comes after all that flew before it,** whether or not they can be read. One that's flown while the logbook can't be read also waits in its tab until it's saved, so it outlasts a reload, but not the closing of that tab. A flight can be misplaced only if three things go wrong together: an earlier one can't be read, the browser hasn't kept the note of that one's place, and the clock has been set back.
- **Once a hub has flown, every copy of it gives way to a newly dealt hub,** changed since or not. Copies come from the Back button, or from copying a tab. Hubs that were dealt separately each count, however alike they are. One that an earlier version left half built has no id, so it goes by its exact heading and the braces that it was dealt.
- **Storage can't always tell a tab that its hub has flown.** The tab learns that from the logbook, or from a note of the last 100 hubs' ids. That note, and the last flight's place, are all that outlast clearing. If neither has the hub, as when storage is full or blocked, the copy stays and can be flown. Should both flights then reach the logbook, only the first counts.
- **An angle belongs to the petal that its middle faced.** A petal's length is its median error, drawn up to 8° either way. The dots are the latest 200 angles.
- **A habit is named only when it's sure.** In a family of n angles, one side's lead is the number that lean that way, less all the others, exact ones included. Under six angles, it's "Too early to say". A lead of 3√n or more is a habit, "You stretch these" or "You squeeze these", which takes at least nine angles. Otherwise a lead of 2√n or more is "Leaning wide, but it may be luck" or "Leaning narrow, but it may be luck", and is drawn more faintly. Anything less is "No clear habit". That goes for all three choices of angles to show.
- **"Least tested" goes by the way that the first blade points,** over all numbers of blades together. The petals' counts only break ties.
- **Among equally tested starts,** the one whose gaps would face the least measured petals wins, going by the number of blades that was chosen when it was dealt. The braces face the two directions that have had the fewest braces. Each leans at random within its direction. If another tab flies a hub, this tab's is dealt again, unless you've added a blade to it.

## On the screen

- **Each step opens in view,** in any window of at least 568 × 280 or 320 × 480. The page scrolls to the whole table or sky, which shrinks to fit, and to a building step's heading and the button that goes on. A phone on its side has the controls beside the table, which stays in view as they scroll by. The window's size changes no angle, mark or hoop.
- **A press outside the round table does nothing,** and a swipe from there scrolls the page. A drag that starts on the table may stray off it.
- **While none of the table is on screen, no key changes the hub** or turns a report's. That includes Enter and Space on a building step's button, which keeps the focus as it scrolls away. The keys work again once any of the table shows.

## Looking back

Looking back changes nothing: not the logbook, a mark, the flower's readings or the hub on the bench. New hubs are dealt from the whole logbook. A reload goes back to the bench, and the choices below start afresh, as do "Latest 20" and the chart's once the logbook is cleared.

- **With more than 20 flights, the flower offers "All hubs" and "Latest 20".** "Latest 20" draws it from the last 20 flights, whatever their blades, and outlines the earlier flights' petals wherever they measured something. Each finding has a second grade: "Lately", of the last 20, under "All hubs", and "Before", of all the others, under "Latest 20". All of it follows the choice of angles to show.
- **"Your progress" has a dot for each flight with the chosen number of blades,** which follows your latest flight until you choose. It shows Mark, Evenness, Balance or Braces. The scale runs up to 100, from the multiple of 20 that's at or below the lowest dot, and from 80 at most. Past 50 flights, the first ten and the latest ten each keep a fifth of the width, and those between are packed closer.
- **Its verdict takes 20 such flights.** Each of the first ten is paired with each of the latest ten. It's "You've improved" if the later mark is higher in at least 85 of those 100 pairs, "You've slipped" if it's lower in at least 85, and otherwise "No clear change". Equal marks count for neither. Each ten's median is halfway between its middle two marks, and isn't rounded.
- **A logbook row opens that flight's report,** with its number and the hub lying as it was built. Hoops aren't logged, so it gives them only once you've flown it again.
- **"Back to the bench" brings back the hub that was there,** at the same step, unless a copy of it has flown meanwhile. If the row was opened from a new hub's flight or report, it deals the next hub. An old flight closes in the same way when it's no longer in the logbook, as when any tab clears that. A hub with no blades added is still dealt again if another tab flies one meanwhile.

## Whole degrees

The report offers "Tenths" and "Whole degrees". It starts on "Tenths", and your choice lasts until you reload, through new hubs, old flights and clearing the logbook. It changes only how the report's angles are written. The marks, the flower and the hub's drawing still go by the tenths, so a gap whose miss reads "0°" may keep its wide or narrow color. No figure is as much as a degree from what was measured.

- **The gaps still total 360°.** Each goes to its nearest degree, and a half goes up, unless those wouldn't total 360°. Then as few as it takes are rounded the other way, starting with those nearest to a half. Among equals, the earlier ones clockwise from the red blade are the ones that go up. So equal gaps can read a degree apart, as a perfect seven's do: 52° + 52° + 51° + 51° + 51° + 52° + 51°. Turning the hub changes none of them.
- **With five or nine blades, a gap's miss is its figure less 72° or 40°.** With seven, it's the miss from 51.4° that "Tenths" gives, to the nearest degree, and a half goes up: +0.5° reads "+1°", and −0.5° reads "0°". So a perfect seven has no misses, even where a gap reads 52°.
- **A brace's "Set to" goes to the nearest degree,** and a half goes up. Its miss is that figure less the angle that was asked for.

## Known limits

The reviews found these, and they stay as they are. REVIEWS.md has the details.

- **Spacing every blade a little short can rightly read as "You squeeze these" in every direction.** The gaps still total 360°, but most of them are narrow and only the last is wide.
- **Luck can earn a verdict or a habit.** In simulations, 8% of players who never changed were told that they'd improved or slipped at some time in 100 flights, and 2 to 3% of those with only random errors were told of a habit within 30 hubs.
- **A swipe that starts on the table moves a blade,** and there's no undo. If the page misses the mouse button's release, the blade follows the pointer until the next click.
- **"Nudge clockwise" is cut off** in a window that's 280 px wide or less.
- **A reload deals a hub with no blades added afresh,** and forgets the number of blades that you chose for it.
- **A flight that there was no room for** isn't saved just because there's room again. It outlasts another tab's clearing, and comes back with its own tab's next flight.
- **If no saved flight can be read,** the notice stays, and there's no "Clear the logbook" until you've flown another.
- **Clearing can be undone** by a reload straight after clearing a large logbook, once you accept the browser's warning. Flights that the first version saved can also come back if the browser is killed just after.
- **A tab that still runs the first version** files its flights among the oldest.

## The code

site/src/rules/ has the rules and their claims, with no vars or views. workshop.stet and pilot.stet hold the page's state, logbook.stet and bench.stet keep it in the browser, and site/src/views/ draws it. The claims about what any handler may do are at the top of app.stet. Each file's tests are next to it.

It uses Stet's look, icons, dialog, shortcuts and data_table. It leaves out tabs, so that the flower stays on the same page as the bench; tooltips, since the petals' figures are always printed; gestures, which pans and zooms, where the table needs a bearing from its center; and toasts, since storage gives its own notice of a failed save, and the one about unreadable flights has to stay. There's no part for charts, so those are drawn by hand.
