# Space the Fan Blades

This is a game for training your eye for angles. An inventor is building a helicopter out of ceiling fans, and has lost the protractor. You space the blades by eye, and then fly the result, which shakes with every mistake. Over many hubs, a flower-shaped chart shows in which directions you squeeze or stretch angles.

It's a web page in HTML and SVG, written in Stet, whose pages are experimental. It has no server, and keeps your flights in your browser. It has only been tried in Chromium.

## Run it, and play one hub

Run this in the project's folder, and open http://127.0.0.1:8080. It needs Node 22.15 or later.

    stet run --watch

1. **Space five, seven or nine blades.** The red one is fixed. Press the round table to add each of the others, drag them until the gaps look even, and press "Bolt them down".
2. **Open two braces** to the angles that the inventor asks for, and tighten each one.
3. **Fly through the hoops** with the pointer or the up and down keys, or skip the flight.
4. **Read the report,** which measures every gap and gives your marks. Drag the hub to see the same gaps another way up.

The flower, a chart of your progress and the logbook are below the workshop. The Keys button lists the keyboard's shortcuts.

Suppose that your braces are exact, and your blades are 82°, 144°, 216° and 288° clockwise from the red one. The first of those is 10° out, so the gaps read 82°, 62°, 72°, 72° and 72°, and the hub is 87 g heavy on one side. This command gives its marks, from angles in tenths of a degree:

    $ stet eval site/src/rules/marks.stet 'marks(samples.hub_of([0, 820, 1440, 2160, 2880]))'
    marks(samples.hub_of([0, 820, 1440, 2160, 2880])) => Marks { evenness: 80, balance: 79, braces: 100, overall: 84 }

## What's proved, and what's only tested

The proofs cover how each answer is worked out, by the rules that are given further down. Unless a line here says otherwise, **the page around them is only tested.** That means each control doing its job, the right hubs and choices being passed in, and all that's printed or drawn.

    stet prove --thorough
    stet test --thorough --scripts   # This needs Chromium too.

**Turning a finished hub never changes its score.** It's proved that any hub, turned by any angle, has the same marks, gaps, figures, wobble and rattle. It's only tested that turning it leaves the flower alone.

**The displayed gaps always total 360°.** It's proved that each gap runs from one blade to the next, and that their figures total exactly 360°. In tenths, the figures are just what was measured. In whole degrees, every figure is less than a degree from that, each gap is its nearest degree whenever those total 360°, and braces and misses are rounded by their rules, given that a brace was asked for in whole degrees. No gap's miss points the wrong way, and an even gap has none. Which gaps are rounded the other way is only tested.

**Errors that cancel can't earn a perfect mark.** It's proved that each mark follows its formula, that evenness depends on the gaps alone, in any order, and that larger misses never raise it. It's 100 just when every gap is even. An overall 100 needs that, exact braces and a balance of 100. It's only tested that 100 can be earned with each number of blades.

**The flight wobbles by the combined imbalance.** Given the grams of imbalance, it's proved that the wobble follows its formula, so no grams make none and more always make more. The craft rattles just when evenness or the braces lost a point, and neither steering nor time changes either amount. Adding the pulls up into grams, and swinging the helicopter by its wobble, are only tested. Both use sines, which the prover can't follow.

**New hubs start at the orientations least tested so far.** It's proved that the first blade and the braces face the least tested directions, and that no work on a hub can turn it or change what its braces ask for. How ties are broken, and the lean within a direction, are only tested.

**A finished hub is just what you built.** It's proved to have the blades and braces that were on the bench, none that were set aside, and no gap under 18°. Changing the number of blades loses none, moves none and keeps their order, and changing it back leaves the hub as it was. The rule on forgetting blades that are set aside is proved too. A press picks no blade but the nearest one that can move, and a press on the red blade picks none more than 12° away. Keeping a hub through a reload is only tested.

**The flower shows what you squeeze or stretch.** It's proved that each gap and brace counts once, in its own direction, as too wide, too narrow or exact, and that a hub with a perfect mark adds no errors. Each petal and each finding counts just its own angles, and no more than half of their errors lie on either side of its figure. A finding is graded exactly by its thresholds, and the figure under a habit or a leaning never points the other way. The dots are the latest angles, and every flight is in just one of "Lately" and "Before", in order. It's only tested that the median of an even number of angles is halfway between the middle two.

**The verdict on progress follows its rule.** It's proved that only flights with the chosen number of blades are judged, in the logbook's order, that the verdict and its medians are as the rule says, and that the medians differ the way that the verdict says.

**The logbook keeps every flight until you clear it, but most of that is only tested.** For the whole page, it's proved that the logbook is asked to clear itself only after a yes in a dialog, and to add a hub only as that's finished. Finishing logs the hub at most once, just as it was built, and before it takes off. That asks for one save, however many flights there are, and uses storage otherwise only to note the takeoff and to hold the flight. A new flight's sort key follows its rule, and sorting loses no flight. A best mark is the highest among the hubs with that many blades. It's only tested, with up to 600 flights, that every finished hub is logged, that the save keeps the other flights, and that they're all read back in order.

**Each hub counts once.** It's proved that no work on a hub changes its id, that it's logged under that id, and that just one saved flight counts for each id, as do all that have none. It's only tested that the one which counts is the first, that separate hubs get different ids, and that copies give way.

**Looking back changes nothing.** It's proved that opening an old flight, turning it and taking off in it each leave the bench's hub as it was, and that opening one forgets the last flight's hoops. However many you open, going back to a hub that was being built returns to the same step, and doesn't change the hub. It's only tested that a row opens its own flight, that no other key or button reaches the bench meanwhile, and that the logbook stays as it was. So is what happens after a reload, another flight or clearing.

Marking a hub, and working out its shake and its gaps' figures, are proved never to panic. The other proofs don't rule out a panic. Those on looking back, and on clearing and adding to the logbook, rely on Stet's experimental model of a page.

The page tests read the figures and drawings back. They try the mouse, touch, keys, windows of many sizes, a hidden tab, reloads, several tabs, and storage that's damaged or full. The scripts in site/test/ play the built page in Chromium, with storage that refuses or is slow, a wrong clock, and the Back button. Two tabs that save at the same moment, and a killed browser, have only been tried by hand.

## The rules

### Building a hub

- **Angles are whole tenths of a degree.** A gap is even if it's less than 0.1° from an equal share. So with seven blades, 51.4° and 51.5° are both even, and neither is shown as an error.
- **Blades have to be 18° apart** before they can be bolted down. A nudge is 0.3° and a swing is 4.7°, which makes presses awkward to count.
- **Choosing fewer blades sets the latest aside.** Choosing more puts them back exactly where they were, earliest placed first, as many as fit. They never count in a mark, a flight or the flower. They're forgotten just when you add, move or remove a blade, or bolt the blades down, so picking one without moving it forgets nothing.
- **A hub that you've added a blade to outlasts a reload,** along with any blades that are set aside, but not the closing of its tab.

### Dealing

- **A new hub's first blade points in the least tested of eight directions,** which is one that has had the fewest starts in the whole logbook, over all numbers of blades together. Among equals, the one whose gaps would face the least measured petals wins, going by the number of blades that was chosen when it was dealt. The braces face two directions that have had the fewest braces. The blade and the braces each lean at random within their direction.
- **The bench waits up to 3 s for the logbook** before it deals.
- **A bare hub, which has no blades added, is dealt again when the logbook changes,** as when another tab flies one. That goes on behind an old flight too, except that a bare hub there outlasts clearing.
- **Each hub counts once, however many copies it has.** Copies come from the Back button, or from copying a tab, and share the id that the hub was dealt. Once it has flown, every copy gives way to a new hub, whether it has been changed or not. A tab learns of the flight from the logbook, or from a note of the last 100 hubs' ids. If neither has it, as when storage is full or blocked, the copy stays and can be flown, and only the first flight counts. Hubs that were dealt separately each count, however alike they are. A half-built hub that was saved with no id goes by its exact heading and the braces that it was dealt.

### Marks and the flight

- **Marks start at 100.** Evenness loses 5 points for each degree of average miss, braces lose 3, and balance loses 1 for each 4 g. The overall mark is their average, with evenness counted twice. Hoops don't count.
- **Imbalance adds up the pull of each 500 g blade,** and of each 200 g brace by as much as it misses its angle. It makes the slow wobble, which for g grams is 130 × g / (g + 160) each way, in the picture's units, and fades near the ground. Misses also make a fast rattle, even when their pulls cancel.

### Whole degrees

The report starts on "Tenths". A choice of "Whole degrees" lasts until you reload, through new hubs, old flights and clearing. It changes only how the report's angles are written, on the hub and in the text beside it. The marks, the flower, the logbook and the drawing still go by the tenths, so a gap whose miss reads "0°" may keep its wide or narrow color.

- **Each gap goes to its nearest degree,** and a half goes up, unless those wouldn't total 360°. Then as few as it takes are rounded the other way, starting with those nearest to a half. Among equals, the earlier ones clockwise from the red blade go up. So a perfect seven reads 52° + 52° + 51° + 51° + 51° + 52° + 51°.
- **With five or nine blades, a gap's miss is its figure less 72° or 40°.** With seven, it's the miss from 51.4° that "Tenths" gives, to the nearest degree, and a half goes up: +0.5° reads "+1°", and −0.5° reads "0°". So a perfect seven has no misses.
- **A brace's "Set to" goes to the nearest degree,** and a half goes up. Its miss is that figure less the angle that was asked for.

### The flower

- **An angle belongs to the petal that its middle faced.** A petal's length is its median error, drawn up to 8° either way. The dots are the latest 200 angles.
- **A habit is named only when it's sure.** There's a finding for each of upright, diagonal and level. Among its n angles, one side's lead is the number that lean that way, less all the others, exact ones included. Under six angles, it's "Too early to say". A lead of 3√n or more is a habit, "You stretch these" or "You squeeze these", which takes at least nine angles. Otherwise a lead of 2√n or more is "Leaning wide, but it may be luck" or "Leaning narrow, but it may be luck", and is drawn more faintly. Anything less is "No clear habit".
- **With more than 20 flights, it offers "All hubs" and "Latest 20".** "Latest 20" draws it from the last 20 flights, whatever their blades, and outlines the earlier flights' petals wherever they measured something. Each finding has a second grade: "Lately", of the last 20, under "All hubs", and "Before", of all the others, under "Latest 20".
- **All of that follows the choice of angles to show.** A reload starts both choices afresh, and clearing goes back to "All hubs".

### Your progress

- **The chart has a dot for each flight with the chosen number of blades,** which follows your latest flight until you choose. It shows Mark, Evenness, Balance or Braces. Both choices start afresh after a reload or clearing. The scale runs up to 100, from the multiple of 20 that's at or below the lowest dot, and from 80 at most. Past 50 flights, the first ten and the latest ten each keep a fifth of the width, and those between are packed closer.
- **Its verdict takes 20 such flights.** Each of the first ten is paired with each of the latest ten. It's "You've improved" if the later mark is higher in at least 85 of those 100 pairs, "You've slipped" if it's lower in at least 85, and otherwise "No clear change". Equal marks count for neither. Each ten's median is halfway between its middle two marks, and isn't rounded.

### The logbook

- **A hub is logged as it takes off,** the way that it lay on the bench. Flying it again doesn't log it again.
- **Flights are numbered in the order that they flew.** A new one's sort key is later than those of the flights that can be read, later than the last one that was noted, and no earlier than the clock. So it can be out of order only if three things go wrong together: an earlier flight can't be read, the browser hasn't kept the note of its sort key, and the clock has been set back.
- **A flight that can't be read is left out,** with a notice, and stays in storage until you clear the logbook.
- **A flight that's flown while the logbook can't be read is held in its tab** until it's saved. It outlasts a reload, but not the closing of that tab.
- **A flight that there's no room for gets a notice.** It's saved with that tab's next flight, and not just because there's room again. Until then it outlasts another tab's clearing, but is lost if its own tab is reloaded or closed.
- **Clearing forgets every flight.** Only the note of the latest ids and the last sort key outlasts it.

### Looking back

- **A logbook row opens that flight's report,** with its number, and with the hub lying as it was built. Hoops aren't logged, so it gives them only once you've flown it again. Nothing that you do there changes the logbook, a mark, the flower or the hub on the bench.
- **"Back to the bench" returns to the step that you left.** If that was a new hub's flight or report, it deals the next hub. A reload goes back to the bench too. So does an old flight that's no longer in the logbook, as when any tab clears that.

### On the screen

- **Each step opens in view,** in any window of at least 568 × 280 or 320 × 480. The page scrolls to the whole table or sky, which shrinks to fit, and to a building step's heading and the button that goes on. A phone on its side has the controls beside the table, which stays in view as they scroll by. The window's size changes no angle, mark or hoop.
- **A press outside the round table does nothing,** and a swipe from there scrolls the page. A drag that starts on the table may stray off it.
- **While none of the table is on screen, no key changes the hub** or turns a report's. That includes Enter and Space on a building step's button, which keeps the focus as it scrolls away.

## Known limits

- **Spacing every blade a little short can rightly read as "You squeeze these" in every direction.** The gaps still total 360°, but most of them are narrow and only the last is wide.
- **Luck can earn a verdict or a habit.** In simulations, 8% of players who never changed were told that they'd improved or slipped at some time in 100 flights, and 2 to 3% of those with only random errors were told of a habit within 30 hubs.
- **A swipe that starts on the table moves a blade,** and there's no undo. If the page misses the mouse button's release, the blade follows the pointer until the next click.
- **"Nudge clockwise" is cut off** in a window that's 280 px wide or less.
- **A reload deals a bare hub afresh,** and forgets the number of blades that you chose for it.
- **If no saved flight can be read,** the notice stays, and there's no "Clear the logbook" until you've flown another.
- **Clearing can be undone** by a reload straight after clearing a large logbook, once you accept the browser's warning. Flights in the first format can also come back if the browser is killed just after.
- **A tab whose page is old enough to save in the first format** files its flights among the oldest.

## The code

The code is in site/src/, and `stet release` writes the site to site/dist.

| Where | What it holds |
|-|-|
| app.stet | The page, and the claims about what any handler may do |
| rules/ | The rules and their claims, with no vars or views |
| workshop.stet | The steps that a hub goes through |
| workshop/ | The hub on the bench (workpiece), when it's replaced (dealer), dragging and nudging (grip), old flights (looking_back), and word of the logbook's changes (news) |
| pilot.stet, keys.stet | The flight that's under way, and the keyboard's shortcuts |
| logbook.stet | The flights, and at its top, the list of saved formats that are read |
| logbook/ | The logbook's four stores in the browser |
| bench.stet | Keeping a half-built hub through a reload |
| views/ | All that's drawn. frame.stet brings each step into view, and site/style.css makes it fit |

The compiler lets only logbook/ and bench.stet use the browser's storage, and only the dealer replace the bench's hub. No code adds or removes a flight except to log a hub, to save one that was held, or to clear them all. Tests are beside the files that they test, and the page tests share the helpers in player.tests.

The page uses Stet's look, icons, dialog, shortcuts and data_table. It leaves out tabs, so that the flower stays on the same page as the bench; tooltips, since the petals' figures are always printed; gestures, which pans and zooms, where the table needs a bearing from its center; and toasts, since storage gives its own notice of a failed save, and the one about unreadable flights has to stay. There's no part for charts, so those are drawn by hand.
