# Space the Fan Blades

This is a game for training your eye for angles. An inventor is building a helicopter out of ceiling fans, and has lost the protractor. You space the blades by eye, and then fly the result, which shakes with every mistake. Over many hubs, a flower-shaped chart shows in which directions you squeeze or stretch angles.

It's a web page in HTML and SVG, written in Stet, whose pages are experimental. It has no server, and keeps your flights in your browser. It has only been tried in Chromium.

## Run it, and play one hub

Run this in the project's folder, and open http://127.0.0.1:8080. It needs Node 22.15 or later.

    stet run --watch

1. **Space five, seven or nine blades.** The red one is fixed. Press the round table to add each of the others, drag them until the gaps look even, and press "Bolt them down".
2. **Open two braces** to the angles that the inventor asks for, and tighten each one.
3. **Fly through the hoops** with the pointer or the up and down keys, or skip the flight.
4. **Read the report,** which measures every gap and gives your marks. Drag the hub to see the same gaps another way up.

The flower, a chart of your progress and the logbook are below the workshop. The Keys button lists the keyboard's shortcuts.

Suppose that your braces are exact, and your blades are 82°, 144°, 216° and 288° clockwise from the red one. The first of those is 10° out, so the gaps read 82°, 62°, 72°, 72° and 72°, and the hub is 87 g heavy on one side. This command gives its marks, from angles in tenths of a degree:

    $ stet eval site/src/rules/marks.stet 'marks(samples.hub_of([0, 820, 1440, 2160, 2880]))'
    marks(samples.hub_of([0, 820, 1440, 2160, 2880])) => Marks { evenness: 80, balance: 79, braces: 100, overall: 84 }

## What's proved, and what's only tested

    stet prove --thorough
    stet test --thorough --scripts   # This needs Chromium too.

The proofs cover how each answer is worked out, by the rules that are given further down. These things are proved:

- **Turning a finished hub never changes its score,** or its gaps, figures, wobble or rattle.
- **The displayed gaps always total 360°,** and each runs from one blade to the next. Tenths are just what was measured. Whole figures are less than a degree from that, and follow their rules, apart from which gaps are rounded the other way. No gap's miss points the wrong way, and an even gap has none.
- **Errors that cancel can't earn a perfect mark.** Each mark follows its formula. Evenness depends on the gaps alone, in any order, and larger misses never raise it. An overall 100 needs even gaps, exact braces and a balance of 100.
- **The wobble follows its formula,** given the grams of imbalance. The craft rattles just when evenness or the braces lost a point. Neither steering nor time changes either amount.
- **A new hub and its braces face the least tested directions.** No work on it can turn it, or change its id or what its braces ask for.
- **A finished hub is just what was on the bench,** with no blades too close together. Setting blades aside follows its rule, and so does picking one.
- **The flower counts each gap and brace once,** in its own direction, and a perfect hub adds no errors. No more than half of a petal's or a finding's errors lie on either side of its figure. Grades follow their thresholds exactly, and the figure under a habit or a leaning never points the other way. The dots are the latest angles, and every flight is in just one of "Lately" and "Before".
- **The verdict on progress and its medians follow their rules,** and never disagree. A best mark is the highest with that many blades.
- **The logbook is asked to clear itself only after a yes, and to add a hub only as that's finished.** Finishing asks for at most one flight to be saved: that hub, under its id, before it takes off. Sort keys follow their rule, and sorting loses no flight. Just one saved flight counts for each id, as do all that have none.
- **Opening, turning or taking off in an old flight leaves the bench's hub alone.** Going back to a hub that was being built returns to the same step, however many flights you opened.
- **Marking a hub, and working out its shake and its gaps' figures, never panic.** The other proofs don't rule out a panic.

The proofs on old flights, and on clearing and adding to the logbook, rely on Stet's experimental model of a page.

**Everything else is only tested.** That takes in the page around the rules: that each control does its job, that the right hubs and choices are passed in, and all that's printed or drawn. It also takes in:

- adding the pulls up into grams, and swinging the helicopter, since the prover can't follow sines;
- that 100 can be earned, and that a petal's median is halfway between its middle two errors;
- how ties between starts are broken, and when a hub is dealt again or gives way;
- that separate hubs get different ids, and that the first flight for an id is the one that counts;
- that every finished hub is logged, kept and read back in order, which is tried with up to 600 flights;
- what outlasts a reload, and what an old flight does when the logbook changes.

The page tests try the mouse, touch, keys, windows of many sizes, a hidden tab, reloads, several tabs, and storage that's damaged or full. The scripts in site/test/ play the built page with storage that refuses or is slow, a wrong clock, and the Back button. Two tabs that save at the same moment, and a killed browser, have only been tried by hand.

## The rules

### Building a hub

- **Angles are whole tenths of a degree.** A gap is even if it's less than 0.1° from an equal share. So with seven blades, 51.4° and 51.5° are both even, and neither is shown as an error.
- **A press picks no blade but the nearest one that can move,** and a press on the red blade picks none more than 12° away.
- **Blades have to be 18° apart** before they can be bolted down. A nudge is 0.3° and a swing is 4.7°, which makes presses awkward to count.
- **Choosing fewer blades sets the latest aside.** Choosing more puts them back exactly where they were, earliest placed first, as many as fit. They outlast a reload as the hub does, and never count in a mark, a flight or the flower. They're forgotten just when you add, move or remove a blade, or bolt the blades down, so picking one without moving it forgets nothing.
- **A hub that you've added a blade to outlasts a reload,** but not the closing of its tab.

### Dealing

- **A new hub's first blade points in the least tested of eight directions,** which is one that has had the fewest starts in the whole logbook, over all numbers of blades together. Among equals, the one whose gaps would face the least measured petals wins, going by the number of blades that was chosen when it was dealt. The braces face two directions that have had the fewest braces. The blade and the braces each lean at random within their direction.
- **The bench waits up to 3 s for the logbook** before it deals.
- **A bare hub, which has no blades added, is dealt again when the logbook changes,** as when another tab flies one. That goes on behind an old flight too, except that a bare hub there outlasts clearing.
- **Each hub counts once, however many copies it has.** Copies come from the Back button, or from copying a tab, and share the id that the hub was dealt. Once it has flown, every copy gives way to a new hub, whether it has been changed or not. A tab learns of the flight from the logbook, or from a note of the last 100 hubs' ids. If neither has it, as when storage is full or blocked, the copy stays and can be flown, and only the first flight counts. Hubs that were dealt separately each count, however alike they are. A half-built hub that was saved with no id goes by its exact heading and the braces that it was dealt.

### Marks and the flight

- **Marks start at 100.** Evenness loses 5 points for each degree of average miss, braces lose 3, and balance loses 1 for each 4 g. The overall mark is their average, with evenness counted twice. Hoops don't count.
- **Imbalance adds up the pull of each 500 g blade,** and of each 200 g brace by as much as it misses its angle. It makes the slow wobble, which for g grams is 130 × g / (g + 160) each way, in the picture's units, and fades near the ground. Misses also make a fast rattle, even when their pulls cancel.

### Whole degrees

The report starts on "Tenths". A choice of "Whole degrees" lasts until you reload, through new hubs, old flights and clearing. It changes only how the report's angles are written, on the hub and in the text beside it. The marks, the flower, the logbook and the drawing still go by the tenths, so a gap whose miss reads "0°" may keep its wide or narrow color.

- **Each gap goes to its nearest degree,** and a half goes up, unless those wouldn't total 360°. Then as few as it takes are rounded the other way, starting with those nearest to a half. Among equals, the earlier ones clockwise from the red blade go up. So a perfect seven reads 52° + 52° + 51° + 51° + 51° + 52° + 51°.
- **With five or nine blades, a gap's miss is its figure less 72° or 40°.** With seven, it's the miss from 51.4° that "Tenths" gives, to the nearest degree, and a half goes up: +0.5° reads "+1°", and −0.5° reads "0°". So a perfect seven has no misses.
- **A brace's "Set to" goes to the nearest degree,** and a half goes up. Its miss is that figure less the whole degrees that were asked for.

### The flower

- **An angle belongs to the petal that its middle faced.** A petal's length is its median error, drawn up to 8° either way. The dots are the latest 200 angles.
- **A habit is named only when it's sure.** There's a finding for each of upright, diagonal and level. Among its n angles, one side's lead is the number that lean that way, less all the others, exact ones included. Under six angles, it's "Too early to say". A lead of 3√n or more is a habit, "You stretch these" or "You squeeze these", which takes at least nine angles. Otherwise a lead of 2√n or more is "Leaning wide, but it may be luck" or "Leaning narrow, but it may be luck", and is drawn more faintly. Anything less is "No clear habit".
- **With more than 20 flights, it offers "All hubs" and "Latest 20".** "Latest 20" draws it from the last 20 flights, whatever their blades, and outlines the earlier flights' petals wherever they measured something. Each finding has a second grade: "Lately", of the last 20, under "All hubs", and "Before", of all the others, under "Latest 20".
- **All of that follows the choice of angles to show.** A reload starts both choices afresh, and clearing goes back to "All hubs".

### Your progress

- **The chart has a dot for each flight with the chosen number of blades,** which follows your latest flight until you choose. It shows Mark, Evenness, Balance or Braces. Both choices start afresh after a reload or clearing. The scale runs up to 100, from the multiple of 20 that's at or below the lowest dot, and from 80 at most. Past 50 flights, the first ten and the latest ten each keep a fifth of the width, and those between are packed closer.
- **Its verdict takes 20 such flights.** Each of the first ten is paired with each of the latest ten. It's "You've improved" if the later mark is higher in at least 85 of those 100 pairs, "You've slipped" if it's lower in at least 85, and otherwise "No clear change". Equal marks count for neither. Each ten's median is halfway between its middle two marks, and isn't rounded.

### The logbook

- **A hub is logged as it takes off,** the way that it lay on the bench. That takes one save, however many flights there are. Flying it again doesn't log it again.
- **Flights are numbered in the order that they flew.** A new one's sort key is later than those of the flights that can be read, later than the last one that was noted, and no earlier than the clock. So it can be out of order only if three things go wrong together: an earlier flight can't be read, the browser hasn't kept the note of its sort key, and the clock has been set back.
- **A flight that can't be read is left out,** with a notice, and stays in storage until you clear the logbook.
- **A flight that's flown while the logbook can't be read is held in its tab** until it's saved. It outlasts a reload, but not the closing of that tab.
- **A flight that there's no room for gets a notice.** It's saved with that tab's next flight, and not just because there's room again. Until then it outlasts another tab's clearing, but is lost if its own tab is reloaded or closed.
- **Clearing forgets every flight.** Only the note of the latest ids and the last sort key outlasts it.

### Looking back

- **A logbook row opens that flight's report,** with its number, and with the hub lying as it was built. Hoops aren't logged, so it gives them only once you've flown it again. Nothing that you do there changes the logbook, a mark, the flower or the hub on the bench.
- **"Back to the bench" returns to the step that you left.** If that was a new hub's flight or report, it deals the next hub. A reload goes back to the bench too. So does an old flight that's no longer in the logbook, as when any tab clears that.

### On the screen

- **Each step opens in view,** in any window of at least 568 × 280 or 320 × 480. The page scrolls to the whole table or sky, which shrinks to fit, and to a building step's heading and the button that goes on. A phone on its side has the controls beside the table, which stays in view as they scroll by. The window's size changes no angle, mark or hoop.
- **A press outside the round table does nothing,** and a swipe from there scrolls the page. A drag that starts on the table may stray off it.
- **While none of the table is on screen, no key changes the hub** or turns a report's. That includes Enter and Space on a building step's button, which keeps the focus as it scrolls away.

## Known limits

- **Spacing every blade a little short can rightly read as "You squeeze these" in every direction.** The gaps still total 360°, but most of them are narrow and only the last is wide.
- **Luck can earn a verdict or a habit.** In simulations, 8% of players who never changed were told that they'd improved or slipped at some time in 100 flights, and 2 to 3% of those with only random errors were told of a habit within 30 hubs.
- **A swipe that starts on the table moves a blade,** and there's no undo. If the page misses the mouse button's release, the blade follows the pointer until the next click.
- **"Nudge clockwise" is cut off** in a window that's 280 px wide or less.
- **A reload deals a bare hub afresh,** and forgets the number of blades that you chose for it.
- **If no saved flight can be read,** the notice stays, and there's no "Clear the logbook" until you've flown another.
- **Clearing can be undone** by a reload straight after clearing a large logbook, once you accept the browser's warning. Flights in the first format can also come back if the browser is killed just after.
- **A tab whose page is old enough to save in the first format** files its flights among the oldest.

## The code

The code is in site/src/, and `stet release` writes the site to site/dist.

| Where | What it holds |
|-|-|
| app.stet | The page, and the claims about what any handler may do |
| rules/ | The rules and their claims, with no vars or views |
| workshop.stet | The steps that a hub goes through |
| workshop/ | The hub on the bench (workpiece), when it's replaced (dealer), dragging and nudging (grip), old flights (looking_back), and word of the logbook's changes (news) |
| pilot.stet, keys.stet | The flight that's under way, and the keyboard's shortcuts |
| logbook.stet | The flights, and at its top, the list of saved formats that are read |
| logbook/ | The logbook's four stores in the browser |
| bench.stet | Keeping a half-built hub through a reload |
| views/ | All that's drawn. frame.stet brings each step into view, and site/style.css makes it fit |

The compiler lets only logbook/ and bench.stet use the browser's storage, and only the dealer replace the bench's hub. No code adds or removes a flight except to log a hub, to save one that was held, or to clear them all. Tests are beside the files that they test, and the page tests share the helpers in player.tests.

The page uses Stet's look, icons, dialog, shortcuts and data_table. It leaves out tabs, so that the flower stays on the same page as the bench; tooltips, since the petals' figures are always printed; gestures, which pans and zooms, where the table needs a bearing from its center; and toasts, since storage gives its own notice of a failed save, and the one about unreadable flights has to stay. There's no part for charts, so those are drawn by hand.
