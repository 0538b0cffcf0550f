# The River Does the Work

This is a game in a web page. You're a stone merchant with a forty-year lease on a river, and you
want to retire as rich as you can. You can sell sharp rubble today, or tip it in and collect it
downstream for far more, once the current has made pebbles of it. A lease runs for eight minutes,
plus the time that you take to think, and is saved in the browser.

## Starting it

With Stet and Node 22.15 or later, run `stet run` in this folder, and open http://127.0.0.1:8080.
Stet's pages are experimental, and this one has been tried only in Chromium.

## From the first day to a first sale

You start with £60.00 and a sandstone quarry. Each lease has its own stones and luck, but these
steps work in any of them.

1. Press "Tip a load" under the map, and then "Tip here, £0.00 to cart". Sixteen rough stones go
   into the river beside your quarry.
2. Press "Place a station", and then "Build here, £40.00". That's where those stones will be worth
   most.
3. Press "Let it run". A month passes each second, and soon the advice says "Your first pebbles are
   in."
4. Press "Pause", and then "Go to market", which is offered unless the market is open already.
5. Press "Deliver" under "The vicar's rockery", which is below the three buyers. If it isn't
   offered, press a buyer's "Sell" instead.

To go back to the first day, press "Ledger", "Start a new lease" and "Give it up".

## Playing on

- **Choose where to tip.** Point at the river, or use the slider. A forecast shows where the load
  will be worth most, stick or wear to sand, and an estimate says what your stations would take. A
  mouse's click on the mark confirms it, even as the first of a double click. A finger only moves
  the mark, and Escape gives up the choice.
- **Build more stations.** A fast stone can slip past one. Untick a rock or a buyer to let those
  stones roll on to a later station.
- **Learn the buyers.** The gardener wants plump cobbles, the paver wants slim pebbles, and the
  jeweler wants small round beads.
- **Buy more quarries,** and give each a *routine*, which says what to do with its yearly load.
- **Follow a stone.** Click one in the river or in a tray to see it inside its earlier outlines.
  "Next stone" picks another, and "Ride along" follows it on the map.

What's still in the river at the end earns nothing.

## What is proved, and what is only tested

A rule that's *proved* holds for every game. Whatever isn't called proved here is only tested. The
proofs have two limits.

- They stop at the page. What it passes to the rules and all that it shows, including the ranks and
  the reason for a refusal, are only tested.
- They don't rule out a panic, except that a collected stone always finds a buyer. A number's range
  or an index is checked at run time wherever the compiler can't prove it.

The river is divided into *places*, 200 m apart. A station's *beat* is its own place and the one on
each side. A *spate* is 170% of an ordinary flow or more. A pebble's *plain price* is the best
buyer's offer for it, without any commission.

### The brief's four rules

**1. A stone moves only when the current is strong enough for its weight.**

- Proved: The river runs once a month, at that month's flow. A stone leaves a place only if that
  flow can move its weight there. Chance sends it at most one place for each 25% of an ordinary
  flow, and if it's light enough it goes just that far. No move of yours changes a tipped stone.
- The weather, the current's strength and the odds of each distance, which are equal, are only
  tested.

**2. A stone never gains mass.**

- Proved: Its weight always comes from its outline. It takes one knock at each place that it leaves,
  a knock moves no part of the outline outward, and no month makes it heavier.
- How much a knock takes off is only tested.

**3. Every stone tipped is in the river, collected, worn to sand or lost at sea.**

- Proved: The four add up to what was tipped, by number and to the milligram. The sand's weight
  includes all that was worn off other stones. A stone that has left the river never changes again.
- Proved: A stone is sand only if it's under a gram, and is at sea only at the river's mouth. It's
  collected only in a station's beat, and never in a spate. Pickers take only what they're told to,
  and outside a spate they leave none of that in their beat. Each collected stone comes to market
  once, just as it left the river, and no other stone does.
- The ledger's rows for each rock are only tested.

**4. A stone's price follows its actual outline.**

- Proved: A pebble's price is the best of the buyers' offers for its rock and its outline. Its
  length and width are the outline's longest and shortest spans through its middle. A buyer offers
  something exactly when the size, shape and smoothness are within their limits. Of two stones that
  are otherwise alike, the smoother never fetches less.
- Measuring smoothness, the amounts, and rubble's price by weight are only tested.

### Money, quarries and commissions

**A move costs or pays just what this table says.**

| Move | Money |
|-|-|
| Buy a quarry's rights | It costs their listed price. |
| Tip a load | It costs 30p for each kilometer from its quarry. |
| Sell a load rough | It pays that load's price as rubble. |
| Build a station | The first costs £40, the second £80, and so on. |
| Take one down | It pays half of the last one's price, so building and taking down always loses. |
| Sell a tray | It pays the prices of that buyer's pebbles, apart from those set aside. |
| Deliver a commission | It pays three times the prices of the pebbles set aside for it. |

- Proved: The table holds, and so does each move's effect on the quarries, stations, stones and
  stock. A move is allowed exactly when the lease is running and you have the money, and the rights,
  load, site, station or pebbles for it. Whatever is refused changes nothing, and your money is
  never negative.
- The prices of rights are only tested.

**Tipping several loads at once gives just the game that tipping them one after another would.**
"Loads" is shown while at least two are waiting, and goes up to that number. It opens at 1 and stays
as the mark moves. After a rough sale it falls as far as it must, but not below 1. The button gives
the cartage for them all, and the last stone tipped is followed.

- Proved: The games are the same, and the loads are all refused exactly when any of the single tips
  would be.

**A January costs or pays just what its routines' moves would by hand.** The quarries take turns, in
the order sandstone, slate, granite, marble, jasper. Each cuts a load, and then follows its routine.
A yard holds three loads, so a full one gets no new load that year, even if its routine then uses
one.

- Proved: All of that holds. A quarry gives its loads in order, and a routine takes just one. A
  routine that can't be paid for in its turn moves no money and no stone, and isn't tried again that
  year, even if a later quarry's sale would pay for it. Time takes away no rights or routine.
- Proved: No other month touches your purse until the lease ends, after 480 months. All the stock is
  then sold at its plain price, including pebbles that were set aside.
- It's only tested that a January tips no stones but its routines', and that no two loads are alike.

**You're told exactly when a routine's load stayed in the yard for want of money.** That January has
one notice, which names the rocks in the quarries' order, and which a reload doesn't repeat. It
lasts five seconds, or under three in a hurry, so that it's gone by the next January. But no notice
leaves while the mouse rests on one, so they can then pile up. Each of those quarries shows its
cartage until the next January, the lease's end, or your next tip, rough sale or change of routine
there.

- Proved: The game notes the cartage just when the carter couldn't be paid in that quarry's turn,
  and just those things clear it.
- Telling you, by the notice and at the quarry, is only tested.

**A commission sets aside the dearest pebbles that suit it,** of those that its own buyer bids most
for. So a slim marble cobble can go to the paver, though the moon garden would pay more.

- Proved: It takes the dearest, only in its own years, and no more than it asked for.
- Which pebbles suit it is only tested.

**A station's record has just the stones that it collected.** It outlasts the lease.

- Proved: Each month adds just the stones collected in it, each once and at its plain price, to the
  station in whose beat it lay. Taking a station down removes just its own record, and no other move
  changes one.

### Forecasts

**A forecast counts a stone just where some weather could bring it.** The highest water is that of
April in a flood year. A stone is *stuck for good* where that water can't move it, and is counted
there but nowhere below. A forecast assumes that nobody collects the stones, and that the lease has
enough years left.

- Proved: No month has higher water, or moves a stone that's stuck for good. A forecast follows each
  stone until it sticks, is sand or is at sea, with the outline that it would really have at each
  place. It adds up the best offers at each place, and its best place has the most.
- Proved: A load's forecast is for the very stones of the next load, and a station's is for an even
  sample of up to 80 of those in the river.
- It's only tested that real weather does in the end bring a stone the whole way. So is where most
  of a load needs high water, sticks or is sand.

If more than half of a load gets stuck for good, the map labels the first place by which they have.
The forecast's words end with that place, and leave out "Needs high water" if that would name it
too. Of a load that's worth nothing anywhere, they say only that it would stick, if more than half
of it does, or else that it would reach the sea.

**A station is offered where it can be built.** "Build a station" opens at least a kilometer from
every station, where the forecast is worth most. If it's worth nothing at any such place, it opens
at the one nearest 24.0 km. A tie goes upstream. If there's no such place, it opens where the
forecast is worth most of all, or else at 24.0 km.

- Proved: That's the choice for any forecast, and it's refused only if every other place would be.

### Estimates

**An estimate is the average worth, at plain prices, of what your stations would collect** from now
to the lease's end, if they and their orders stayed as they are. It follows the river's real rules,
and weighs each outcome by its odds. It's shown to the nearest pound, and £0 is "next to nothing".
**No estimate's amount is proved, and real leases will differ.**

| Where | What it estimates |
|-|-|
| Under a load's forecast | It gives all the chosen loads' worth, rounded once, and the fewest whole years that bring half of it. With no stations, it assumes one at the forecast's best place with everything ticked. With no best place either, it says nothing. |
| The list of stations | It gives each station's share, and the total. They count every stone in the river, and a load for each coming January of each tipping routine, whose carter is assumed to be paid. |
| Choosing a site | It gives the change in that total, with everything ticked there and before the station's price. It says nothing too close to another station. |
| A quarry with a tipping routine | A line warns you just when next January's load, at your real stations and less cartage, would earn less than its rough price. It's only a warning, and year 40 has none. |

An estimate may come up to a second late, or later with over 1,000 stones in the river. While time
stands still, one that's out of date is never shown. While it runs, estimates are refreshed each
January and after each move. They go when the lease ends.

**An estimate gives away no weather or luck that you can't see.** This year and next have the
weather that the top bar shows. Later years are assumed to run ordinary, quiet, wet, drought, flood,
quiet, ordinary, over and over. Each of a quarry's loads is assumed to be like the next, which is
the only one on show.

- Proved: An estimate starts from the same facts in any two games that have the same date, stones,
  stations and quarries, the same next loads, and the same weather this year and next. The flows
  that it foresees for those two years are the real ones.

**An estimate counts each stone once, and only where and when your pickers could take it.**

- Proved: The estimates for the stations and for a site are given every stone that's in the river
  and none that has left it, with today's date and your stations. Each of those stones is followed
  once, and put in the water once.
- Proved: Every estimate follows the stones that it's given for as many months as are left. A stone
  has a chance of being taken only outside a spate, at a place that the month's flow could carry it
  to, and where a station would want it as it's worn there. Its chances add up to one at most for
  each time that it's put in.
- It's only tested that a load's or a quarry's estimate is given the right stones, date and
  stations. So are which loads a routine is assumed to tip, the month in which each stone goes in,
  the order of the months, and the later years' weather.
- The size of each chance and the sums of money are only tested. Chances are kept to fourteen
  decimal places, which loses less than a penny.

### Saves

**A reload gives the game that you left.** A save is a seed and a list of moves, with one tip for
each load. They're played again on loading, so a change to the rules' numbers changes saved games. A
save that can't be played gives way to a new game, and the last such is kept in the browser's
storage under "journal.unread". If two tabs have the game open, the one that saved last has it, and
the other offers to catch up, even if it slept through that save.

- Proved: A save that loads has its own seed and month, and each move in it is made at least once in
  its own month.
- It's only tested, over whole leases, that a save from real play loads, makes each move once and in
  order, and gives the same game. The tests also fail if a change alters the game in
  site/src/test_helpers/old_save.json.

### The page

**No month passes while you choose a place, or while the game waits for your answer to a question.**
After "Take down this station?", time goes on at the speed that it had, whatever you answer. The
ledger, and the offer to catch up with another tab, pause the game and leave it paused.

- Proved: The page asks its yes-or-no questions through just one function.
- It's only tested that this function stops the clock, and that no month passes under any dialog.

**Whatever a button or the lease's end opens is in sight when it opens.** This and the rules below
are only tested.

- The ledger opens at its top, with the whole verdict in sight once the lease is over. The focus
  starts on "Back to the river", even if that's below the screen.
- "Go to market", a tab, or a tap on a hut or on a quarry with nothing to tip brings the tab and the
  top of its list into sight. If they're in sight already, the page doesn't move.
- Choosing a place opens with its heading, buttons and slider in sight, which on a short screen can
  leave out the map or the forecast's words.
- A pebble in a tray brings its close look into sight. A stone in the river doesn't, so that the map
  stays put.

**The map can be read on any screen.** Stones are drawn from their real outlines, but their sizes
are squeezed together, so that a bead can be seen beside a boulder. Words stay legible, and any
without room are left out until you zoom in. The labels of a forecast and of the mark each have a
line to their place, and move aside so as to cover no other label. On a small map, a name or a
station's number that leaves them no room is hidden meanwhile. A forecast's chart is marked in
kilometers, and a load's in money too. On a screen under 1,100 pixels wide, the zoom buttons are
under the map.

**The map and every picture outlast a restart of the browser's graphics.** Within a second of
getting them back they look as they did, whether or not time is running.

## Known limits

- A tip can't be taken back.
- A commission lapses without a notice, and its pebbles return to their tray.
- A routine's place is forgotten once the routine is changed.
- The page scrolls sideways on a screen 320 pixels wide.

## The code

    stet run --watch       # serves the page, and builds it again after each edit
    stet prove             # proves the claims
    stet test --scripts    # runs the tests, which need Chromium

- site/src/rules/ has the game, with no vars or views. Start at stone.stet, bed.stet and game.stet,
  whose parts are in game/. What each estimate is about is in tipping.stet and trade.stet, and
  haul.stet adds it up.
- site/src/state/ has the game that's being played, in session.stet. Beside it are its save, its
  clock, its questions, choosing a place, following a stone and the estimates that are on show.
- site/src/views/ has the panels, and its sight.stet brings each into sight as it opens.
- site/src/draw/ paints on canvases.
- A file's tests are beside it, and site/src/test_helpers/ has what they share.
- test/ drives the built page in Chromium to restart its graphics, which a page test can't do.

Claims write out the rules' numbers, such as 480 months, a spate's 170 and a place's 25 of flow,
where the code uses names. That's on purpose, so that changing one of those constants fails a proof.

The page uses Stet's look, icons, tabs, dialogs, toasts, data table and zoomable. It leaves out
tooltips, since every explanation is on show for a finger too, and shortcuts, since its one key is
Escape.
