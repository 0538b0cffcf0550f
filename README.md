# The River Does the Work

A game in a web page. You're a stone merchant with a forty-year lease on a river. Sell sharp rubble
today, or tip it in and collect it downstream, once the current has made pebbles of it. A lease
runs for eight minutes, plus the time that you take to think, and is saved in the browser.

It's written in Stet, whose pages are experimental. It has been tried only in Chromium.

    stet run --watch       # serves it at http://127.0.0.1:8080
    stet prove             # proves the claims
    stet test --scripts    # runs the tests, which need Node 22.15 or later, and Chromium

## How to play

1. **Tip a load.** Point at the river, or use the slider. A forecast shows where the load will be
   worth most, and where it will stick or wear to sand. Only the weather knows when. A mouse's
   click tips it there. A finger only moves the mark, and the button does the tipping. Under the
   forecast is an estimate of what your stations would really take of it. If two or three loads
   are waiting, "Loads" lets you tip several at once.
2. **Build a station** downstream. Fast stones slip past it, and nobody picks in a spate. Untick a
   rock or a buyer to let those stones roll on to a later station.
3. **Sell.** The gardener wants plump cobbles, the paver slim pebbles and the jeweler small round
   beads. Commissions pay triple, and pebbles that suit one are set aside for it.
4. **Buy more quarries,** and tell each what to do with its yearly load.

While a place is being chosen, a mouse's click on the mark confirms it, even as the first of a
double click.

Click any stone, in the river or in a tray, to see it inside its earlier outlines, or go through
them with "Next stone". "Ride along" follows it on the map. At the end your stock is sold, and
what's in the river earns nothing.

## The rules, and how they're checked

Each rule says which part of it is proved. The rest is only tested. Two limits apply to them all:

- **The proofs stop at the page.** What it passes to the rules and all that it shows, including the
  ranks and the reason given for a refusal, are only tested.
- **The proofs don't rule out a panic,** except that a collected stone always finds a buyer. A
  number's range or an index is checked at run time wherever the compiler can't prove it.

The river is divided into *places*, 200 m apart. A station's *beat* is its own place and the one on
each side. A *spate* is 170% of an ordinary flow or more. A pebble's *plain price* is the best
buyer's offer for it, without any commission.

### Stones

**A stone moves only when the current is strong enough for its weight.**

- Proved: the river runs once a month, at that month's flow. A stone leaves a place only if that
  flow can move its weight there. Chance sends it at most one place for each 25% of an ordinary
  flow, and if it's light enough it goes just that far. No move of yours changes a stone that has
  been tipped.
- Only tested: the weather, the current's strength at each place, and that each distance is as
  likely.

**A stone never gains mass.**

- Proved: its weight always comes from its outline. It takes one knock at each place that it leaves,
  a knock moves no part of the outline outward, and no month makes it heavier.
- Only tested: how much a knock takes off.

**Every stone tipped is in the river, collected, worn to sand or lost at sea.**

- Proved: the four add up to what was tipped, by number and to the milligram. The sand's weight
  includes all that was worn off other stones. A stone that has left the river never changes again.
- Proved: a stone is sand only if it's under a gram, and is at sea only at the river's mouth. It's
  collected only in a station's beat, and never in a spate. Pickers take only what they're told to,
  and outside a spate they leave none of that in their beat. Each collected stone comes to market
  once, just as it left the river, and no other stone does.
- Only tested: the ledger's rows for each rock.

**Prices follow its actual outline.**

- Proved: a pebble's price is the best of the buyers' offers for its rock and its outline. Its
  length and width are the outline's longest and shortest spans through its middle. A buyer offers
  something exactly when the size, shape and smoothness are within their limits. Of two stones that
  are otherwise alike, the smoother never fetches less.
- Only tested: measuring smoothness, the amounts, and rubble's price by weight.

### Money, quarries and commissions

**A move costs or pays just what it should.**

| Move | Costs or pays |
|-|-|
| Buy a quarry's rights | costs their listed price |
| Tip a load | costs 30p for each kilometer from its quarry |
| Sell a load rough | pays that load's price as rubble |
| Build a station | costs £40 for the first, £80 for the second, and so on |
| Take one down | pays half of the last one's price, so building and taking down always loses |
| Sell a tray | pays the prices of that buyer's pebbles, apart from those set aside |
| Deliver a commission | pays three times the prices of the pebbles set aside for it |

- Proved: this table, and what each move does to the quarries, stations, stones and stock. A move is
  allowed exactly when the lease is running and you have the money, and the rights, load, site,
  station or pebbles for it. A refused move changes nothing, and your money is never negative.
- Only tested: the prices of rights.

**A January costs or pays just what its routines' moves would by hand.** A routine is what you've
told a quarry to do each January. The quarries take turns: sandstone, slate, granite, marble,
jasper. Each cuts a load, and then follows its routine. A yard holds three loads, so a full one gets
no new load that year, even if its routine then uses one.

- Proved: all of that, and that a quarry gives its loads in order and a routine takes just its one.
  A routine that can't be paid for in its turn moves no money and no stone. It isn't tried again
  that year, even if a later quarry's sale would pay for it. Time takes away no rights or routine.
- Proved: no other month touches your purse until the lease ends, after 480 months. All the stock is
  then sold at its plain price, including pebbles that were set aside.
- Only tested: that a January adds no stones to the river but its routines', and that no two loads
  are alike.

**You're told exactly when a routine's load stayed in the yard for want of money.** That January has
one notice, which names the rocks in the order of the quarries' list, and which a reload doesn't
repeat. It lasts five seconds, or under three in a hurry, so that it's gone by the next January. But
no notice leaves while the mouse rests on one, so they can then pile up.
Each of those quarries shows its cartage until the next January, the lease's end, or your next tip,
rough sale or change of routine there.

- Proved: the game notes the cartage just when the carter couldn't be paid in that quarry's turn,
  and just those things clear it.
- Only tested: telling you, by the notice and at the quarry.

**Tipping several loads at once gives just the game that tipping them there one after another
would. Either every one is tipped and paid for, or nothing changes.**

- Proved: both of those, and that the loads are refused exactly when one of the single tips would
  be.
- Only tested: that they're saved as that many single tips, so that a reload gives the same game.

"Loads" is shown while at least two are waiting, and goes up to that number. It opens at 1 each
time, stays as the mark moves, and after a rough sale falls as far as it must, but not below 1. The
button gives the cartage for them all, and the last stone tipped is followed. The forecast stays
that of the next load. A routine still tips one load each January.

**A commission takes the dearest pebbles that suit it.** It takes only pebbles that its own buyer
bids most for. So a slim marble cobble can go to the paver's tray, though it fits the moon garden
and would fetch more there.

- Proved: it takes the dearest, only in its own years, and no more than it asked for.
- Only tested: which pebbles suit it.

### Forecasts

**A forecast counts a stone just where some weather could bring it.** The highest water is that of
April in a flood year. A stone is stuck for good at the first place where, as worn by then, it
weighs more than that water can move. A forecast counts it down to and including that place, at what
it would really fetch, and nowhere below. It doesn't ask whether the lease has enough years left. It
also supposes that nobody collects the stones, so it counts them below a station that would take
them first.

- Proved: no month has higher water, or moves a stone that's stuck for good. A forecast follows each
  stone until it sticks, is sand or is at sea, with the outline that it would really have at each
  place. It adds up the best offers at each place, and its best place has the most.
- Proved: a load's forecast is for the very stones of the next load. A station's is for an even
  sample of up to 80 of those in the river, however many there are.
- Only tested: that real weather does in the end bring a stone the whole way, and where most of a
  load needs high water, sticks or is sand.

If more than half of a load gets stuck for good, its forecast's words end with the first place by
which they have, and leave out "Needs high water" if that would name the same place. If such a load
is worth nothing anywhere, the words say only that it would stick. The map labels the place either
way. A worthless load is said to stick only when more than half of it does, and otherwise to reach
the sea. The labels of a forecast and of the mark move aside so that they cover no other label, and
each has a line to its place. On a small map, a name or a station's number that leaves one no room
is hidden meanwhile.

**A station is offered where it can be built.** "Build a station" opens at least a kilometer from
every station, at the place where the forecast is worth most. If it's worth nothing at any such
place, it opens at the one nearest 24.0 km. A tie goes upstream. If there's no such place, it opens
where the forecast is worth most of all, or else at 24.0 km. The mark can still be moved anywhere.

- Proved: that choice, for any forecast, and that the place is refused only if every other would be.

### Estimates and records

**An estimate is the average worth, at plain prices, of what your stations would collect** from now
to the lease's end, if they and their orders stayed as they are. It follows the river's real rules,
and each distance that chance could send a stone counts by its odds. This year and next have the
weather that the top bar shows. Later years are supposed to run ordinary, quiet, wet, drought,
flood, quiet, ordinary, over and over. **Real leases will differ,** in their weather and their luck.
An estimate is shown to the nearest pound, and £0 is "next to nothing". **No estimate's amount is
proved.**

| Where | What's estimated |
|-|-|
| Under a load's forecast | All the loads chosen, rounded once, and the fewest whole years that bring half of it. Each is supposed to be like the next load. With no stations, it supposes one at the forecast's best place with everything ticked, and with no best place either it says nothing. |
| The list of stations | Each one's share, and the total, of every stone in the river, and of a load for each coming January of each tipping routine. That's always the quarry's next load, with the carter paid. |
| Choosing a site | The change in that total, with everything ticked there and before the station's price. It says nothing too close to another station. |
| A quarry with a tipping routine | Next January's load, at real stations only. A line says so just when that, less cartage, is below its rough price. The routine still tips, and year 40 has no such line. |

An estimate may come up to a second late, or later with over 1,000 stones in the river, since it's
worked out on another thread. While time stands still, one that's out of date is never shown. While
it runs, they're refreshed each January and after each move, so in between a station's record grows
while its estimate stays. They go when the lease ends.

**The stations' estimates count each stone in the river just once.** That's each station's, their
total and a site's. Only a station's forecast, its chart and the place offered use the sample of 80.

- Proved: they're given every stone that's in the river and none that has left it, with today's date
  and your stations. Each of those stones is followed once, and put in the water once.
- Only tested: that it goes in at once, and adding up their worth, which is compared with the sum of
  each stone's own estimate.

**An estimate counts a stone only where and when your pickers could take it, and its chances of
being taken add up to one at most.**

- Proved, of the stones, stations and date that an estimate is given: a stone has a chance of being
  taken only outside a spate, at a place that the month's flow could carry it to, and where a
  station would want it as it's worn there. Its chances add up to one at most for each time that
  it's counted as tipped. It's followed for as many months as are left, and the flows foreseen for
  this year and next are the real ones.
- Only tested: that a load's estimate, or a quarry's, is given the right stones, today's date and
  your stations with their orders. So is which loads a routine is supposed to tip, and when.
- Only tested: the order of the months, the later years' weather, turning chances into money, and
  the size of each chance, which is compared with really rolling the stone every distance. Chances
  are kept to fourteen decimal places, which loses less than a penny.

**An estimate gives away no weather or luck that you can't see.** A quarry shows only its next load,
and the stones of those behind it are luck that you can't see yet. So the estimate for three loads
is three times the next one's, before rounding, and the real three may be worth more or less.

- Proved: an estimate starts from the same facts in any two games that have the same date, stones,
  stations and quarries, the same next loads, and the same weather this year and next.

**A station's record has just the stones that it collected, each once,** at their plain prices. It
starts when the station is built, goes when it's taken down, and outlasts the lease. Old saves get
their records too.

- Proved: each month adds just the stones that were collected in it, each once and at its plain
  price, to the station in whose beat it lay. Taking a station down removes just its own record, and
  no other move changes one.

### Questions

**No month passes while the game waits for your answer to a question.** However you answer or dismiss
"Take down this station?", time then goes on at the speed that it had, and a paused game stays
paused. The ledger, and the offer to catch up with another tab, pause the game and leave it paused.

- Proved: the page asks its yes-or-no questions through just one function.
- Only tested: that this function stops the clock, and that no month passes under any dialog.

### Saves

**A reload gives the game that you left.**

- Proved: a save that loads has its own seed and month, and each move in it is made at least once in
  its own month.
- Only tested, over whole leases: that a save from real play does load, and gives the same game.
  That includes making its moves in order, and each just as often as it was saved.

### Looks

Stones are drawn from their real outlines, but on the map their sizes are squeezed together, so
that a bead can be seen beside a boulder. The map's words stay large enough to read on any screen,
and those that have no room are left out until you zoom in. A forecast's chart is marked in
kilometers, and a load's in money too. The advice is under the map, and offers to go to market only
while the market isn't open. On a screen under 1,100 pixels wide, such as a phone's, the zoom buttons
are under the map too, clear of the river and the map's words.

**Whatever a button or the lease's end opens is in sight when it opens.** This is only tested.

- The ledger opens at its top, with the whole verdict in sight once the lease is over. The focus
  starts on "Back to the river", even if that's below the screen.
- "Go to market", a tab, or a tap on a hut or on a quarry with nothing to tip brings the tab and the
  top of its list into sight. If they're in sight already, the page doesn't move.
- Choosing a place opens with its heading, buttons and slider in sight, which on a short screen can
  leave out the map or the forecast's words.
- A pebble in a tray brings its close look into sight. A click on a stone in the river doesn't, so
  that the map stays where it is.

**The map and every picture outlast a restart of the browser's graphics.** Within a second of getting
them back they look as they did, whether or not time is running. This is only tested, by
test/graphics.mjs, which restarts Chromium's graphics process.

## Known limits

- A tip can't be taken back.
- A commission lapses without a notice, and its pebbles return to their tray.
- A routine's place is forgotten once the routine is changed.
- The page scrolls sideways on a screen 320 pixels wide.

## The code

- site/src/rules/ has the game, with no vars or views. Start at stone.stet, bed.stet and game.stet,
  whose parts are in game/.
- site/src/state/ has the page's vars. session.stet has the game that's being played, and the others
  have its save, its clock, its questions, choosing a place and following a stone.
- rules/tipping.stet and rules/trade.stet say what each estimate is about, rules/haul.stet adds it up,
  and state/estimates.stet keeps those on show up to date.
- site/src/draw/ paints on canvases, and site/src/views/ has the panels. views/sight.stet brings
  each into sight as it opens.
- A file's tests are beside it, and site/src/test_helpers/ has what they share.
- test/ drives the built page in Chromium, where a page test can't.

Claims write out the rules' numbers, such as 480 months, a spate's 170 and a place's 25 of flow,
where the code uses names. That's on purpose, so that changing a constant fails a proof.

A save is a seed and a list of moves, which are played again on loading. So a change to the rules'
numbers changes saved games, and one that can no longer be played gives way to a new game. The last
such save is kept in the browser's storage under "journal.unread". If two tabs have the game open,
the one that saved last has it, and the other offers to catch up, even if it slept through that
save. The tests play site/src/test_helpers/old_save.json, and fail if a change alters how that game turns
out.

The page uses Stet's look, icons, tabs, dialogs, toasts, data table and zoomable. It leaves out
tooltips, since every explanation is written where a finger can read it too, and shortcuts, since
its one key is Escape, which gives up choosing a place.
