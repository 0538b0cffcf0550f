# Reviews

## 2027-01-08, after "Tip several loads at once"

One bug was found, in what a phone shows. None was found in the money, the stones or the saves.

### Bug: on a phone, the lease ends with its verdict out of sight

- **Input:** on a touch screen of 390 by 844, finish a lease in which all five rocks were tipped. For
  one, put site/src/rules/old_save.json in the browser's storage under "journal", with its "month"
  changed from 455 to 479. Load the page and tap "Run".
- **Right answer:** the ledger opens showing "The lease is over, and you retire with £3,200.13 as a
  Cobble Carter", as it does on a laptop. That's the result of the whole game, and the reason that
  the ledger opens by itself.
- **What it did:** the ledger opened scrolled to its foot, with the verdict over 400 pixels above the
  screen. Nothing in sight gave the money or the rank, or said that the lease was over. "Start a new
  lease" was in sight, and one tap on it replaced the save with no question, so the verdict was gone
  unread. It's out of sight at 390 by 700 and 844 by 390 too. With two rocks and no sale, it shows.

### For the owner to decide

These follow the README or a claim, but could hurt a player.

1. **A routine on a full yard loses a load.** With seed 1, set sandstone to "sell a load rough" on the
   first day. January of year 2 sells one load for £7.18, and "3 loads waiting" falls to 2. The full
   yard got no new load, though the routine made room that same day. Every newly bought quarry has a
   full yard. Changing this would alter saved leases.
2. **The estimate for several loads can be a third too low.** With seed 3, three loads of sandstone at
   34.8 km read "about £30 from the 3 loads", for £29.16 of cartage. The same reckoning on the real
   three gives £46. With seed 1 at 35.2 km it's too high: £68 against £59. Nothing on the page says
   that each load is supposed to be like the next.
3. **The sample of 80 can put the stations' estimate out by over a quarter.** In July of year 37 of
   old_save.json, it reads "about £60 more". The same reckoning on all 200 stones gives £84. In July
   of year 38 of the tests' patient plan, with seed 1, it's £911 against £1,276.
4. **A commission lapses without a word, even with its pebbles set aside.** With seed 1, tip sandstone
   at 2.4 km and build at 7.2 km. December of year 6 offers "Deliver 10 for £61.80". A month later
   those ten are back in the tray at £20.60, with no notice.

You've already ruled on these two, which are as the README says:

5. **A double click to zoom confirms the mark, and now that can be three loads.** With seed 1 and three
   chosen, one at 25.0 km emptied the yard and cost £20.34. There's no undo.
6. **A pebble that fits a commission can go to another buyer.** With seed 1, the 15th stone of the first
   marble load, tipped at the spring and collected at 6.2 km, goes to the paver for £4.31. The moon
   garden would pay £11.64.

The page still scrolls sideways at 320 pixels wide, by 20 pixels, and doesn't at 360.

### What was tried

The built page was played in Chromium, with a mouse, keys and touch, from 320 to 1,400 pixels wide.
The comparisons in 2, 3 and 6 were worked out by calling the rules.

- Three whole leases of random moves. Over 600 purchases and sales each moved just the money on its
  button, the four fates always added up, and a reload gave the same ending.
- Several loads: a click, a shaky click and a drag on the map, a rough sale while choosing, and tips
  at the spring and the mouth. Double clicks and taps on buying rights, aiming and confirming.
- Two tabs, one with a question open, the lease's end under an open question, and Escape.
- Busy leases of up to 2,960 stones and 11 stations. They loaded in under a second, estimates came
  within one, and "Hurry" kept its pace.
- Every commission can be met. None of 240,000 rough stones could be sold as a pebble.

## 2027-01-08, a second look

This looked where the review above didn't. Three small bugs were found, all in what the page shows.
None was found in the money, the stones or the saves. The code is unchanged, so all of the above
still stands.

### Bug 1: on a phone, "Go to market" doesn't go there

- **Input:** on a touch screen of 390 by 844, with seed 1, tip sandstone at 2.4 km and build at
  7.2 km. Pause in September of year 2, and tap "Go to market" beside "Your first pebbles are in."
- **Right answer:** the market comes into sight, with "Sell 4 for £6.31". The button says so, and
  it's how a new player is led to their first sale.
- **What it did:** the button vanished, and nothing else on the screen changed. The market opened
  94 pixels below the screen's foot, with no hint to scroll. It's out of sight at 390 by 700,
  844 by 390 and 1,024 by 768 too. A tap on a station's hut opens "Stations" out of sight likewise.

### Bug 2: after the browser's graphics restart, the map loses its land and smears

- **Input:** with seed 1, tip sandstone at 2.4 km and build at 7.2 km. Restart Chromium's graphics
  process, as a driver's reset would. I used the DevTools command `Browser.crashGpuProcess`. Then
  aim a load, move the mouse along the river, and press Escape.
- **Right answer:** the map is drawn as before, since the browser gives the canvases back. It has
  one mark's labels at a time, which the README says cover no other, and none after Escape.
- **What it did:** the land was plain green, and the quarries' heaps and the followed stone's
  pictures were blank. Every cart track and label that was then drawn on land stayed there, so
  dozens of "worth most", "needs high water" and kilometer signs lay on each other after Escape.

### Bug 3: notices pile up over the map while the mouse rests on one

- **Input:** at 1,400 by 900, with seed 1, buy slate and set sandstone to be tipped at 0.0 km. Hurry
  into year 2, and leave the mouse on the carter's notice, which is over the top of the map, for
  20 seconds.
- **Right answer:** one carter's notice at most. The README says that it lasts "under three
  [seconds] in a hurry, so that it's gone by the next January".
- **What it did:** time ran on and no notice left. By November of year 8 there were ten, down the
  map's whole height and over the tally. Seven were "You couldn't pay the carter, so no sandstone
  was tipped."

### For the owner to decide

1. **The lease runs on under "Take down this station?"** The question blocks "Pause". In a hurry,
   15 seconds of thought took the game from March of year 3 to March of year 8. Choosing a place and
   opening the ledger both stop the clock.
2. **The sample of 80 puts a site's estimate much further out than the total,** and that's the one
   that money is spent on. In July of year 37 of the tests' patient plan, with seed 1, a station
   costs £200. At 44.0 km it would add about £282, but the same reckoning on every stone gives £162.
   At 22.8 km it's £271 against £658, so the better site looks the worse.
3. **A routine's place is forgotten once it's changed.** Have sandstone tipped at 2.4 km each January,
   and tip one load by hand at 4.0 km. Choose "sell a load rough", which one arrow key does. Only
   "tip at 4.0 km" is now offered, and getting 2.4 km back takes a load tipped there by hand.
4. **On a short screen, the mark and its advice aren't in sight together.** In a laptop's window of
   1,366 by 650, "Tip a load" leaves the forecast's words and the estimate just below the foot, with
   "Tip here" in sight. At 390 by 700 it scrolls the whole map away.

### What was tried

The built page was played in Chromium. The estimates were compared by calling the rules.

- Over 900 random steps, through four ends of a lease and the new leases after them. At 21 stops,
  each desk, the top bar, the tally and the ledger read the same as in a fresh browser given the save.
- The stations' estimate, reckoned on every stone, against 30 real runs of the river in the supposed
  weather, from year 31 of the patient plan. With two seeds, they agreed within 0.5%.
- Full storage, where the page says that it couldn't save.
- Dragging and tipping on a zoomed map, panning to its corner on a phone, and scrolling past it with
  the phone on its side. A pen, a held Enter, and Escape once the focus has left the panel.
- Changing a routine by keys as its list changes, and a browser set to dark colors.
- Double taps on "Tip in the river" as the page scrolls, which spent nothing. "Give it up" didn't
  open under "Start a new lease" at any of four sizes, so a double click there loses no lease.
