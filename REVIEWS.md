# Reviews

## 2027-01-08, after "Tip several loads at once"

One bug was found, in what a phone shows. None was found in the money, the stones or the saves.

### Bug: on a phone, the lease ends with its verdict out of sight

- **Input:** on a touch screen of 390 by 844, finish a lease in which all five rocks were tipped. For
  one, put site/src/rules/old_save.json in the browser's storage under "journal", with its "month"
  changed from 455 to 479. Load the page and tap "Run".
- **Right answer:** the ledger opens showing "The lease is over, and you retire with £3,200.13 as a
  Cobble Carter", as it does on a laptop. That's the result of the whole game, and the reason that
  the ledger opens by itself.
- **What it did:** the ledger opened scrolled to its foot, with the verdict over 400 pixels above the
  screen. Nothing in sight gave the money or the rank, or said that the lease was over. "Start a new
  lease" was in sight, and one tap on it replaced the save with no question, so the verdict was gone
  unread. It's out of sight at 390 by 700 and 844 by 390 too. With two rocks and no sale, it shows.

### For the owner to decide

These follow the README or a claim, but could hurt a player.

1. **A routine on a full yard loses a load.** With seed 1, set sandstone to "sell a load rough" on the
   first day. January of year 2 sells one load for £7.18, and "3 loads waiting" falls to 2. The full
   yard got no new load, though the routine made room that same day. Every newly bought quarry has a
   full yard. Changing this would alter saved leases.
2. **The estimate for several loads can be a third too low.** With seed 3, three loads of sandstone at
   34.8 km read "about £30 from the 3 loads", for £29.16 of cartage. The same reckoning on the real
   three gives £46. With seed 1 at 35.2 km it's too high: £68 against £59. Nothing on the page says
   that each load is supposed to be like the next.
3. **The sample of 80 can put the stations' estimate out by over a quarter.** In July of year 37 of
   old_save.json, it reads "about £60 more". The same reckoning on all 200 stones gives £84. In July
   of year 38 of the tests' patient plan, with seed 1, it's £911 against £1,276.
4. **A commission lapses without a word, even with its pebbles set aside.** With seed 1, tip sandstone
   at 2.4 km and build at 7.2 km. December of year 6 offers "Deliver 10 for £61.80". A month later
   those ten are back in the tray at £20.60, with no notice.

You've already ruled on these two, which are as the README says:

5. **A double click to zoom confirms the mark, and now that can be three loads.** With seed 1 and three
   chosen, one at 25.0 km emptied the yard and cost £20.34. There's no undo.
6. **A pebble that fits a commission can go to another buyer.** With seed 1, the 15th stone of the first
   marble load, tipped at the spring and collected at 6.2 km, goes to the paver for £4.31. The moon
   garden would pay £11.64.

The page still scrolls sideways at 320 pixels wide, by 20 pixels, and doesn't at 360.

### What was tried

The built page was played in Chromium, with a mouse, keys and touch, from 320 to 1,400 pixels wide.
The comparisons in 2, 3 and 6 were worked out by calling the rules.

- Three whole leases of random moves. Over 600 purchases and sales each moved just the money on its
  button, the four fates always added up, and a reload gave the same ending.
- Several loads: a click, a shaky click and a drag on the map, a rough sale while choosing, and tips
  at the spring and the mouth. Double clicks and taps on buying rights, aiming and confirming.
- Two tabs, one with a question open, the lease's end under an open question, and Escape.
- Busy leases of up to 2,960 stones and 11 stations. They loaded in under a second, estimates came
  within one, and "Hurry" kept its pace.
- Every commission can be met. None of 240,000 rough stones could be sold as a pebble.
