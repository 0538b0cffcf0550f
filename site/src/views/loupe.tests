import test_tabs { css, wait }
import ../draw/drift { Drift }
import ../rules/game { Move }
import ../test_helpers/pages { click_map, open_game, text_of }
import ../test_helpers/stories { in_month, replayed, story }

with test_tabs

test "a clicked stone is followed, and is measured and priced by its own outline" {
  saved = story([:tip(:sandstone, 12)], month: 9)
  stone = replayed(saved).bed.stones[5]
  found = measure(stone.outline)
  tab = open_game(saved)
  click_map(tab, Drift {}.point(5, stone))
  expect text_of(tab, ".loupe h2") == "Sandstone no. 6"
  expect tab.texts(css(".measurements dd")) == [
    words.weight(stone.weight),
    "{found.length} mm",
    "1.{(found.stretch - 100).zero_pad(2)} : 1",
    "{found.smoothness}%",
  ]

  offer = words.money(Buyer.gardener.offer(:sandstone, found))
  expect tab.texts(css(".offers dd")) == [offer, "too large", "too large"]
  tab.click("Next stone")
  expect text_of(tab, ".loupe h2") == "Sandstone no. 7"
}

test "stones that only a routine has tipped can be followed from the keyboard" {
  tab = open_game(story([:set_routine(:sandstone, :tip(12))], month: 11))
  tab.press_in("Run", "enter")
  wait(1s)
  tab.press_in("Next stone", "enter")
  expect text_of(tab, ".loupe h2") == "Sandstone no. 2"
}

test "a stone that's too heavy for the current is said to be stuck, and stays as it is" {
  tab = open_game(story([:tip(:sandstone, 206)]))

  // A pull of 34 mm, at January's flow of 90%, moves a stone of 30 mm.
  expect text_of(tab, "#whereabouts")
    == "Stuck at Heron Flats, 41.2 km. The current moves only 27.0 g."
  before = text_of(tab, ".measurements dd")
  tab.click("Hurry")
  wait(2s)
  expect text_of(tab, ".measurements dd") == before
}

test "the loupe gives this month's current" {
  // In April, a pull of 34 mm at a flow of 140% moves a stone of 47 mm.
  tab = open_game(story([:tip(:sandstone, 206)], month: 3))
  expect text_of(tab, "#whereabouts").ends_with("The current moves only 104 g.")
}

test "the loupe passes over stones that have left the river, and prices slate as slate" {
  rough = Move.sell_rubble(:sandstone)
  later = in_month(84, [:sell(:gardener), :buy_rights(:slate), :tip(:slate, 62)])
  saved = story([:tip(:sandstone, 12), rough, rough, :build(36)], later: later, month: 112)
  stone = replayed(saved).bed.stones[16]
  tab = open_game(saved)
  expect text_of(tab, ".loupe h2") == "Slate no. 17"
  expect text_of(tab, ".offers .price")
    == words.money(Buyer.paver.offer(:slate, measure(stone.outline)))
}

test "a followed stone is said to be rolling, and then to be lost at sea" {
  var saved = story([:buy_rights(:slate), :tip(:slate, 66)])
  var played = replayed(saved)
  while played.bed.stones[0].fate == :in_river and not played.is_over() {
    saved.month = played.month
    played.pass_month()
  }

  tab = open_game(saved)
  expect text_of(tab, "#whereabouts").starts_with("Rolling through Heron Flats")
  tab.click("Run")
  wait(1s)
  expect text_of(tab, ".loupe h2, #whereabouts") == "Slate no. 1 | Lost at sea."
}

test "the picture in the lens shrinks as its stone wears" {
  tab = open_game(story([:tip(:sandstone, 12)]))
  expect tab.color_at(css(".lens canvas"), 146.0, 88.0).a == 255
  tab.click("Hurry")
  wait(4s)
  expect tab.color_at(css(".lens canvas"), 146.0, 88.0).a < 255
  expect tab.color_at(css(".lens canvas"), 88.0, 88.0).a == 255
}

test "riding along closes in on the stone, and stopping shows the whole river again" {
  tab = open_game(story([:tip(:sandstone, 120)]))
  frame = tab.bounding_box(css("#map"))
  tab.click("Ride along")
  wait(1s)
  middle = tab.color_at(css("#map"), frame.width / 2.0, frame.height / 2.0)

  // This is sandstone under its two coats of shine.
  expect (middle.r, middle.g, middle.b) == (234, 194, 136)
  tab.click("Ride along")
  expect tab.is_disabled("Show all")
}

test "the filmstrip runs from the large rough stone to the small worn one" {
  tab = open_game(story([:tip(:sandstone, 12)], month: 30))
  strip = css(".record canvas")
  side = tab.bounding_box(strip).height
  expect tab.color_at(strip, side * 0.78, side / 2.0).a == 255
  expect tab.color_at(strip, side * 7.78, side / 2.0).a == 0
  expect tab.color_at(strip, side * 7.5, side / 2.0).a == 255
}

test "a stone is still followed once it's sand, until the next is asked for" {
  tab = open_game(story([:tip(:sandstone, 12)], month: 85))
  expect text_of(tab, "#date, .loupe h2") == "February, year 8 of 40 | Sandstone no. 1"
  for button in ["Run", "Pause"] { tab.click(button) }
  expect text_of(tab, "#date") == "March, year 8 of 40"
  expect text_of(tab, ".loupe h2, #whereabouts")
    == "Sandstone no. 1 | Worn to sand at The Narrows, 29.2 km."
  tab.click("Next stone")
  expect text_of(tab, ".loupe h2") == "Sandstone no. 6"
}
