import json
import test_tabs { BrowserTab, css, open_tab, wait }
import ./playing { open_game, story, text_of }
import ./rules/journal { Entry }
import ./rules/merchants { old_save }

with test_tabs

test "the months pass only while the river runs, and a reload keeps them" {
  tab = open_game(story([]))
  wait(3s)
  expect text_of(tab, "#date") == "January, year 1 of 40"
  tab.click("Run")
  wait(2.75s)
  tab.click("Pause")
  wait(3s)
  expect text_of(tab, "#date") == "April, year 1 of 40"
  expect text_of(tab, "#weather") == "Ordinary year · next: wet"
  tab.reload()
  expect text_of(tab, "#date") == "April, year 1 of 40"
}

test "no months pass while the tab is hidden" {
  tab = open_game(story([]))
  tab.click("Run")
  wait(500ms)
  tab.hide()
  wait(60s)
  tab.show()
  wait(1s)
  expect text_of(tab, "#date") == "March, year 1 of 40"
}

test "the top bar gives this game's own weather, and next year's" {
  tab = open_game(story([], month: 3 * 12))
  expect text_of(tab, "#weather") == "Drought · next: flood"
}

fn standing(tab: BrowserTab) -> Text { text_of(tab, "#date, #money, .tally dd, .yard") }

test "a reload keeps each move in the month that it was made" {
  tab = open_game(story([:tip(:sandstone, 12)], month: 10))
  tab.click("Run")
  for _ in 0..2 {
    wait(2s)
    tab.click("Tip in the river")
    tab.click(css("#confirm"))
  }

  wait(2s)
  tab.click("Pause")
  tab.click(css(".sandstone .rubble"))
  before = standing(tab)
  expect tab.name_of(css("#map")) == "The river, with 48 stones in it"
  tab.reload()
  expect standing(tab) == before
}

// The rules' own tests run as native code, and a player's save is played by JavaScript.
test "an old save gives the same game in the browser" {
  tab = open_game(old_save())
  expect text_of(tab, "#date, #money") == "December, year 38 of 40 | £2,050.09"
  expect text_of(tab, ".tally b") == "1,072 | 176 | 803 | 53 | 40"
}

test "a save that can't be played gives a new game, and says so" {
  tab = open_game(story([:buy_rights(:jasper)], month: 30))
  expect tab.is_visible("The saved game couldn't be read, so this is a new one.")
  expect text_of(tab, "#date") == "January, year 1 of 40"
}

test "a long lease with one move that can't be played is kept, after a new game is saved" {
  var saved = old_save()
  saved.entries.push(Entry { month: 450, move: :sell(:jeweler) })
  tab = open_game(saved)
  tab.click(css(".sandstone .rubble"))
  expect tab.stored(:local, "journal.unread") == json.encode(saved)
}

test "when two tabs run at once, one gives way, and can then catch up" {
  first = open_game(story([]))
  first.click("Run")
  wait(1s)
  second = open_tab("/")
  second.set_frame_rate(4)
  second.click("Hurry")
  wait(1s)
  expect first.is_visible("This game has gone on in another tab.")
  second.click("Pause")
  first.click("Carry on here")
  expect text_of(first, "#date") == text_of(second, "#date")
}

test "a tab that slept through another's saves doesn't save over them" {
  tab = open_game(story([]))
  tab.hide()
  tab.store(:local, "journal", json.encode(old_save()), is_heard: false)
  tab.show()
  tab.click(css(".sandstone .rubble"))
  tab.reload()
  expect text_of(tab, "#date") == "December, year 38 of 40"
}

test "a game whose save is cleared away goes on, and is saved again" {
  tab = open_game(story([], month: 50))
  tab.store(:local, "journal", none)
  wait(1s)
  expect tab.count(css("dialog")) == 0
  tab.click(css(".sandstone .rubble"))
  tab.reload()
  expect text_of(tab, "#date, #money") == "March, year 5 of 40 | £67.18"
}

test "rubble sells for what its button says, until the yard is empty" {
  tab = open_game(story([]))

  // The load weighs 20.53 kg, at 35p a kilogram.
  expect text_of(tab, ".sandstone .rubble") == "Sell rough, £7.18"
  tab.click(css(".sandstone .rubble"))
  expect text_of(tab, "#money") == "£67.18"
  expect text_of(tab, ".sandstone .yard") == "2 loads waiting"
  for price in ["£9.20", "£8.12"] { tab.click("Sell rough, {price}") }
  expect text_of(tab, "#money") == "£84.50"
  expect tab.is_disabled(css(".sandstone .rubble")) and tab.is_visible("Next load in January")
}

test "in the last year, an empty yard isn't promised a load" {
  tab = open_game(story([:set_routine(:sandstone, :sell)], month: 468))
  for _ in 0..2 { tab.click(css(".sandstone .rubble")) }
  expect text_of(tab, ".yard") == "No more loads"
}

test "another quarry's rubble sells for what its own button says" {
  tab = open_game(story([:buy_rights(:slate)]))
  label = text_of(tab, ".slate .rubble")
  tab.click(label)
  expect label == "Sell rough, {text_of(tab, "#money")}"
}

test "rights can be bought only with enough money" {
  tab = open_game(story([]))
  expect tab.texts(css(".rights"))
    == ["£60.00", "£180.00", "£260.00", "£700.00"].map(price => "Buy the rights, {price}")
  expect tab.is_disabled("Buy the rights, £180.00")
  tab.click("Buy the rights, £60.00")
  expect text_of(tab, "#money") == "£0.00" and text_of(tab, ".slate .yard") == "3 loads waiting"
}

test "a routine tips a load each January, where the last one went" {
  tab = open_game(story([:tip(:sandstone, 22)], month: 11))
  tab.type(css(".sandstone select"), "tip at 4.4 km")
  tab.click("Run")
  wait(1s)
  expect tab.name_of(css("#map")) == "The river, with 32 stones in it"
  expect text_of(tab, "#money") == "£58.80"
}

test "a routine keeps its place when a load is tipped elsewhere, until it's moved there" {
  tab = open_game(story([:set_routine(:sandstone, :tip(22)), :tip(:sandstone, 5)]))
  expect text_of(tab, ".sandstone option:checked") == "tip at 4.4 km"
  tab.type(css(".sandstone select"), "tip at 1.0 km")
  expect text_of(tab, ".sandstone option:checked") == "tip at 1.0 km"
}

test "random clicks break nothing" {
  set_time_limit(120s)
  tab = open_game(story([:tip(:sandstone, 12), :build(36)], month: 12))
  tab.run_random_steps(40)
  expect tab.is_visible(css("#money"))
}
