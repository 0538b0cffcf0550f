import json
import test_tabs { BrowserTab, becomes_true, css, wait }
import ../draw/course
import ../rules/journal { Entry, Journal }
import ../test_helpers/pages { click_map, color_on_map, open_game, text_of }
import ../test_helpers/stories { in_month, old_save, replayed, story }

with test_tabs

test "a station is built where the river is clicked, and can be taken down" {
  tab = open_game(story([]))
  tab.click("Stations")
  tab.click("Build a station, £40.00")
  click_map(tab, course.middle(50.0))
  expect text_of(tab, ".station h3") == "1. Miller's Pool, 10.0 km"
  expect text_of(tab, "#money") == "£20.00" and tab.is_disabled("Build a station, £80.00")
  roof = color_on_map(tab, course.inland(50.0, -17.0).moved(0.0, -4.0))
  expect (roof.r, roof.g, roof.b) == (0xc2, 0x45, 0x2f)

  tab.click("Take down station 1")
  tab.press("escape")
  expect tab.count(css(".station")) == 1
  tab.click("Take down station 1")
  expect tab.is_visible("Its timber will fetch £20.00.")
  tab.click("Take it down")
  expect tab.count(css(".station")) == 0 and text_of(tab, "#money") == "£40.00"
}

test "time stands still while a station's fate is decided, and then goes on as it did" {
  set_time_limit(120s)
  (speed, a_second_later) = each(("Hurry", "August"), ("Run", "May"), ("Pause", "March"))
  (answer, money, stations) =
    each(("Cancel", "£20.00", 1), ("escape", "£20.00", 1), ("Take it down", "£40.00", 0))
  tab = open_game(story([:tip(:sandstone, 12), :build(36)], month: 24))
  for button in ["Stations", "Hurry"] { tab.click(button) }
  expect becomes_true(1s, () => text_of(tab, "#date") == "March, year 3 of 40")
  for button in [speed, "Take down station 1"] { tab.click(button) }
  wait(15s)
  expect text_of(tab, "#date") == "March, year 3 of 40"
  if answer == "escape" { tab.press(answer) } else { tab.click(answer) }
  expect text_of(tab, "#money") == money and tab.count(css(".station")) == stations
  saved = json.decode<Journal>(tab.stored(:local, "journal") else "")
  expect saved.entries.has(Entry { month: 26, move: :take_down(36) }) == (stations == 0)
  expect text_of(tab, `.speeds [aria-pressed="true"]`) == speed

  // March has played out, as it does in a pause, so April begins at once.
  wait(1s)
  expect text_of(tab, "#date") == "{a_second_later}, year 3 of 40"
}

test "a third station costs £120, and its timber fetches £60" {
  later = in_month(400, [:build(100)])
  saved = story([:set_routine(:sandstone, :sell), :build(36)], later: later, month: 400)
  purse = replayed(saved).money
  tab = open_game(saved)
  tab.click("Stations")
  tab.click("Build a station, £120.00")
  tab.type("Place on the river", "50")
  tab.click("Build here, £120.00")
  expect text_of(tab, "#money") == words.money(purse - 120_00)
  expect text_of(tab, ".station h3")
    == "1. Raven Gorge, 7.2 km | 2. Miller's Pool, 10.0 km | 3. Long Meadows, 20.0 km"

  tab.click("Take down station 2")
  expect tab.is_visible("Its timber will fetch £60.00.")
  tab.click("Take it down")
  expect text_of(tab, "#money") == words.money(purse - 60_00)
  expect text_of(tab, ".station h3") == "1. Raven Gorge, 7.2 km | 2. Long Meadows, 20.0 km"
}

// Ten years of selling rubble pay for two stations.
fn in_year_eleven() -> BrowserTab {
  open_game(story([:set_routine(:sandstone, :sell)], month: 120))
}

test "a second station is offered at the best place that's clear of the first" {
  tab = in_year_eleven()
  for button in ["Tip in the river", "Tip here, £0.00 to cart", "Stations"] { tab.click(button) }
  tab.click("Build a station, £40.00")
  expect text_of(tab, ".survey h2") == "A station at Raven Gorge, 6.6 km"
  tab.click("Build here, £40.00")
  expect text_of(tab, "#money") == "£99.42"
  tab.click("Build a station, £80.00")
  expect text_of(tab, ".survey h2") == "A station at Miller's Pool, 7.6 km"
  expect tab.is_enabled("Build here, £80.00")
  expect text_of(tab, "#outlook")
    == "The stones now in the river are worth most near 6.6 km, and about 97% of that here."

  tab.type("Place on the river", "33")
  expect text_of(tab, ".survey .danger") == "Stations have to be a kilometer apart."
}

test "on an empty river, a station is offered as near the middle as it can be built" {
  tab = in_year_eleven()
  tab.click("Stations")
  for place in ["24.0 km", "23.0 km"] {
    tab.click(css("#build"))
    expect text_of(tab, ".survey h2") == "A station at Long Meadows, {place}"
    tab.click(css("#confirm"))
  }

  expect tab.count(css(".station")) == 2
}

test "pickers leave what they're told to, even after a reload" {
  choice = each("Gardener", "Sandstone")
  tab = open_game(story([:tip(:sandstone, 12), :build(36)]))
  tab.click("Stations")
  tab.click(choice)
  tab.reload()
  tab.click("Stations")
  expect not tab.is_checked(choice) and tab.is_checked("Jeweler")
  tab.click("Hurry")
  wait(5s)
  expect tab.name_of(css("#map")) == "The river, with 16 stones in it"
}

test "what's ticked again is picked again" {
  tab = open_game(story([:tip(:sandstone, 12), :build(36)]))
  tab.click("Stations")
  for choice in ["Gardener", "Sandstone", "Gardener", "Sandstone"] { tab.click(choice) }
  tab.click("Hurry")
  wait(5s)
  expect tab.is_visible("Your first pebbles are in.")
}

test "once the lease is over, no timber is offered for a station" {
  tab = open_game(story([:build(36)], month: 480))
  tab.click("Back to the river")
  tab.click("Stations")
  expect tab.is_disabled("Take down station 1")
}

test "each station shows its own record, which an old save has too" {
  tab = open_game(old_save())
  tab.click("Stations")
  wait(1s)
  expect tab.texts(css(".takings")).map(text => text.cut_text(" Should").0)
    == ["Has taken 404 pebbles, worth £1,110.94.", "Has taken 82 pebbles, worth £827.91."]
}
