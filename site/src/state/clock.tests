import test_tabs { css, wait }
import ../test_helpers/pages { open_game, text_of }
import ../test_helpers/stories { story }

with test_tabs

test "the months pass only while the river runs, and a reload keeps them" {
  tab = open_game(story([]))
  wait(3s)
  expect text_of(tab, "#date") == "January, year 1 of 40"
  tab.click("Run")
  wait(2.75s)
  tab.click("Pause")
  wait(3s)
  expect text_of(tab, "#date") == "April, year 1 of 40"
  expect text_of(tab, "#weather") == "Ordinary year · next: wet"
  tab.reload()
  expect text_of(tab, "#date") == "April, year 1 of 40"
}

test "no months pass while the tab is hidden" {
  tab = open_game(story([]))
  tab.click("Run")
  wait(500ms)
  tab.hide()
  wait(60s)
  tab.show()
  wait(1s)
  expect text_of(tab, "#date") == "March, year 1 of 40"
}

// It presses whatever the page offers, so a button that's added later is tried too.
test "no month passes while any dialog waits for the player" {
  set_time_limit(120s)
  desk = each("Quarries", "Stations", "Market")
  tab = open_game(story([:tip(:sandstone, 12), :build(36)], month: 24))
  tab.click(desk)
  var dialogs = 0
  for label in tab.texts(css("button:enabled")) {
    button = css("button:enabled", text: label)
    for way_back in ["Hurry", desk] { tab.click(way_back) }
    if tab.count(button) != 1 { continue }
    tab.click(button)
    if tab.count(css("dialog")) == 0 { continue }
    dialogs += 1
    date = text_of(tab, "#date")
    wait(1s)
    expect (label, text_of(tab, "#date")) == (label, date)
    tab.press("escape")
  }

  expect dialogs >= if desk == "Stations" { 2 } else { 1 }
}

test "a new commission is announced" {
  tab = open_game(story([], month: 23))
  tab.click("Run")
  wait(1s)
  expect tab.is_visible("New at the market: The yard of the Otter Inn.")
}
