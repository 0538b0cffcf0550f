import test_tabs { becomes_true, css }
import ../test_helpers/pages { Screen, open_game, text_of }
import ../test_helpers/stories { story }

with test_tabs

test "doing just what the advice says leads to a first sale" {
  set_time_limit(120s)
  tab = open_game(story([]))
  for step in ["Tip a load", "Place a station"] {
    tab.click(step)
    tab.click(css("#confirm"))
  }

  tab.click("Let it run")
  expect becomes_true(15s, () => tab.is_visible("Your first pebbles are in."))
  tab.click("Go to market")
  tab.click(css(".deliver"))
  expect tab.count(css(".advice")) == 0 and text_of(tab, "#money") != "£20.00"
}

test "a player who can't afford a station is told how to" {
  tab = open_game(story([:tip(:sandstone, 12), :buy_rights(:slate)]))
  expect text_of(tab, ".advice").ends_with("Sell some loads rough to pay for one.")
}

test "the advice doesn't send the player to a market that's open" {
  tab = open_game(story([:tip(:sandstone, 12), :build(36)], month: 24))
  tab.click("Go to market")
  expect text_of(tab, ".advice") == "Your first pebbles are in."
  tab.click("Stations")
  expect tab.is_visible("Go to market")
}

test "the advice covers none of the map, and the map stays put when it goes" {
  set_time_limit(120s)
  screen = each(
    Screen { width: 390, height: 700, is_touch: false },
    Screen { width: 900, height: 700, is_touch: false },
    Screen { width: 1366, height: 768, is_touch: false },
  )
  tab = open_game(story([]))
  tab.resize(screen.width, screen.height)
  map = tab.bounding_box(css("#map"))
  expect tab.bounding_box(css(".advice")).y >= map.y + map.height - 0.01
  tab.click("Tip a load")
  expect tab.count(css(".advice")) == 0 and tab.bounding_box(css("#map")).height == map.height
}

test "the advice doesn't offer to let it run just because a question has stopped the clock" {
  tab = open_game(story([:tip(:sandstone, 12), :build(36)]))
  for button in ["Let it run", "Stations", "Take down station 1"] { tab.click(button) }
  expect text_of(tab, ".advice") == "Click any stone to follow it while you wait."
}
