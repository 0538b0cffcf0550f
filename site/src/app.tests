import test_tabs { open_tab, wait }
import ./playing { open_game, story, text_of }

with test_tabs

test "the months pass only while the river runs, and a reload keeps them" {
  tab = open_game(story([]))
  wait(3s)
  expect text_of(tab, "#date") == "January, year 1 of 40"
  tab.click("Run")
  wait(2.75s)
  tab.click("Pause")
  wait(3s)
  expect text_of(tab, "#date") == "April, year 1 of 40"
  expect text_of(tab, "#weather") == "Ordinary year · next: wet"
  tab.reload()
  expect text_of(tab, "#date") == "April, year 1 of 40"
}

test "a save that can't be played gives a new game, and says so" {
  tab = open_game(story([:buy_rights(:jasper)], month: 30))
  expect tab.is_visible("The saved game couldn't be read, so this is a new one.")
  expect text_of(tab, "#date") == "January, year 1 of 40"
}

test "when two tabs run at once, one gives way, and can then catch up" {
  first = open_game(story([]))
  first.click("Run")
  wait(1s)
  second = open_tab("/")
  second.click("Hurry")
  wait(1s)
  expect first.is_visible("This game has gone on in another tab.")
  second.click("Pause")
  first.click("Carry on here")
  expect text_of(first, "#date") == text_of(second, "#date")
}
