import json
import test_tabs { BrowserTab, css, open_blank_tab, open_tab, wait }
import ../test_helpers/pages { open_game, text_of }
import ../test_helpers/stories { in_month, old_save, story }

with test_tabs

// The ways in which the page comes to save.
type Occasion = move | month | new_lease

fn bring_about(tab: BrowserTab, occasion: Occasion) {
  match occasion {
    :move => tab.click(css(".sandstone .rubble"))
    :month => tab.click("Run")
    :new_lease => {
      for button in ["Ledger", "Start a new lease", "Give it up"] { tab.click(button) }
    }
  }

  wait(1s)
}

test "a tab never saves over a game that it hasn't seen, and offers to catch up instead" {
  set_time_limit(120s)
  occasion = Occasion.all[each(0..3)]
  newer = json.encode(story([:build(36)], month: 100))
  tab = open_game(story([], month: 50))
  tab.store(:local, "journal", newer, is_heard: false)
  bring_about(tab, occasion)
  expect tab.stored(:local, "journal") == newer and tab.is_visible("Carry on here")
}

test "a save that this version can't read is set aside, and the tab's own game goes on" {
  set_time_limit(120s)
  occasion = Occasion.all[each(0..3)]
  tab = open_game(story([], month: 50))
  tab.store(:local, "journal", "a later version's save", is_heard: false)
  bring_about(tab, occasion)
  expect tab.stored(:local, "journal.unread") == "a later version's save"
  expect tab.count(css("dialog")) == 0
}

test "with no other game to give way to, a tab saves its own" {
  set_time_limit(120s)
  occasion = Occasion.all[each(0..3)]
  tab = open_game(story([], month: 50))
  tab.store(:local, "journal", none, is_heard: each(true, false))
  bring_about(tab, occasion)
  expect tab.count(css("dialog")) == 0
  tab.click("Pause")
  before = text_of(tab, "#date, #money, .rubble")
  tab.reload()
  expect text_of(tab, "#date, #money, .rubble") == before
}

test "a save that fails isn't taken for another tab's, and is made once there's room" {
  tab = open_game(story([], month: 50))
  tab.set_storage_full(true)
  for _ in 0..2 { bring_about(tab, :move) }
  expect tab.is_visible("Your changes couldn't be saved on this device.")
  tab.set_storage_full(false)
  bring_about(tab, :move)
  tab.reload()
  expect text_of(tab, "#money") == "£84.50"
}

test "whatever is wrong with a save, the player is told, and it outlasts the new game" {
  set_time_limit(120s)
  text = each(
    `{"seed":1,"month":`,
    `{"seed":1,"month":481,"entries":[]}`,
    `{"seed":1,"month":9,"entries":[{"month":0,"move":{"dredge":36}}]}`,
    `{"seed":1,"month":9,"entries":[{"month":0,"move":{"buy_rights":"jasper"}}]}`,
    `{"seed":1,"month":480,"entries":[{"month":480,"move":{"build":36}}],"later_field":1}`,
  )
  tab = open_blank_tab()
  tab.store(:local, "journal", text)
  tab.set_frame_rate(4)
  tab.visit("/")
  expect tab.is_visible("The saved game couldn't be read, so this is a new one.")
  bring_about(tab, :move)
  tab.reload()
  expect text_of(tab, ".yard") == "2 loads waiting" and tab.stored(:local, "journal.unread") == text
}

fn standing(tab: BrowserTab) -> Text { text_of(tab, "#date, #money, .tally dd, .yard") }

test "a reload keeps each move in the month that it was made" {
  tab = open_game(story([:tip(:sandstone, 12)], month: 10))
  tab.click("Run")
  for _ in 0..2 {
    wait(2s)
    tab.click("Tip in the river")
    tab.click(css("#confirm"))
  }

  wait(2s)
  tab.click("Pause")
  tab.click(css(".sandstone .rubble"))
  before = standing(tab)
  expect tab.name_of(css("#map")) == "The river, with 48 stones in it"
  tab.reload()
  expect standing(tab) == before
}

// The rules' own tests run as native code, and a player's save is played by JavaScript.
test "an old save gives the same game in the browser" {
  tab = open_game(old_save())
  expect text_of(tab, "#date, #money") == "December, year 38 of 40 | £2,050.09"
  expect text_of(tab, ".tally b") == "1,072 | 176 | 803 | 53 | 40"
}

test "a save that can't be played gives a new game, and says so" {
  tab = open_game(story([:buy_rights(:jasper)], month: 30))
  expect tab.is_visible("The saved game couldn't be read, so this is a new one.")
  expect text_of(tab, "#date") == "January, year 1 of 40"
}

test "a long lease with one move that can't be played is kept, after a new game is saved" {
  var saved = old_save()
  saved.entries += in_month(450, [:sell(:jeweler)])
  tab = open_game(saved)
  tab.click(css(".sandstone .rubble"))
  expect tab.stored(:local, "journal.unread") == json.encode(saved)
}

test "when two tabs run at once, one gives way, and can then catch up" {
  first = open_game(story([]))
  first.click("Run")
  wait(1s)
  second = open_tab("/")
  second.set_frame_rate(4)
  second.click("Hurry")
  wait(1s)
  expect first.is_visible("This game has gone on in another tab.")
  second.click("Pause")
  first.click("Carry on here")
  expect text_of(first, "#date") == text_of(second, "#date")
}

test "a tab that slept through another's saves doesn't save over them" {
  tab = open_game(story([]))
  tab.hide()
  tab.store(:local, "journal", json.encode(old_save()), is_heard: false)
  tab.show()
  tab.click(css(".sandstone .rubble"))
  tab.reload()
  expect text_of(tab, "#date") == "December, year 38 of 40"
}

test "a game whose save is cleared away goes on, and is saved again" {
  tab = open_game(story([], month: 50))
  tab.store(:local, "journal", none)
  wait(1s)
  expect tab.count(css("dialog")) == 0
  tab.click(css(".sandstone .rubble"))
  tab.reload()
  expect text_of(tab, "#date, #money") == "March, year 5 of 40 | £67.18"
}
