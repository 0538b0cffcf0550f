import json
import test_tabs { BrowserTab, css, wait }
import ./playing { open_game, story, text_of }

with test_tabs

// The ways in which the page comes to save.
type Occasion = move | month | new_lease

fn bring_about(tab: BrowserTab, occasion: Occasion) {
  match occasion {
    :move => tab.click(css(".sandstone .rubble"))
    :month => tab.click("Run")
    :new_lease => {
      for button in ["Ledger", "Start a new lease", "Give it up"] { tab.click(button) }
    }
  }

  wait(1s)
}

test "a tab never saves over a game that it hasn't seen, and offers to catch up instead" {
  set_time_limit(120s)
  occasion = Occasion.all[each(0..3)]
  newer = json.encode(story([:build(36)], month: 100))
  tab = open_game(story([], month: 50))
  tab.store(:local, "journal", newer, is_heard: false)
  bring_about(tab, occasion)
  expect tab.stored(:local, "journal") == newer and tab.is_visible("Carry on here")
}

test "a save that this version can't read is set aside, and the tab's own game goes on" {
  set_time_limit(120s)
  occasion = Occasion.all[each(0..3)]
  tab = open_game(story([], month: 50))
  tab.store(:local, "journal", "a later version's save", is_heard: false)
  bring_about(tab, occasion)
  expect tab.stored(:local, "journal.unread") == "a later version's save"
  expect tab.count(css("dialog")) == 0
}

test "with no other game to give way to, a tab saves its own" {
  set_time_limit(120s)
  occasion = Occasion.all[each(0..3)]
  tab = open_game(story([], month: 50))
  tab.store(:local, "journal", none, is_heard: each(true, false))
  bring_about(tab, occasion)
  expect tab.count(css("dialog")) == 0
  tab.click("Pause")
  before = text_of(tab, "#date, #money, .rubble")
  tab.reload()
  expect text_of(tab, "#date, #money, .rubble") == before
}

test "a save that fails isn't taken for another tab's, and is made once there's room" {
  tab = open_game(story([], month: 50))
  tab.set_storage_full(true)
  for _ in 0..2 { bring_about(tab, :move) }
  expect tab.is_visible("Your changes couldn't be saved on this device.")
  tab.set_storage_full(false)
  bring_about(tab, :move)
  tab.reload()
  expect text_of(tab, "#money") == "£84.50"
}
