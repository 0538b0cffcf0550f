import json
import test_tabs { BrowserTab, css, open_blank_tab, wait }
import ../playing { open_game, story, text_of }

with test_tabs

// The ways in which the page comes to save.
type Occasion = move | month | new_lease

fn bring_about(tab: BrowserTab, occasion: Occasion) {
  match occasion {
    :move => tab.click(css(".sandstone .rubble"))
    :month => tab.click("Run")
    :new_lease => {
      for button in ["Ledger", "Start a new lease", "Give it up"] { tab.click(button) }
    }
  }

  wait(1s)
}

test "a tab never saves over a game that it hasn't seen, and offers to catch up instead" {
  set_time_limit(120s)
  occasion = Occasion.all[each(0..3)]
  newer = json.encode(story([:build(36)], month: 100))
  tab = open_game(story([], month: 50))
  tab.store(:local, "journal", newer, is_heard: false)
  bring_about(tab, occasion)
  expect tab.stored(:local, "journal") == newer and tab.is_visible("Carry on here")
}

test "a save that this version can't read is set aside, and the tab's own game goes on" {
  set_time_limit(120s)
  occasion = Occasion.all[each(0..3)]
  tab = open_game(story([], month: 50))
  tab.store(:local, "journal", "a later version's save", is_heard: false)
  bring_about(tab, occasion)
  expect tab.stored(:local, "journal.unread") == "a later version's save"
  expect tab.count(css("dialog")) == 0
}

test "with no other game to give way to, a tab saves its own" {
  set_time_limit(120s)
  occasion = Occasion.all[each(0..3)]
  tab = open_game(story([], month: 50))
  tab.store(:local, "journal", none, is_heard: each(true, false))
  bring_about(tab, occasion)
  expect tab.count(css("dialog")) == 0
  tab.click("Pause")
  before = text_of(tab, "#date, #money, .rubble")
  tab.reload()
  expect text_of(tab, "#date, #money, .rubble") == before
}

test "a save that fails isn't taken for another tab's, and is made once there's room" {
  tab = open_game(story([], month: 50))
  tab.set_storage_full(true)
  for _ in 0..2 { bring_about(tab, :move) }
  expect tab.is_visible("Your changes couldn't be saved on this device.")
  tab.set_storage_full(false)
  bring_about(tab, :move)
  tab.reload()
  expect text_of(tab, "#money") == "£84.50"
}

test "whatever is wrong with a save, the player is told, and it outlasts the new game" {
  set_time_limit(120s)
  text = each(
    `{"seed":1,"month":`,
    `{"seed":1,"month":481,"entries":[]}`,
    `{"seed":1,"month":9,"entries":[{"month":0,"move":{"dredge":36}}]}`,
    `{"seed":1,"month":9,"entries":[{"month":0,"move":{"buy_rights":"jasper"}}]}`,
    `{"seed":1,"month":480,"entries":[{"month":480,"move":{"build":36}}],"later_field":1}`,
  )
  tab = open_blank_tab()
  tab.store(:local, "journal", text)
  tab.set_frame_rate(4)
  tab.visit("/")
  expect tab.is_visible("The saved game couldn't be read, so this is a new one.")
  bring_about(tab, :move)
  tab.reload()
  expect text_of(tab, ".yard") == "2 loads waiting" and tab.stored(:local, "journal.unread") == text
}

// It presses whatever the page offers, so a button that's added later is tried too.
test "no month passes while any dialog waits for the player" {
  set_time_limit(120s)
  desk = each("Quarries", "Stations", "Market")
  tab = open_game(story([:tip(:sandstone, 12), :build(36)], month: 24))
  tab.click(desk)
  var dialogs = 0
  for label in tab.texts(css("button:enabled")) {
    button = css("button:enabled", text: label)
    for way_back in ["Hurry", desk] { tab.click(way_back) }
    if tab.count(button) != 1 { continue }
    tab.click(button)
    if tab.count(css("dialog")) == 0 { continue }
    dialogs += 1
    date = text_of(tab, "#date")
    wait(1s)
    expect (label, text_of(tab, "#date")) == (label, date)
    tab.press("escape")
  }

  expect dialogs >= if desk == "Stations" { 2 } else { 1 }
}
