// Choosing how many loads to tip at once.
import json
import test_tabs { BrowserTab, css, role, wait }
import ../draw/course
import ../rules/game { Move }
import ../rules/journal { Journal }
import ../test_helpers/pages { click_map, open_game, point_at_map, text_of }
import ../test_helpers/stories { story }

with test_tabs

fn choose(tab: BrowserTab, loads: Int) { tab.click(css(".loads button", text: "{loads}")) }

fn aim(earlier: [Move], loads: Int, place: Int) -> BrowserTab {
  tab = open_game(story(earlier))
  tab.click("Tip in the river")
  choose(tab, loads)
  tab.type("Place on the river", "{place}")
  tab
}

fn offered(tab: BrowserTab) -> Text { text_of(tab, ".loads button") }
fn chosen(tab: BrowserTab) -> Text { text_of(tab, ".loads [aria-pressed=true]") }
fn heading(tab: BrowserTab) -> Text { text_of(tab, ".survey h2") }
fn tipped(tab: BrowserTab) -> Text { tab.texts(css(".tally dd"))[0] }

test "Loads opens at 1 each time, and changes the heading but not the forecast" {
  set_time_limit(120s)
  tab = open_game(story([]))
  tab.click("Tip in the river")
  wait(1s)
  expect tab.is_visible(role(:group, "Loads")) and (offered(tab), chosen(tab)) == ("1 | 2 | 3", "1")
  expect heading(tab) == "Tip sandstone at Raven Gorge, 2.4 km"
  expect text_of(tab, "#estimate")
    == "A station at 6.4 km should take about £27, half of it within 1 year."
  choose(tab, 3)
  expect (heading(tab), chosen(tab)) == ("Tip 3 loads of sandstone at Raven Gorge, 2.4 km", "3")
  expect text_of(tab, "#outlook") == "Worth most at 6.4 km: £30.39. Mostly sand by 32.2 km."
  tab.click("Cancel")
  tab.click("Tip in the river")
  expect chosen(tab) == "1"
  tab.click("Stations")
  tab.click(css("#build"))
  expect tab.is_visible("Cancel") and not tab.is_visible(role(:group, "Loads"))
}

test "three loads go in at once, and are saved as three tips" {
  set_time_limit(120s)
  tab = aim([], 3, 12)
  tab.click(css("#confirm"))
  expect tipped(tab) == "48 70.04 kg" and text_of(tab, ".bench h2") == "Sandstone no. 48"
  expect text_of(tab, "#money, .yard") == "£60.00 | Next load in January"
  tip = Move.tip(:sandstone, 12)
  expect tab.stored(:local, "journal") == json.encode(story([tip, tip, tip]))

  for button in ["Stations", "Build a station, £40.00"] { tab.click(button) }
  tab.type("Place on the river", "36")
  tab.click(css("#confirm"))
  tab.click("Hurry")
  wait(14.75s)  // The first month passes at once.
  tab.click("Pause")
  for _ in 0..2 {
    tab.click("Stations")
    expect text_of(tab, "#date") == "January, year 6 of 40"
    expect tab.is_visible("Has taken 43 pebbles, worth £82.19.")
    expect tab.name_of(css("#map")) == "The river, with 5 stones in it"
    tab.reload()
  }
}

test "the number stays as the mark moves, and a mouse's click tips them all" {
  set_time_limit(120s)
  tab = aim([], 2, 12)
  point_at_map(tab, course.middle(20.0))
  expect text_of(tab, "#confirm") == "Tip here, £0.96 to cart"
  click_map(tab, course.middle(20.0))
  expect tipped(tab) == "32 46.84 kg"
  expect text_of(tab, "#money, .yard, .rubble") == "£59.04 | 1 load waiting | Sell rough, £8.12"
  tab.click("Tip in the river")
  expect heading(tab) == "Tip sandstone at Raven Gorge, 4.0 km"
  expect not tab.is_visible(role(:group, "Loads"))
}

test "if they can't all be paid for, none is tipped" {
  set_time_limit(120s)
  tab = aim([:build(36)], 3, 124)
  expect text_of(tab, "#confirm") == "Tip here, £20.16 to cart" and tab.is_disabled(css("#confirm"))
  expect text_of(tab, ".survey .danger") == "You can't afford that."
  click_map(tab, course.middle(124.0))
  expect text_of(tab, "#money, .yard") == "£20.00 | 3 loads waiting" and tipped(tab) == "0 0.0 g"
  expect tab.stored(:local, "journal") == json.encode(story([:build(36)]))

  choose(tab, 2)
  expect text_of(tab, "#confirm") == "Tip here, £13.44 to cart" and tab.is_enabled(css("#confirm"))
  choose(tab, 3)
  tab.type("Place on the river", "123")
  wait(1s)
  expect text_of(tab, "#estimate") == "Your stations should take next to nothing."
  tab.click("Tip here, £19.98 to cart")
  expect text_of(tab, "#money") == "£0.02"
  expect tab.name_of(css("#map")) == "The river, with 48 stones in it"
}

test "a rough sale brings the number down as far as it must" {
  set_time_limit(120s)
  tab = aim([], each(2, 3), 12)
  tab.click(css(".sandstone .rubble"))
  expect (text_of(tab, "#money"), offered(tab), chosen(tab)) == ("£67.18", "1 | 2", "2")
  expect heading(tab) == "Tip 2 loads of sandstone at Raven Gorge, 2.4 km"
  tab.click(css("#confirm"))
  expect tipped(tab) == "32 49.51 kg"
}

test "the number doesn't fall below 1, even when the yard is empty" {
  set_time_limit(120s)
  tab = aim([], 3, 12)
  for _ in 0..3 { tab.click(css(".sandstone .rubble")) }
  expect heading(tab) == "Tip sandstone at Raven Gorge, 2.4 km" and offered(tab) == ""
  expect text_of(tab, ".survey .danger") == "The yard is empty until next year."
}

test "a routine still tips one load each January" {
  set_time_limit(120s)
  tab = aim([], 3, 12)
  tab.click(css("#confirm"))
  tab.type(css(".sandstone select"), "tip at 2.4 km")
  tab.click("Hurry")
  wait(2.75s)
  expect text_of(tab, "#date") == "January, year 2 of 40" and tipped(tab).starts_with("64 ")
}

test "a pause keeps the choice, and running gives it up" {
  set_time_limit(120s)
  tab = aim([], 3, 20)
  tab.click("Pause")
  expect text_of(tab, "#confirm") == "Tip here, £1.44 to cart"
  tab.click(each("Run", "Hurry"))
  wait(1s)
  expect tab.count(css(".survey")) == 0 and text_of(tab, "#date") != "January, year 1 of 40"
  expect text_of(tab, "#money, .yard") == "£60.00 | 3 loads waiting"
  expect json.decode<Journal>(tab.stored(:local, "journal") else "").entries == []
  tab.click("Tip in the river")
  expect (heading(tab), chosen(tab)) == ("Tip sandstone at Raven Gorge, 2.4 km", "1")
}

test "the choice outlasts a look at the ledger, but not the lease" {
  set_time_limit(120s)
  tab = aim([], 2, 20)
  for button in ["Ledger", "Back to the river"] { tab.click(button) }
  wait(1s)
  expect tab.texts(css(".survey h2, #confirm, #estimate")) == [
    "Tip 2 loads of sandstone at Raven Gorge, 4.0 km",
    "Tip here, £0.96 to cart",
    "A station at 8.2 km should take about £54 from the 2 loads, half of it within 1 year.",
  ]

  for button in ["Ledger", "Start a new lease", "Give it up"] { tab.click(button) }
  expect tab.count(css(".survey")) == 0 and tab.is_visible(css(".welcome"))
  expect text_of(tab, ".speeds [aria-pressed=true], #money") == "Pause | £60.00"
}

test "choosing a number leaves the focus on its button" {
  set_time_limit(120s)
  tab = aim([], 1, 12)
  two = css(".loads button", text: "2")
  tab.press_in(two, "enter")
  expect chosen(tab) == "2" and tab.is_focused(two)
}
