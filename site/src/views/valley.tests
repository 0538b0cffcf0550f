import json
import test_tabs { css, wait }
import ../rules/weather
import ../test_helpers/pages {
  Screen, click_map, color_on_map, open_game, phone, phone_on_its_side, tap_map, text_of,
}
import ../test_helpers/stories { story }

with test_tabs

test "the river is brown in a spate, and the top bar says that nobody is picking" {
  flood_year =
    List.filled_by(9, year => weather.in_year(1, year)).find(:flood) else panic("one comes")
  tab = open_game(story([], month: flood_year * 12 + 3))
  mud = color_on_map(tab, course.middle(200.0))
  expect mud.r > mud.b and text_of(tab, "#weather b") == "In spate: no picking"
}

test "a click on a hut shows the stations, and one on a quarry offers its load" {
  tab = open_game(story([:build(36)]))
  click_map(tab, works.hut_spot(36))
  expect tab.is_visible("1. Raven Gorge, 7.2 km")
  click_map(tab, works.quarry_spot(:jasper))
  expect tab.is_visible("Buy the rights, £700.00") and not tab.is_visible("Cancel")
  click_map(tab, works.quarry_spot(:sandstone))
  expect tab.is_visible("Cancel")
}

test "a ride ends when there's a place to choose" {
  tab = open_game(story([:tip(:sandstone, 12)]))
  tab.click("Ride along")
  expect tab.is_enabled("Show all")
  tab.click("Tip in the river")
  expect tab.is_disabled("Show all")
}

test "nothing that a finger does on the map makes a move" {
  set_time_limit(120s)
  saved = story([:tip(:sandstone, 12)])
  tab = open_game(saved, screen: phone)
  tab.tap(each("Tip in the river", "Place a station"))
  mark = F64(tab.value("Place on the river").to_int() else panic("the slider holds a place"))
  for point in [course.middle(mark), course.middle(120.0), course.inland(12.0, 18.0)] {
    for taps in [1, 1, 2] {
      for _ in 0..taps { tap_map(tab, point) }
      wait(1s)
      if tab.is_enabled("Show all") { tab.tap("Show all") }
      wait(1s)
    }
  }

  expect tab.stored(:local, "journal") == json.encode(saved) and tab.is_visible("Cancel")
}

// At its own size, the board would end 26 units below the quarry.
test "on a phone, a quarry's sign is enlarged" {
  tab = open_game(story([]), screen: phone)
  board = color_on_map(tab, works.quarry_spot(:sandstone).moved(0.0, 51.0))
  expect (board.r, board.g, board.b) == (0xfc, 0xf8, 0xee)
}

// The river, the mark and the words are all painted on the canvas.
test "on a phone, either way up, no button covers any of the map" {
  set_time_limit(120s)
  screen = each(phone, Screen { width: 320, height: 568 }, phone_on_its_side)
  tab = open_game(story([]), screen: phone)
  tab.resize(screen.width, screen.height)
  tab.tap("Tip a load")
  tab.type("Place on the river", "232")
  map = tab.bounding_box(css("#map"))
  expect map == tab.bounding_box(css("#sheet"))
  expect tab.bounding_boxes(css("button")).filter(button => button.overlaps(map)) == []
  expect not tab.overflows_horizontally(css("main"))
  tab.tap("Zoom in")
  wait(1s)
  expect tab.is_enabled("Show all")
}

test "on a phone, a finger can reach the last stretch, and set the loads" {
  set_time_limit(120s)
  tab = open_game(story([]), screen: phone)
  tab.tap("Tip a load")
  tap_map(tab, course.middle(232.0))
  three = css(".loads button", text: "3")
  tab.tap(three)
  expect text_of(tab, ".survey h2") == "Tip 3 loads of sandstone at Heron Flats, 46.4 km"
  expect min(tab.bounding_box(three).width, tab.bounding_box(three).height) >= 32.0
  tab.tap("Tip here, £39.60 to cart")
  expect text_of(tab, "#money") == "£20.40"
}
