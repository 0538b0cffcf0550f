import test_tabs { BrowserTab, css, role, wait }
import ../draw/works
import ../test_helpers/pages {
  Screen, click_map, is_in_sight, open_game, phone, phone_on_its_side, scroll_page, tablet,
  tall_phone, tap_map,
}
import ../test_helpers/stories { old_save_until, story }

with test_tabs

test "once the lease is over, the office has nothing left to press" {
  set_time_limit(120s)
  tab = open_game(each(old_save_until(480), story([:build(36)], month: 480)))
  tab.click("Back to the river")
  for desk in Desk.all {
    tab.click(desk.title)
    expect (desk, tab.count(css(".desk :disabled")) > 0) == (desk, true)
    expect (desk, tab.count(css(".desk :is(button, input, select):enabled"))) == (desk, 0)
  }
}

// The first pebbles are in by September of year 2.
const first_sale = story([:tip(:sandstone, 12), :build(36)], month: 20)

fn shows_desk(tab: BrowserTab, screen: Screen, desk: Desk, top: Str) -> Bool {
  is_in_sight(tab, screen, role(:tab, desk.title))
    and is_in_sight(tab, screen, top, inside: ".desk")
}

test "on a small screen, a desk that's opened from above is brought into sight" {
  set_time_limit(120s)
  screen = each(tall_phone, phone, phone_on_its_side, tablet)
  tab = open_game(first_sale, screen: screen)
  tab.tap("Go to market")
  expect shows_desk(tab, screen, :market, "Sell 4 for £6.31")
  for (spot, desk, top) in [
    (works.hut_spot(36), Desk.stations, css("button", text: "Build a station, £80.00")),
    (works.quarry_spot(:slate), Desk.quarries, css("h3", text: "Sandstone")),
  ] {
    wait(1s)
    scroll_page(tab, -5000.0)
    tap_map(tab, spot)
    expect shows_desk(tab, screen, desk, top)
  }
}

test "a desk that opens in sight doesn't move the page" {
  set_time_limit(120s)
  screen = each(
    Screen { width: 1400, height: 900, is_touch: false },
    Screen { width: 1366, height: 650, is_touch: false },
    Screen { width: 390, height: 1100, is_touch: false },
  )
  tab = open_game(first_sale, screen: screen)
  top = tab.bounding_box(css("main")).y
  tab.click("Go to market")
  expect shows_desk(tab, screen, :market, "Sell 4 for £6.31")
  for spot in [works.hut_spot(36), works.quarry_spot(:slate)] {
    expect tab.bounding_box(css("main")).y == top
    click_map(tab, spot)
  }

  expect tab.bounding_box(css("main")).y == top and tab.is_visible("Buy the rights, £60.00")
}

test "a quarry that has a load turns to its desk, but it's the choice that's brought into sight" {
  set_time_limit(120s)
  screen = phone_on_its_side
  tab = open_game(first_sale, screen: screen)
  tab.tap("Go to market")
  scroll_page(tab, -5000.0)
  tap_map(tab, works.quarry_spot(:sandstone))
  expect tab.is_visible("Buy the rights, £60.00")
  for part in [".survey header", ".survey input"] { expect is_in_sight(tab, screen, css(part)) }
  expect not is_in_sight(tab, screen, css(".desk .sandstone select"))
}
