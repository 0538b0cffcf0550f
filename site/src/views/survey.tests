import test_tabs { BrowserTab, TestColor, css, wait }
import ../draw/brush { Point }
import ../draw/course
import ../rules/aim { forecast_of_load }
import ../rules/game { Game }
import ../rules/market { Buyer }
import ../rules/rock { Rock }
import ../rules/rubble
import ../rules/stone { Stone }
import ../rules/weather { highest_water }
import ../test_helpers/pages {
  click_map, color_on_map, open_game, phone, point_at_map, tap_map, text_of,
}
import ../test_helpers/stories { in_month, story }

with test_tabs

test "a load goes in where the river is clicked, for the cartage that was shown" {
  tab = open_game(story([]))
  spot = course.middle(22.0)
  water = color_on_map(tab, spot)
  expect water.b > water.r
  tab.click("Tip in the river")
  point_at_map(tab, spot)
  expect tab.is_visible("Tip sandstone at Raven Gorge, 4.4 km")
  expect text_of(tab, "#confirm") == "Tip here, £0.60 to cart"
  click_map(tab, spot)
  expect text_of(tab, "#money") == "£59.40"
  expect tab.name_of(css("#map")) == "The river, with 16 stones in it"
  sandstone = color_on_map(tab, spot)
  expect sandstone.r > sandstone.b
}

test "a click on dry land tips nothing, and Escape gives up" {
  tab = open_game(story([]))
  tab.click("Tip in the river")
  click_map(tab, Point(842.0, 330.0))
  expect tab.is_visible("Cancel")
  tab.press("escape")
  expect not tab.is_visible("Cancel") and text_of(tab, ".sandstone .yard") == "3 loads waiting"
}

test "a load can be tipped from the keyboard, and time waits meanwhile" {
  tab = open_game(story([]))
  tab.click("Run")
  tab.click("Tip in the river")
  date = text_of(tab, "#date")
  wait(3s)
  expect text_of(tab, "#date") == date and tab.is_focused("Place on the river")
  tab.type("Place on the river", "2")
  tab.press("enter")
  wait(2s)
  expect text_of(tab, "#money") == "£59.40" and text_of(tab, "#date") != date
}

test "a carter who can't be paid doesn't go" {
  tab = open_game(story([:buy_rights(:slate)]))
  tab.click(css(".slate .tip"))
  click_map(tab, course.middle(5.0))
  expect text_of(tab, ".survey .danger") == "You can't afford that."
  expect tab.is_disabled(css("#confirm")) and text_of(tab, ".slate .yard") == "3 loads waiting"
}

test "crossing the river on the way to the button doesn't change the place" {
  tab = open_game(story([]))
  tab.click("Tip in the river")
  point_at_map(tab, course.middle(200.0))
  tab.click(css("#confirm"))
  expect text_of(tab, "#money") == "£60.00"
    and text_of(tab, ".sandstone .yard") == "2 loads waiting"
}

test "on an enlarged map, pointing finds the right place, and dragging tips nothing" {
  tab = open_game(story([]))
  tab.click("Tip in the river")
  tab.click("Zoom in")
  wait(1s)
  point_at_map(tab, course.middle(120.0))
  expect tab.is_visible("Tip sandstone at Long Meadows, 24.0 km")
  tab.pointer_down()
  point_at_map(tab, course.middle(126.0))
  tab.pointer_up()
  expect text_of(tab, ".sandstone .yard") == "3 loads waiting"
  wait(1s)
  click_map(tab, course.middle(122.0))
  expect text_of(tab, "#money") == "£53.40"
}

// What the first load of sandstone fetches at a place, found by really rolling it there.
fn worth_after_rolling(places: Size) -> Int {
  rubble.load(1, :sandstone, 0).sum(rough => {
    var cobble = Stone(:sandstone, rough, 12)
    cobble.drift(highest_water, places)
    market.best_bid(Buyer.all, :sandstone, cobble.outline)?.price else 0
  })
}

// The point is in the chart's own units, of which it's 860 wide.
fn color_on_chart(tab: BrowserTab, x: F64, y: F64) -> TestColor {
  scale = tab.bounding_box(css(".wide-only canvas")).width / 860.0
  tab.color_at(css(".wide-only canvas"), x * scale, y * scale)
}

test "the forecast says and shows where a load is worth most" {
  tab = open_game(story([]))
  tab.click("Tip in the river")
  expect text_of(tab, "#outlook") == "Worth most at 6.4 km: £30.39. Mostly sand by 32.2 km."
  expect worth_after_rolling(20) == 30_39
  expect max(worth_after_rolling(19), worth_after_rolling(21)) < 30_39

  ribbon = color_on_map(tab, course.middle(32.0))
  hill = color_on_chart(tab, 120.4, 57.2)
  expect (hill.r, hill.g, hill.b) == (0x2f, 0x8a, 0x46) and ribbon == hill
}

test "a second load has its own forecast" {
  tab = open_game(story([:sell_rubble(:sandstone)]))
  tab.click("Tip in the river")
  second = rubble.load(1, :sandstone, 1).map(rough => Stone(:sandstone, rough, 12))
  expect text_of(tab, "#outlook") == for_load(Forecast(second))
  expect text_of(tab, "#outlook") != outlook(:sandstone, 12)
}

test "a station is first offered where the river's stones will be worth most" {
  tab = open_game(story([:tip(:sandstone, 12)]))
  tab.click("Stations")
  tab.click(css("#build"))
  expect tab.is_visible("A station at Raven Gorge, 6.4 km")
  tab.type("Place on the river", "52")
  share = worth_after_rolling(40) * 100 / 30_39
  expect text_of(tab, "#outlook").ends_with("near 6.4 km, and about {share}% of that here.")
}

fn outlook(rock: Rock, place: Place, seed: Int = 1) -> Text {
  for_load(forecast_of_load(Game(seed), rock, place))
}

test "the forecast says where most of a load sticks for good, if it does" {
  expect outlook(:sandstone, 206)
    == "Worth most at 47.6 km: £1.33. Mostly stuck for good by 41.2 km."
  expect outlook(:granite, 34, seed: 2)
    == "Worth most at 30.2 km: £127.03. Needs high water at 8.8 km. Mostly stuck for good by 41.2 km."
  expect outlook(:jasper, 164) == "From here it would reach the sea before anyone would buy it."
}

// Thirty years of selling rubble pay for the quarry and a station, and leave the river empty.
fn aim_granite(place: Place) -> BrowserTab {
  later = in_month(360, [:buy_rights(:granite)])
  tab = open_game(story([:set_routine(:sandstone, :sell)], later: later, month: 360))
  tab.click(css(".granite .tip"))
  tab.type("Place on the river", "{place}")
  tab
}

// Whether the chart has only its pale ground at a place, at some share of the top 104 units.
fn chart_is_bare(tab: BrowserTab, place: Place, down: F64) -> Bool {
  color_on_chart(tab, 8.0 + 844.0 * F64(place) / F64(mouth), 104.0 * down).g >= 0xeb
}

test "a load that sticks before it's worth anything has no hill, no ribbon and no stones below" {
  tab = aim_granite(110)
  expect not chart_is_bare(tab, 201, 0.8) and color_on_map(tab, course.middle(201.0)).b == 0x46

  tab.type("Place on the river", "182")
  expect text_of(tab, "#outlook") == "From here it would stick for good before anyone would buy it."
  expect not chart_is_bare(tab, 182, 0.23)
  for place in [212, 214, 228, 230, 238] {
    expect chart_is_bare(tab, place, 0.23) and chart_is_bare(tab, place, 0.8)
    expect color_on_map(tab, course.middle(F64(place))).b > 0x90
  }
}

// Whether a point beside a sign's middle, just above its letters, has the dark board of a note.
fn has_note(tab: BrowserTab, middle: Point) -> Bool {
  board = color_on_map(tab, middle.moved(-30.0, -6.5))
  max(board.r, max(board.g, board.b)) < 0x60
}

test "the map labels where a load sticks, and a label that's in the way crosses the river" {
  tab = aim_granite(110)
  stuck = course.inland(128.0, -10.0)
  expect has_note(tab, stuck) and has_note(tab, course.inland(110.0, -10.0))

  // Here the mark's own sign has the left bank.
  tab.type("Place on the river", "182")
  expect not has_note(tab, stuck) and not has_note(tab, course.inland(182.0, -10.0))
  expect has_note(tab, course.inland(182.0, 10.0))
}

test "a station is offered for only the stones that can get to it" {
  tab = aim_granite(110)
  expect text_of(tab, "#outlook")
    == "Worth most at 40.2 km: £53.08. Needs high water at 22.0 km. Mostly stuck for good by 25.6 km."
  tab.click(css("#confirm"))
  tab.click("Stations")
  tab.click(css("#build"))
  expect tab.is_visible("A station at Heron Flats, 40.2 km")
  tab.type("Place on the river", "232")
  expect text_of(tab, "#outlook")
    == "The stones now in the river are worth most near 40.2 km, and about 22% of that here."
}

test "on a phone, a tap moves the mark and the button tips, and nothing overflows" {
  tab = open_game(story([]), screen: phone)
  tab.tap("Tip a load")
  tap_map(tab, course.middle(52.0))
  expect tab.is_visible("Tip sandstone at Miller's Pool, 10.4 km")
  expect not tab.overflows_horizontally(css("html"))
  tab.tap(css("#confirm"))
  expect text_of(tab, "#money") == "£57.60" and not tab.overflows_horizontally(css("html"))
}

test "on a phone, a double tap zooms in and tips nothing, and nor does a tap on the mark" {
  tab = open_game(story([]), screen: phone)
  tab.tap("Tip a load")
  for _ in 0..2 { tap_map(tab, course.middle(120.0)) }
  wait(1s)
  expect tab.is_enabled("Show all") and text_of(tab, ".sandstone .yard") == "3 loads waiting"
  tab.tap("Show all")
  wait(1s)
  tap_map(tab, course.middle(120.0))
  expect text_of(tab, ".survey h2") == "Tip sandstone at Long Meadows, 24.0 km"
}

test "a double click on a quarry offers its load, and doesn't tip it" {
  tab = open_game(story([]))
  point_at_map(tab, course.inland(12.0, 18.0))
  tab.double_click(css("#sheet"))
  expect text_of(tab, ".sandstone .yard") == "3 loads waiting" and tab.is_visible("Cancel")
}

test "a loss that rounds to nothing isn't called a loss" {
  expect for_site(-49.9) == "A station here would add next to nothing."
  expect for_site(-50.0) == "A station here would lose you about £1."
}

// Whether the chart has dark ink within a unit or so of a point, above it or below.
fn is_inked(tab: BrowserTab, x: F64, y: F64) -> Bool {
  [-0.6, 0.0, 0.6].any(step => {
    color = color_on_chart(tab, x, y + step)
    color.a > 0 and color.g < 0xd0
  })
}

test "a load's chart is ruled at a round sum, a station's isn't, and both have kilometers" {
  set_time_limit(120s)
  tab = open_game(story([]))
  tab.click("Tip in the river")

  // The hill is 40 units high for £30.39, and the 20 km mark is 100 places from the spring.
  (twenty_pounds, twenty_kilometers) = (88.0 - 40.0 * 20.0 / 30.39, 8.0 + 844.0 * 100.0 / 240.0)
  expect is_inked(tab, 800.0, twenty_pounds) and not is_inked(tab, 800.0, twenty_pounds + 5.0)
  expect is_inked(tab, twenty_kilometers, 90.0) and not is_inked(tab, twenty_kilometers + 9.0, 90.0)
  tab.click(css("#confirm"))
  tab.click("Place a station")
  expect not is_inked(tab, 800.0, twenty_pounds) and is_inked(tab, twenty_kilometers, 90.0)
}

test "a load that's tipped at the river's mouth is lost at once" {
  set_time_limit(120s)
  tab = open_game(story([]))
  tab.click("Tip in the river")
  tab.type("Place on the river", "240")
  wait(1s)
  expect text_of(tab, "#outlook") == "From here it would reach the sea before anyone would buy it."
  expect text_of(tab, "#estimate") == ""
  tab.click("Tip here, £13.68 to cart")
  expect text_of(tab, "#money") == "£46.32"
  expect text_of(tab, ".tally dd") == "16 20.53 kg | 0 0.0 g | 0 0.0 g | 0 0.0 g | 16 20.53 kg"
  expect text_of(tab, ".loupe h2, #whereabouts") == "Sandstone no. 16 | Lost at sea."
  expect tab.is_disabled("Next stone")
}
