import test_tabs { BrowserTab, css, wait }
import ../rules/game { Move }
import ../rules/journal { Journal, Month }
import ../test_helpers/merchants { patient_plan, play }
import ../test_helpers/pages { open_game, text_of }
import ../test_helpers/stories { in_month, old_save_until, story, with_granite }

with test_tabs

// An estimate may come up to a second late.
fn soon(tab: BrowserTab, selector: Str) -> Text {
  wait(1s)
  text_of(tab, selector)
}

fn aim_at(tab: BrowserTab, place: Int) -> Text {
  tab.type("Place on the river", "{place}")
  soon(tab, "#estimate")
}

fn aim_load(tab: BrowserTab, rock: Str, place: Int) -> Text {
  tab.click("Quarries")
  tab.click(css(".{rock} .tip"))
  aim_at(tab, place)
}

test "a load's estimate assumes a station until there's a real one, and follows its orders" {
  set_time_limit(120s)
  tab = open_game(story([]))
  expect aim_load(tab, "sandstone", 12)
    == "A station at 6.4 km should take about £27, half of it within 1 year."
  expect text_of(tab, "#outlook") == "Worth most at 6.4 km: £30.39. Mostly sand by 32.2 km."
  expect aim_at(tab, 239) == ""
  for button in ["Cancel", "Stations", "Build a station, £40.00"] { tab.click(button) }
  tab.type("Place on the river", "36")
  tab.click(css("#confirm"))
  expect aim_load(tab, "sandstone", 12)
    == "Your stations should take about £25, half of it within 1 year."
  expect aim_at(tab, 40) == "Your stations should take next to nothing."
  expect aim_at(tab, 12).contains("£25")
  tab.click("Stations")
  tab.click("Gardener")
  expect soon(tab, "#estimate") == "Your stations should take next to nothing."
}

// One load should bring £27.43 at 6.4 km, so rounding each would give £54 and £81.
test "an estimate is for all the loads chosen, rounded once" {
  set_time_limit(120s)
  tab = open_game(story([]))
  expect aim_load(tab, "sandstone", 12).contains("£27")
  for (loads, amount) in [(2, "£55 from the 2 loads"), (3, "£82 from the 3 loads"), (1, "£27")] {
    before = text_of(tab, "#estimate")
    tab.click(css(".loads button", text: "{loads}"))
    expect text_of(tab, "#estimate") != before
    expect soon(tab, "#estimate")
      == "A station at 6.4 km should take about {amount}, half of it within 1 year."
  }
}

// One load should bring £25.01 at 7.2 km.
test "several loads are estimated at the real stations, and again after a rough sale" {
  set_time_limit(120s)
  tab = open_game(story([:build(36)]))
  tab.click("Tip in the river")
  tab.click(css(".loads button", text: "3"))
  expect soon(tab, "#estimate")
    == "Your stations should take about £75 from the 3 loads, half of it within 1 year."
  tab.click(css(".sandstone .rubble"))
  expect soon(tab, "#estimate").contains("from the 2 loads")
}

test "a load's estimate falls as the lease runs out, though its forecast doesn't" {
  set_time_limit(120s)
  (month, amount) = each(
    (Month(456), "about £26, half of it within 2 years"),
    (Month(468), "about £15, half of it within 1 year"),
    (Month(474), "next to nothing"),
  )
  tab = open_game(story([:build(36)], month: month))
  expect aim_load(tab, "sandstone", 12) == "Your stations should take {amount}."
  expect text_of(tab, "#outlook").starts_with("Worth most at 6.4 km: £30.39.")
}

test "granite's estimate waits for the floods that are assumed" {
  set_time_limit(120s)
  tab = open_game(with_granite([:build(163)], 120))
  expect aim_load(tab, "granite", 62)
    == "Your stations should take about £85, half of it within 10 years."
  expect text_of(tab, "#money") == "£49.10" and text_of(tab, "#outlook").contains(": £136.28.")
  tab.close()
  later = open_game(with_granite([:build(163)], 408))
  expect aim_load(later, "granite", 62)
    == "Your stations should take about £4, half of it within 5 years."
}

test "a load's estimate goes at once when the mark moves, or an order changes" {
  set_time_limit(120s)
  tab = open_game(story([:build(36)]))
  expect aim_load(tab, "sandstone", 12).contains("£25")
  tab.type("Place on the river", "40")
  expect not text_of(tab, "#estimate").contains("£25")
  expect aim_at(tab, 12).contains("£25")
  tab.click("Stations")
  tab.click("Gardener")
  expect not text_of(tab, "#estimate").contains("£25")
}

const steady_trade: List<Move> = [
  :tip(:sandstone, 12), :build(36), :set_routine(:sandstone, :tip(12)),
]

fn open_stations(saved: Journal) -> BrowserTab {
  tab = open_game(saved)
  tab.click("Stations")
  tab
}

test "a station's estimate counts the river's stones, and a routine's loads" {
  tab = open_stations(story([:tip(:sandstone, 12), :build(36)]))
  expect soon(tab, ".takings") == "Has taken 0 pebbles, worth £0.00. Should take about £25 more."
  tab.click("Quarries")
  tab.type(css(".sandstone select"), "tip at 2.4 km")
  tab.click("Stations")
  expect soon(tab, ".takings") == "Has taken 0 pebbles, worth £0.00. Should take about £921 more."
  expect text_of(tab, "#total") == "Your stations should take about £921 more."
}

test "with no stations there's no total" {
  tab = open_stations(story([:tip(:sandstone, 12)]))
  expect soon(tab, "#total, .takings") == ""
}

test "while time runs, estimates are refreshed each January, and a reload gives the same" {
  set_time_limit(120s)
  tab = open_stations(story(steady_trade, month: 58))
  november = soon(tab, "#total")
  tab.click("Run")
  while text_of(tab, "#date") != "January, year 6 of 40" {
    expect text_of(tab, "#total") == november
    wait(250ms)
  }

  wait(250ms)
  in_january = "Has taken 56 pebbles, worth £107.98. Should take about £758 more."
  expect text_of(tab, ".takings") == in_january and text_of(tab, "#total") != november
  tab.click("Pause")
  tab.reload()
  tab.click("Stations")
  expect soon(tab, ".takings") == in_january
}

test "while time runs, estimates are refreshed after a move" {
  tab = open_stations(story(steady_trade))
  tab.click("Run")
  expect soon(tab, "#total").contains("about")
  tab.click("Sandstone")
  expect not text_of(tab, "#total").contains("about")
  expect soon(tab, "#total") == "Your stations should take next to nothing."
}

test "when time stops, January's estimate gives way to this month's" {
  set_time_limit(120s)
  tab = open_stations(story(steady_trade, month: 12))
  january = soon(tab, "#total")
  tab.click("Run")
  wait(6s)
  expect text_of(tab, "#total") == january
  if each(true, false) {
    tab.click("Pause")
  } else {
    for button in ["Quarries", "Tip in the river", "Stations"] { tab.click(button) }
  }

  expect text_of(tab, "#total") != january
  stopped = soon(tab, "#total")
  tab.reload()
  tab.click("Stations")
  expect soon(tab, "#total") == stopped and stopped != january
}

test "when the lease ends, estimates go and records stay" {
  set_time_limit(120s)
  tab = open_stations(story(steady_trade, month: 479))
  expect soon(tab, "#total, .takings").contains("Should take")
  tab.click("Run")
  wait(1s)
  tab.click("Back to the river")
  expect soon(tab, "#total, .takings") == "Has taken 490 pebbles, worth £939.17."
}

// The same trade in January of year 6, with the gardener's tray sold and then these moves made.
fn in_year_six(moves: [Move]) -> Journal {
  story(steady_trade, later: in_month(60, [Move.sell(:gardener)] + moves), month: 60)
}

test "each station has its own share, which follows the orders of those above it" {
  set_time_limit(120s)
  tab = open_stations(in_year_six([:build(41)]))
  expect soon(tab, "#total") == "Your stations should take about £899 more."
  expect tab.texts(css(".takings")) == [
    "Has taken 56 pebbles, worth £107.98. Should take about £758 more.",
    "Has taken 0 pebbles, worth £0.00. Should take about £141 more.",
  ]

  tab.click(css(".station:nth-child(2) label", text: "Sandstone"))
  wait(1s)
  expect tab.texts(css(".takings")) == [
    "Has taken 56 pebbles, worth £107.98. Should take next to nothing.",
    "Has taken 0 pebbles, worth £0.00. Should take about £760 more.",
  ]

  for number in [2, 1] {
    tab.click("Take down station {number}")
    tab.click("Take it down")
  }

  tab.click(css("#build"))
  tab.type("Place on the river", "36")
  tab.click(css("#confirm"))
  expect soon(tab, ".takings") == "Has taken 0 pebbles, worth £0.00. Should take about £758 more."
}

test "a site's estimate is the change in the total, and there's none too close to a station" {
  set_time_limit(120s)
  tab = open_stations(in_year_six([]))
  expect text_of(tab, "#money") == "£104.48"
  tab.click(css("#build"))
  expect aim_at(tab, 20) == "A station here would lose you about £69."
  expect aim_at(tab, 33) == ""
  expect aim_at(tab, 200) == "A station here would add next to nothing."
  expect aim_at(tab, 41) == "A station here would add about £141."
  tab.click(css("#confirm"))
  expect soon(tab, "#total") == "Your stations should take about £899 more."
}

const never_collected: List<Move> = [
  :tip(:sandstone, 12), :tip(:sandstone, 12), :tip(:sandstone, 12),
  :set_routine(:sandstone, :tip(12)),
]

test "a site's estimate counts all of a busy river's stones" {
  set_time_limit(120s)
  tab = open_game(story(never_collected, month: 96))
  tab.type(css(".sandstone select"), "keep the new load")
  expect tab.name_of(css("#map")) == "The river, with 115 stones in it"
  tab.click("Stations")
  tab.click(css("#build"))
  expect text_of(tab, ".survey h2") == "A station at Miller's Pool, 10.8 km"
  site = aim_at(tab, 60)
  expect text_of(tab, "#outlook")
    == "The stones now in the river are worth most near 10.8 km, and about 99% of that here."
  expect site == "A station here would add about £50."
}

fn shares(tab: BrowserTab) -> List<Text> {
  tab.texts(css(".takings")).map(text => text.cut_text("Should take ").1 else "")
}

test "of two sites in a busy river, the better looks the better" {
  set_time_limit(120s)
  tab = open_stations(play(1, patient_plan, 438).1)
  expect text_of(tab, "#date, #money") == "July, year 37 of 40 | £10,893.96"
  expect tab.name_of(css("#map")) == "The river, with 681 stones in it"
  expect soon(tab, "#total") == "Your stations should take about £1,853 more."
  expect shares(tab) == ["£80", "£165", "£1,301", "£306"].map(share => "about {share} more.")
  tab.click("Build a station, £200.00")
  expect aim_at(tab, 114) == "A station here would add about £658."
  expect aim_at(tab, 220) == "A station here would add about £162."
}

test "a year later, the total still counts every stone" {
  set_time_limit(120s)
  tab = open_stations(play(1, patient_plan, 450).1)
  expect soon(tab, "#total") == "Your stations should take about £1,276 more."
}

test "an old save's estimates count every stone" {
  set_time_limit(120s)
  tab = open_stations(old_save_until(438))
  expect tab.name_of(css("#map")) == "The river, with 200 stones in it"
  expect soon(tab, "#total") == "Your stations should take about £84 more."
  expect shares(tab) == ["about £24 more.", "about £60 more."]
  tab.click(css("#build"))
  expect aim_at(tab, 220) == "A station here would add about £6."
}

const rough_line = "Next January's load would earn more sold rough."

test "with no station a routine's load is better sold rough, until it's kept" {
  set_time_limit(120s)
  tab = open_game(story(never_collected, month: each(Month(0), Month(96))))
  expect soon(tab, ".sandstone .better-rough") == rough_line
  tab.type(css(".sandstone select"), "keep the new load")
  expect not tab.is_visible(rough_line) and soon(tab, ".better-rough") == ""
}

test "the line goes as soon as a station is built that makes the routine pay" {
  tab = open_game(story(never_collected))
  expect soon(tab, ".better-rough") == rough_line
  tab.click("Place a station")
  tab.click(css("#confirm"))
  expect not tab.is_visible(rough_line) and soon(tab, ".better-rough") == ""
}

fn granite_routine(month: Month) -> Journal {
  with_granite([:build(120), :set_routine(:granite, :tip(62))], month)
}

test "a routine has the line just in the years when its next load wouldn't pay" {
  set_time_limit(120s)
  (year, line) = each((11, ""), (17, rough_line), (39, rough_line), (40, ""))
  tab = open_game(granite_routine(12 * (year - 1)))
  expect soon(tab, ".better-rough") == line and text_of(tab, ".granite .better-rough") == line
}

test "a routine that has the line still tips" {
  set_time_limit(120s)
  tab = open_game(granite_routine(203))
  expect soon(tab, ".better-rough") == rough_line and tab.texts(css(".tally b"))[0] == "96"
  tab.click("Run")
  wait(1s)
  expect tab.texts(css(".tally b"))[0] == "112"
}

test "the line isn't seen for a moment of year 40" {
  set_time_limit(120s)
  tab = open_game(granite_routine(467))
  expect soon(tab, ".better-rough") == rough_line
  always(
    () => not (tab.is_visible(rough_line) and text_of(tab, "#date").contains("year 40")),
    () => {
      tab.click("Run")
      wait(1s)
    },
  )
  expect text_of(tab, "#date").contains("year 40")
}

test "on an empty river, a site's estimate counts a routine's loads, and its forecast doesn't" {
  set_time_limit(120s)
  tab = open_stations(story([]))
  nothing_yet = "A station at Long Meadows, 24.0 km"
    + " | Nothing in the river is on its way to being worth collecting."
  tab.click(css("#build"))
  expect soon(tab, "#estimate") == "A station here would add next to nothing."
  expect text_of(tab, ".survey h2, #outlook") == nothing_yet
  for button in ["Cancel", "Quarries"] { tab.click(button) }
  tab.type(css(".sandstone select"), "tip at 2.4 km")
  for button in ["Stations", css("#build")] { tab.click(button) }
  expect soon(tab, "#estimate") == "A station here would add about £189."
  expect text_of(tab, ".survey h2, #outlook") == nothing_yet
  expect aim_at(tab, 36) == "A station here would add about £846."
}
