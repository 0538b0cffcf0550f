import test_tabs { BrowserTab, css, wait }
import ./playing { open_game, story, text_of }
import ./rules/game { Move }
import ./rules/journal { Entry, Journal, Month }

with test_tabs

// An estimate may come up to a second late.
fn soon(tab: BrowserTab, selector: Str) -> Text {
  wait(1s)
  text_of(tab, selector)
}

fn aim_at(tab: BrowserTab, place: Int) -> Text {
  tab.type("Place on the river", "{place}")
  soon(tab, "#estimate")
}

fn aim_load(tab: BrowserTab, rock: Str, place: Int) -> Text {
  tab.click("Quarries")
  tab.click(css(".{rock} .tip"))
  aim_at(tab, place)
}

test "a load's estimate supposes a station until there's a real one, and follows its orders" {
  set_time_limit(120s)
  tab = open_game(story([]))
  expect aim_load(tab, "sandstone", 12)
    == "A station at 6.4 km should take about £27, half of it within 1 year."
  expect text_of(tab, "#outlook") == "Worth most at 6.4 km: £30.39. Mostly sand by 32.2 km."
  expect aim_at(tab, 239) == ""
  for button in ["Cancel", "Stations", "Build a station, £40.00"] { tab.click(button) }
  tab.type("Place on the river", "36")
  tab.click(css("#confirm"))
  expect aim_load(tab, "sandstone", 12)
    == "Your stations should take about £25, half of it within 1 year."
  expect aim_at(tab, 40) == "Your stations should take next to nothing."
  expect aim_at(tab, 12).contains("£25")
  tab.click("Stations")
  tab.click("Gardener")
  expect soon(tab, "#estimate") == "Your stations should take next to nothing."
}

test "a load's estimate falls as the lease runs out, though its forecast doesn't" {
  set_time_limit(120s)
  (month, amount) = each(
    (Month(456), "about £26, half of it within 2 years"),
    (Month(468), "about £15, half of it within 1 year"),
    (Month(474), "next to nothing"),
  )
  tab = open_game(story([:build(36)], month: month))
  expect aim_load(tab, "sandstone", 12) == "Your stations should take {amount}."
  expect text_of(tab, "#outlook").starts_with("Worth most at 6.4 km: £30.39.")
}

// Ten years of selling rubble pay for the granite quarry, and then for these moves.
fn with_granite(moves: [Move], month: Month) -> Journal {
  var saved = story(
    [:buy_rights(:slate), :set_routine(:slate, :sell), :set_routine(:sandstone, :sell)],
    month: month,
  )
  for move in [Move.buy_rights(:granite)] + moves { saved.entries.push(Entry { month: 120, move }) }
  saved
}

test "granite's estimate waits for the floods that are supposed" {
  set_time_limit(120s)
  tab = open_game(with_granite([:build(163)], 120))
  expect aim_load(tab, "granite", 62)
    == "Your stations should take about £85, half of it within 10 years."
  expect text_of(tab, "#money") == "£49.10" and text_of(tab, "#outlook").contains(": £136.28.")
  tab.close()
  later = open_game(with_granite([:build(163)], 408))
  expect aim_load(later, "granite", 62)
    == "Your stations should take about £4, half of it within 5 years."
}

test "a load's estimate goes at once when the mark moves, or an order changes" {
  set_time_limit(120s)
  tab = open_game(story([:build(36)]))
  expect aim_load(tab, "sandstone", 12).contains("£25")
  tab.type("Place on the river", "40")
  expect not text_of(tab, "#estimate").contains("£25")
  expect aim_at(tab, 12).contains("£25")
  tab.click("Stations")
  tab.click("Gardener")
  expect not text_of(tab, "#estimate").contains("£25")
}
