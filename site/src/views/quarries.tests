import test_tabs { BrowserTab, css, wait }
import ../rules/game { Move }
import ../rules/journal { Month }
import ../rules/quarry { Routine }
import ../test_helpers/pages { open_game, text_of }
import ../test_helpers/stories { in_month, pass_months, replayed, story }

with test_tabs

// The first load, the station and five Januaries leave £2.00, and carting costs £3.00.
const overspent: List<Move> = [
  :tip(:sandstone, 62), :set_routine(:sandstone, :tip(62)), :build(100),
]

const only_a_routine: List<Move> = [:set_routine(:sandstone, :tip(62))]

fn run_until(tab: BrowserTab, date: Str) {
  tab.click("Run")
  while not text_of(tab, "#date").starts_with(date) { wait(500ms) }
  tab.click("Pause")
}

fn carter_notices(tab: BrowserTab) -> List<Text> {
  notices = tab.texts(css(".toasts > *")).filter(text => text.contains("carter"))
  notices.map(text => text.replace(" ×", ""))
}

test "a routine that can't pay its carter says so" {
  tab = open_game(story(overspent, month: 71))
  run_until(tab, "January, year 7")
  expect carter_notices(tab) == ["You couldn't pay the carter, so no sandstone was tipped."]
  expect text_of(tab, ".sandstone .unpaid") == "Not tipped this January: carting costs £3.00."
  expect text_of(tab, "#money, .yard") == "£2.00 | 3 loads waiting"
  expect tab.texts(css(".tally b"))[0] == "96"
}

test "the carter goes unmentioned while there's money, down to the last penny" {
  (moves, month, date, purse) = each(
    (overspent, Month(59), "January, year 6", "£2.00"),
    (only_a_routine, Month(239), "January, year 21", "£0.00"),
  )
  tab = open_game(story(moves, month: month))
  run_until(tab, date)
  expect text_of(tab, "#money, .unpaid") == purse and carter_notices(tab) == []
}

test "the quarry's line outlasts a reload, and goes when a load is sold" {
  set_time_limit(120s)
  tab = open_game(story(overspent, month: 76))
  run_until(tab, "June, year 7")
  tab.reload()
  expect text_of(tab, ".unpaid") == "Not tipped this January: carting costs £3.00."
  expect carter_notices(tab) == []
  tab.click("Sell rough, £8.06")
  expect tab.count(css(".unpaid")) == 0
  run_until(tab, "January, year 8")
  expect text_of(tab, "#money, .unpaid") == "£7.06" and carter_notices(tab) == []
  expect tab.texts(css(".tally b"))[0] == "112"
}

test "a reload in January doesn't repeat the notice, and a tip by hand takes the line away" {
  tab = open_game(story(only_a_routine, month: 251))
  run_until(tab, "January, year 22")
  expect carter_notices(tab) == ["You couldn't pay the carter, so no sandstone was tipped."]
  tab.reload()
  expect text_of(tab, "#date") == "January, year 22 of 40" and carter_notices(tab) == []
  tab.click("Tip in the river")
  expect tab.count(css(".unpaid")) == 1
  tab.click("Tip here, £0.00 to cart")
  expect tab.count(css(".unpaid")) == 0
}

test "the lease's end takes the line away, and gives no notice" {
  tab = open_game(story(only_a_routine, month: 479))
  expect tab.count(css(".unpaid")) == 1
  tab.click("Run")
  wait(1s)
  tab.click("Back to the river")
  expect text_of(tab, "#date, .unpaid") == "The lease is over" and carter_notices(tab) == []
}

test "in a hurry, a year's notice outlasts neither that year nor the lease" {
  set_time_limit(120s)
  tab = open_game(story(only_a_routine, month: 455))
  tab.click("Hurry")
  while not text_of(tab, "#date").contains("year 40") { wait(250ms) }
  expect carter_notices(tab).size == 1
  while text_of(tab, "#date") != "The lease is over" { wait(250ms) }
  expect tab.count(css(".toasts > *")) == 0
}

// Buying slate empties the purse.
fn penniless(slate: Routine) -> List<Move> {
  [:buy_rights(:slate), :set_routine(:sandstone, :tip(0)), :set_routine(:slate, slate)]
}

test "two quarries share a notice, and each has its own line" {
  tab = open_game(story(penniless(:tip(62)), month: 11))
  run_until(tab, "January, year 2")
  expect carter_notices(tab)
    == ["You couldn't pay the carter, so no sandstone or slate was tipped."]
  expect text_of(tab, ".slate .unpaid") == "Not tipped this January: carting costs £0.24."
  tab.type(css(".slate select"), "keep the new load")
  expect tab.count(css(".slate .unpaid")) == 0
  expect text_of(tab, ".sandstone .unpaid") == "Not tipped this January: carting costs £0.72."
}

test "a later quarry's sale pays for next year's carter, and not for this year's" {
  set_time_limit(120s)
  tab = open_game(story(penniless(:sell), month: 11))
  run_until(tab, "January, year 2")
  expect carter_notices(tab) == ["You couldn't pay the carter, so no sandstone was tipped."]
  expect text_of(tab, "#money") == "£19.07" and tab.count(css(".unpaid")) == 1
  expect tab.name_of(css("#map")) == "The river, with 0 stones in it"
  run_until(tab, "January, year 3")
  expect text_of(tab, "#money, .unpaid") == "£35.77" and carter_notices(tab) == []
  expect tab.name_of(css("#map")) == "The river, with 16 stones in it"
}

test "the carter's notice stays while the mouse rests on it" {
  set_time_limit(120s)
  notice = "You couldn't pay the carter, so no sandstone was tipped."
  tab = open_game(story([:buy_rights(:slate), :set_routine(:sandstone, :tip(0))], month: 11))
  run_until(tab, "January, year 2")
  tab.hover(css(".toast"))
  wait(10s)
  expect carter_notices(tab) == [notice]
  tab.hover(css("#money"))
  wait(6s)
  expect carter_notices(tab) == []
}

test "a routine's place is forgotten once the routine is changed" {
  tab = open_game(story([
    :tip(:sandstone, 12), :set_routine(:sandstone, :tip(12)), :tip(:sandstone, 20),
  ]))
  expect text_of(tab, ".sandstone option")
    == "keep the new load | sell a load rough | tip at 2.4 km | tip at 4.0 km"
  tab.type(css(".sandstone select"), "sell a load rough")
  expect text_of(tab, ".sandstone option")
    == "keep the new load | sell a load rough | tip at 4.0 km"
}

test "rubble sells for what its button says, until the yard is empty" {
  tab = open_game(story([]))

  // The load weighs 20.53 kg, at 35p a kilogram.
  expect text_of(tab, ".sandstone .rubble") == "Sell rough, £7.18"
  tab.click(css(".sandstone .rubble"))
  expect text_of(tab, "#money") == "£67.18"
  expect text_of(tab, ".sandstone .yard") == "2 loads waiting"
  for price in ["£9.20", "£8.12"] { tab.click("Sell rough, {price}") }
  expect text_of(tab, "#money") == "£84.50"
  expect tab.is_disabled(css(".sandstone .rubble")) and tab.is_visible("Next load in January")
}

test "in the last year, an empty yard isn't promised a load" {
  tab = open_game(story([:set_routine(:sandstone, :sell)], month: 468))
  for _ in 0..2 { tab.click(css(".sandstone .rubble")) }
  expect text_of(tab, ".yard") == "No more loads"
}

test "another quarry's rubble sells for what its own button says" {
  tab = open_game(story([:buy_rights(:slate)]))
  label = text_of(tab, ".slate .rubble")
  tab.click(label)
  expect label == "Sell rough, {text_of(tab, "#money")}"
}

test "rights can be bought only with enough money" {
  tab = open_game(story([]))
  expect tab.texts(css(".rights"))
    == ["£60.00", "£180.00", "£260.00", "£700.00"].map(price => "Buy the rights, {price}")
  expect tab.is_disabled("Buy the rights, £180.00")
  tab.click("Buy the rights, £60.00")
  expect text_of(tab, "#money") == "£0.00" and text_of(tab, ".slate .yard") == "3 loads waiting"
}

test "a routine tips a load each January, where the last one went" {
  tab = open_game(story([:tip(:sandstone, 22)], month: 11))
  tab.type(css(".sandstone select"), "tip at 4.4 km")
  tab.click("Run")
  wait(1s)
  expect tab.name_of(css("#map")) == "The river, with 32 stones in it"
  expect text_of(tab, "#money") == "£58.80"
}

test "a routine keeps its place when a load is tipped elsewhere, until it's moved there" {
  tab = open_game(story([:set_routine(:sandstone, :tip(22)), :tip(:sandstone, 5)]))
  expect text_of(tab, ".sandstone option:checked") == "tip at 4.4 km"
  tab.type(css(".sandstone select"), "tip at 1.0 km")
  expect text_of(tab, ".sandstone option:checked") == "tip at 1.0 km"
}

test "an empty yard is promised a load just when one is coming" {
  set_time_limit(120s)
  month: Month = each(0, 467, 468, 479)
  rough = Move.sell_rubble(:sandstone)
  saved = story([], later: in_month(month, [rough, rough, rough]), month: month)
  var played = replayed(saved)
  pass_months(edit played, 480)
  is_promised = text_of(open_game(saved), ".yard") == "Next load in January"
  expect is_promised == (played.quarry(:sandstone).waiting > 0)
}
