import test_tabs { css }
import ../playing { open_game, story, text_of }
import ../rules/game { Move }
import ../rules/journal { Entry, Month }
import ../rules/merchants { old_save }

with test_tabs

test "once the lease is over, the office has nothing left to press" {
  set_time_limit(120s)
  var saved = each(old_save(), story([:build(36)]))
  saved.month = 480
  tab = open_game(saved)
  tab.click("Back to the river")
  for desk in Desk.all {
    tab.click(desk.title)
    expect (desk, tab.count(css(".desk :disabled")) > 0) == (desk, true)
    expect (desk, tab.count(css(".desk :is(button, input, select):enabled"))) == (desk, 0)
  }
}

test "an empty yard is promised a load just when one is coming" {
  set_time_limit(120s)
  month: Month = each(0, 467, 468, 479)
  var saved = story([], month: month)
  for _ in 0..3 {
    saved.entries.push(Entry { month, move: Move.sell_rubble(:sandstone) })
  }

  var played = saved.replay() else panic("it's a fair game")
  while not played.is_over() { played.pass_month() }
  is_promised = text_of(open_game(saved), ".yard") == "Next load in January"
  expect is_promised == (played.quarry(:sandstone).waiting > 0)
}
