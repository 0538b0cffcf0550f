import test_tabs { BrowserTab, css, wait }
import ../playing { open_game, story, text_of }
import ../rules/game { Move }

with test_tabs

// The first load, the station and five Januaries leave £2.00, and carting costs £3.00.
const overspent: List<Move> = [
  :tip(:sandstone, 62), :set_routine(:sandstone, :tip(62)), :build(100),
]

fn run_until(tab: BrowserTab, date: Str) {
  tab.click("Run")
  while not text_of(tab, "#date").starts_with(date) { wait(500ms) }
  tab.click("Pause")
}

fn carter_notices(tab: BrowserTab) -> List<Text> {
  notices = tab.texts(css(".toasts > *")).filter(text => text.contains("carter"))
  notices.map(text => text.replace(" ×", ""))
}

test "a routine that can't pay its carter says so" {
  tab = open_game(story(overspent, month: 71))
  run_until(tab, "January, year 7")
  expect carter_notices(tab) == ["You couldn't pay the carter, so no sandstone was tipped."]
  expect text_of(tab, ".sandstone .unpaid") == "Not tipped this January: carting costs £3.00."
  expect text_of(tab, "#money, .yard") == "£2.00 | 3 loads waiting"
  expect tab.texts(css(".tally b"))[0] == "96"
}
