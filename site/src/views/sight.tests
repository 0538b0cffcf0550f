// Whatever a button or the lease's end opens is in sight when it opens, on any screen.
import json
import test_tabs { BrowserTab, css, role }
import ../rules/game { Move }
import ../test_helpers/pages {
  Screen, is_in_sight, open_game, phone_on_its_side, scroll_page, tablet, tall_phone,
}
import ../test_helpers/stories { old_save_until, story }

with test_tabs

// They cover each layout, both short and tall.
const screens = [
  Screen { width: 360, height: 480 },
  tall_phone,
  phone_on_its_side,
  tablet,
  Screen { width: 1366, height: 480, is_touch: false },
  Screen { width: 1400, height: 900, is_touch: false },
]

fn shows_top_of_dialog(tab: BrowserTab, screen: Screen, dialog: Str, top: Str) -> Bool {
  is_in_sight(tab, screen, css("{dialog} {top}"), inside: dialog)
}

// The lease has all five rocks and a finest sale, so its ledger is as long as any.
test "every dialog opens at its top" {
  set_time_limit(120s)
  screen = each(screens)
  tab = open_game(old_save_until(479), screen: screen)
  for button in ["Stations", "Take down station 2"] { tab.click(button) }
  expect shows_top_of_dialog(tab, screen, ".confirm", "h2")
  for button in ["Cancel", "Ledger"] { tab.click(button) }
  expect shows_top_of_dialog(tab, screen, ".ledger", "h2")
  tab.click("Start a new lease")
  expect shows_top_of_dialog(tab, screen, ".confirm", "h2")
  tab.click("Cancel")

  // Another tab ends the lease while this one is at the foot of its ledger.
  tab.store(:local, "journal", json.encode(old_save_until(480)))
  expect shows_top_of_dialog(tab, screen, `[aria-label="Another tab"]`, "p")
  tab.click("Carry on here")
  expect shows_top_of_dialog(tab, screen, ".ledger", ".verdict")
  for button in ["Back to the river", "Ledger"] { tab.click(button) }
  expect shows_top_of_dialog(tab, screen, ".ledger", ".verdict")
  tab.reload()
  expect shows_top_of_dialog(tab, screen, ".ledger", ".verdict")
}

type Edge = top | foot

// Presses the button where it's as near this edge of the screen as the page can be scrolled, and
// returns the parts that are then out of sight.
fn missed(tab: BrowserTab, screen: Screen, edge: Edge, button: Str, parts: [Str]) -> List<Text> {
  tab.hover(button)
  box = tab.bounding_box(button)
  scroll_page(tab, if edge == :top { box.y } else { box.y + box.height - F64(screen.height) })
  tab.click(button)
  parts
    .filter(part => {
      not is_in_sight(
        tab,
        screen,
        css(part),
        inside: if part.starts_with(".desk") { ".desk" } else { "main" },
      )
    })
    .map(part => "{part}")
}

const row_of_tabs = `[role="tablist"]`
const top_of_list = ".desk li:first-child :is(h3, #build)"
const survey = [".survey header", ".survey input"]

test "every panel opens in sight, wherever on the screen its button is" {
  set_time_limit(120s)
  (screen, edge) = (each(screens), each(Edge.all))
  moves: List<Move> = [:tip(:sandstone, 12), :build(36), :set_routine(:sandstone, :sell)]
  tab = open_game(story(moves, month: 120), screen: screen)
  for (button, parts) in [
    ("Go to market", [row_of_tabs, top_of_list]),
    (css(".gardener .tray button:first-child"), [".lens", ".loupe header"]),
    (role(:tab, "Stations"), [row_of_tabs, top_of_list]),
    (css("#build"), survey),
    (role(:tab, "Quarries"), [row_of_tabs, top_of_list]),
    // The second time, a place is already being chosen.
    ("Tip in the river", survey),
    ("Tip in the river", survey),
  ] {
    expect (button, missed(tab, screen, edge, button, parts)) == (button, [])
  }

  // A list that scrolls in its own box doesn't open as far down as the last one was left.
  tab.scroll_by(css(".desk"), 0.0, 5000.0)
  expect missed(tab, screen, edge, role(:tab, "Market"), [row_of_tabs, top_of_list]) == []
}

test "the advice's buttons open their panels in sight" {
  set_time_limit(120s)
  (screen, edge) = (each(screens), each(Edge.all))
  tab = open_game(story([]), screen: screen)
  expect missed(tab, screen, edge, "Tip a load", survey) == []
  tab.click(css("#confirm"))
  expect missed(tab, screen, edge, "Place a station", survey) == []
}
