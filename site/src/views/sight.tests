// Whatever a button or the lease's end opens is in sight when it opens, on any screen.
import json
import test_tabs { BrowserTab, css, wait }
import ../playing { Screen, is_in_sight, open_on }
import ../rules/merchants { old_save, old_save_until }

with test_tabs

// They cover each layout, both short and tall.
const screens = [
  Screen { width: 360, height: 480 },
  Screen { width: 390, height: 844 },
  Screen { width: 844, height: 390 },
  Screen { width: 1024, height: 768 },
  Screen { width: 1366, height: 480, is_touch: false },
  Screen { width: 1400, height: 900, is_touch: false },
]

fn shows_top_of_dialog(tab: BrowserTab, screen: Screen, dialog: Str, top: Str) -> Bool {
  is_in_sight(tab, screen, css("{dialog} {top}"), inside: dialog)
}

// The lease has all five rocks and a finest sale, so its ledger is as long as any.
test "every dialog opens at its top" {
  set_time_limit(120s)
  screen = each(screens)
  tab = open_on(screen, old_save_until(479))
  for button in ["Stations", "Take down station 2"] { tab.click(button) }
  expect shows_top_of_dialog(tab, screen, ".confirm", "h2")
  for button in ["Cancel", "Ledger"] { tab.click(button) }
  expect shows_top_of_dialog(tab, screen, ".reckoning", "h2")
  tab.click("Start a new lease")
  expect shows_top_of_dialog(tab, screen, ".confirm", "h2")
  tab.click("Cancel")

  // Another tab ends the lease while this one is at the foot of its ledger.
  tab.store(:local, "journal", json.encode(old_save_until(480)))
  expect shows_top_of_dialog(tab, screen, `[aria-label="Another tab"]`, "p")
  tab.click("Carry on here")
  expect shows_top_of_dialog(tab, screen, ".reckoning", ".verdict")
  for button in ["Back to the river", "Ledger"] { tab.click(button) }
  expect shows_top_of_dialog(tab, screen, ".reckoning", ".verdict")
  tab.reload()
  expect shows_top_of_dialog(tab, screen, ".reckoning", ".verdict")
}
