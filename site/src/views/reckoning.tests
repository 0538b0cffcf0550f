import test_tabs { BrowserTab, css, wait }
import ../playing { Screen, is_in_sight, open_game, open_on }
import ../rules/merchants { master_plan, old_save, old_save_until, play }

test rank_for {
  0         => :hawker
  999_99    => :hawker
  1000_00   => :carter
  4999_99   => :carter
  5000_00   => :dealer
  9999_99   => :dealer
  10_000_00 => :merchant
  13_999_99 => :merchant
  14_000_00 => :master
}

test "the verdict gives the rank that was earned, and names the next one up" with test_tabs {
  var saved = old_save()
  saved.month = 480
  tab = open_game(saved)
  expect tab.texts(css(".verdict > *")) == [
    "The lease is over, and you retire with £3,200.13 as a",
    "Cobble Carter",
    "A Pebble Dealer would have £5,000.00.",
  ]
}

test "a master of the river is told of no higher rank" with test_tabs {
  set_time_limit(120s)
  (played, saved) = play(1, master_plan, 480)
  tab = open_game(saved)
  expect tab.texts(css(".verdict > *")) == [
    "The lease is over, and you retire with {words.money(played.money)} as a",
    "Master of the River",
  ]
}

const phones = [
  Screen { width: 390, height: 844 },
  Screen { width: 390, height: 700 },
  Screen { width: 844, height: 390 },
]

fn read_without_scrolling(tab: BrowserTab, screen: Screen, selector: Str) -> List<Text> {
  tab.texts(css(selector))
    .filter(text => is_in_sight(tab, screen, css(selector, text: text), inside: ".reckoning"))
}

test "on a phone, the verdict is in sight as the lease ends, and when it's asked for"
    with test_tabs {
  set_time_limit(120s)
  screen = each(phones)
  verdict: List<Text> = [
    "The lease is over, and you retire with £3,200.13 as a",
    "Cobble Carter",
    "A Pebble Dealer would have £5,000.00.",
  ]

  tab = open_on(screen, old_save_until(479))
  tab.tap("Run")
  wait(1s)
  expect read_without_scrolling(tab, screen, ".verdict > *") == verdict
  tab.scroll_by(css(".reckoning"), 0.0, 2000.0)
  expect read_without_scrolling(tab, screen, ".verdict > *") == []
  tab.tap("Back to the river")
  tab.tap("Ledger")
  expect read_without_scrolling(tab, screen, ".verdict > *") == verdict
}

test "on a phone, the ledger opens at its heading" with test_tabs {
  set_time_limit(120s)
  screen = each(phones)
  tab = open_on(screen, old_save())
  tab.tap("Ledger")
  expect read_without_scrolling(tab, screen, ".reckoning h2") == ["The ledger"]
}
