import test_tabs { BrowserTab, css, wait }
import ../rules/journal { Journal, Month }
import ../rules/stone { Fate }
import ../test_helpers/merchants { master_plan, play }
import ../test_helpers/pages {
  Screen, is_in_sight, open_game, phone, phone_on_its_side, tall_phone, text_of,
}
import ../test_helpers/stories { old_save, old_save_until, replayed, story }

with test_tabs

// One load is for the station, one is too heavy for the flats, and one has room to wear away.
fn three_loads(month: Month) -> Journal {
  story(
    [:tip(:sandstone, 12), :tip(:sandstone, 236), :tip(:sandstone, 45), :build(36)],
    month: month,
  )
}

test "the tally and the ledger account for every stone" {
  tab = open_game(three_loads(200))
  stones = replayed(three_loads(200)).bed.stones
  counts = ["48"] + Fate.all.map(fate => "{stones.count(stone => stone.fate == fate)}")
  expect text_of(tab, ".tally dt")
    == "Tipped | In the river | Collected | Worn to sand | Lost at sea"
  expect tab.texts(css(".tally b")) == counts
  tab.click("Ledger")
  expect tab.texts(css("tbody td")) == ["Sandstone"] + counts + ["£0.00"]
}

test "each rock has its own row, with its own stones and takings" {
  tab = open_game(old_save())
  tab.click("Ledger")
  expect tab.texts(css("tbody td")).chunks(7).map(row => row.join(" ")) == [
    "Sandstone 624 76 496 52 0 £723.06",
    "Slate 176 0 143 0 33 £548.94",
    "Granite 224 100 124 0 0 £727.74",
    "Marble 32 0 25 1 6 £157.95",
    "Jasper 16 0 15 0 1 £0.00",
  ]
}

test "the lease ends with a verdict, and a new one begins from nothing" {
  tab = open_game(three_loads(479))
  stock = replayed(three_loads(479)).shop.stock
  tab.click("Run")
  wait(2s)
  money = words.money(60_00 - 40_00 - 13_44 - 1_98 + stock.sum(pebble => pebble.price))
  expect tab.texts(css(".verdict > *")) == [
    "The lease is over, and you retire with {money} as a",
    "Rubble Hawker",
    "A Cobble Carter would have £1,000.00.",
  ]

  expect text_of(tab, "tbody td:last-child") == words.money(stock.sum(pebble => pebble.price))
  dearest = words.money(stock.map(pebble => pebble.price).max() else 0)
  expect text_of(tab, "figcaption").ends_with("fetched {dearest}.")
  tab.click("Start a new lease")
  expect tab.count(css("dialog")) == 0
  tab.reload()
  expect text_of(tab, "#date") == "January, year 1 of 40" and text_of(tab, "#money") == "£60.00"
}

test "a lease isn't given up without a second thought" {
  tab = open_game(three_loads(14))
  tab.click("Ledger")
  tab.click("Start a new lease")
  tab.press("escape")
  tab.click("Back to the river")
  expect text_of(tab, "#date") == "March, year 2 of 40"
  tab.click("Ledger")
  tab.click("Start a new lease")
  tab.click("Give it up")
  expect text_of(tab, "#date") == "January, year 1 of 40"
}

test "no years slip by while the ledger is open" {
  tab = open_game(story([]))
  tab.click("Hurry")
  tab.click("Ledger")
  date = text_of(tab, "#date")
  wait(2s)
  expect text_of(tab, "#date") == date and date.ends_with("year 1 of 40")
  expect tab.is_visible("Nothing has been tipped.")
}

test rank_for {
  0         => :hawker
  999_99    => :hawker
  1000_00   => :carter
  4999_99   => :carter
  5000_00   => :dealer
  9999_99   => :dealer
  10_000_00 => :merchant
  13_999_99 => :merchant
  14_000_00 => :master
}

test "the verdict gives the rank that was earned, and names the next one up" {
  tab = open_game(old_save_until(480))
  expect tab.texts(css(".verdict > *")) == [
    "The lease is over, and you retire with £3,200.13 as a",
    "Cobble Carter",
    "A Pebble Dealer would have £5,000.00.",
  ]
}

test "a master of the river is told of no higher rank" {
  set_time_limit(120s)
  (played, saved) = play(1, master_plan, 480)
  tab = open_game(saved)
  expect tab.texts(css(".verdict > *")) == [
    "The lease is over, and you retire with {words.money(played.money)} as a",
    "Master of the River",
  ]
}

const phones = [tall_phone, phone, phone_on_its_side]

fn read_without_scrolling(tab: BrowserTab, screen: Screen, selector: Str) -> List<Text> {
  tab.texts(css(selector))
    .filter(text => is_in_sight(tab, screen, css(selector, text: text), inside: ".ledger"))
}

test "on a phone, the verdict is in sight as the lease ends, and when it's asked for" {
  set_time_limit(120s)
  screen = each(phones)
  verdict: List<Text> = [
    "The lease is over, and you retire with £3,200.13 as a",
    "Cobble Carter",
    "A Pebble Dealer would have £5,000.00.",
  ]

  tab = open_game(old_save_until(479), screen: screen)
  tab.tap("Run")
  wait(1s)
  expect read_without_scrolling(tab, screen, ".verdict > *") == verdict
  tab.scroll_by(css(".ledger"), 0.0, 2000.0)
  expect read_without_scrolling(tab, screen, ".verdict > *") == []
  tab.tap("Back to the river")
  tab.tap("Ledger")
  expect read_without_scrolling(tab, screen, ".verdict > *") == verdict
}

test "on a phone, the ledger opens at its heading" {
  set_time_limit(120s)
  screen = each(phones)
  tab = open_game(old_save(), screen: screen)
  tab.tap("Ledger")
  expect read_without_scrolling(tab, screen, ".ledger h2") == ["The ledger"]
}
