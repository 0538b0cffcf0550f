import test_tabs { BrowserTab, css }
import ../rules/journal { Journal, Month }
import ../rules/shape { measure }
import ../test_helpers/pages { open_game, text_of }
import ../test_helpers/stories { old_save, replayed, story }

fn harvest(month: Month) -> Journal {
  story([:tip(:sandstone, 12), :tip(:sandstone, 12), :build(36)], month: month)
}

// The gardener's price for each collected stone, dearest first, straight from its outline.
fn prices(saved: Journal) -> List<Int> {
  stones = replayed(saved).bed.stones
  collected = stones.filter(stone => stone.fate == :collected)
  collected
    .map(stone => Buyer.gardener.offer(:sandstone, measure(stone.outline)))
    .sorted()
    .reversed()
}

test "a tray sells for the sum of its pebbles' prices, and only once" with test_tabs {
  tab = open_game(harvest(80))
  expected = prices(harvest(80))
  expect text_of(tab, ".count") == "{expected.size}"
  tab.click("Market")
  expect text_of(tab, ".gardener .sell") == "Sell {expected.size} for {words.money(expected.sum())}"
  expect tab.is_disabled(css(".paver .sell"))
  tab.double_click(css(".gardener .sell"))
  expect text_of(tab, "#money") == words.money(20_00 + expected.sum())
  expect text_of(tab, ".gardener .sell") == "None to sell"
}

test "a commission takes the dearest that suit it, at triple price, and then goes" with test_tabs {
  tab = open_game(harvest(23))
  takings = 3 * prices(harvest(23))[..10].sum()
  tab.click("Market")
  expect text_of(tab, ".order h3") == "The vicar's rockery"
  tab.click("Deliver 10 for {words.money(takings)}")
  expect text_of(tab, "#money") == words.money(20_00 + takings) and tab.count(css(".order")) == 0
}

test "each buyer's button sells their own tray" with test_tabs {
  tab = open_game(old_save())
  tab.click("Market")
  expect text_of(tab, ".sell") == "Sell 77 for £666.23 | Sell 7 for £19.42 | Sell 7 for £3.29"
  tab.click(css(".paver .sell"))
  expect text_of(tab, ".sell") == "Sell 77 for £666.23 | None to sell | Sell 7 for £3.29"
  expect text_of(tab, "#money") == words.money(2050_09 + 19_42)
}

test "a commission that's partly met says how many more it wants" with test_tabs {
  tab = open_game(old_save())
  tab.click("Market")
  expect text_of(tab, ".deliver").starts_with("Deliver 15 for")
  tab.click(css(".deliver"))
  expect text_of(tab, ".order p")
    == "Round beads of jasper, at least 94% smooth. Triple price for 5 more, until the end of year 40."
}

test "any pebble in a tray can be followed to its sale" with test_tabs {
  tab = open_game(harvest(80))
  tab.click("Market")
  first = css(".gardener .tray button:first-of-type")
  before = tab.name_of(first)
  tab.click(css(".gardener .more"))
  expect tab.name_of(first) != before
  tab.click(first)
  expect text_of(tab, "#whereabouts").ends_with("and waiting at the market.")
  tab.click(css(".gardener .sell"))
  expect text_of(tab, "#whereabouts").ends_with("and sold for {text_of(tab, ".offers .price")}.")
}

fn expect_row(tab: BrowserTab, numbers: [Int]) {
  expect tab.count(css(".gardener .tray canvas")) == numbers.size
  for index, number in numbers {
    expect tab.name_of(css(".gardener .tray button:nth-child({index + 1})"))
      == "Look at sandstone no. {number}"
  }
}

test "a tray shows its rows in turn, and a look at a pebble ends a choice" with test_tabs {
  set_time_limit(120s)
  tab = open_game(story([:tip(:sandstone, 12), :build(36)], month: 72))
  for button in ["Tip in the river", "Market"] { tab.click(button) }
  expect text_of(tab, ".gardener .sell") == "Sell 14 for £26.91"
  expect_row(tab, [16, 4, 5, 6, 8, 9, 7])
  tab.click("Show other pebbles")
  expect_row(tab, [2, 11, 12, 14, 15, 10, 1])
  tab.click("Show other pebbles")
  expect_row(tab, [16, 4, 5, 6, 8, 9, 7])

  expect tab.count(css(".survey")) == 1
  tab.click("Look at sandstone no. 16")
  expect tab.count(css(".survey")) == 0 and tab.texts(css(".tally b"))[0] == "16"
  expect text_of(tab, "#whereabouts")
    == "Collected at Raven Gorge, 7.2 km, and waiting at the market."
}
