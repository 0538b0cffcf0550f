import test_tabs { becomes_true, css }
import ./test_helpers/pages { open_game, text_of }
import ./test_helpers/stories { story }
import ./words

with test_tabs

test "random clicks break nothing" {
  set_time_limit(120s)
  tab = open_game(story([:tip(:sandstone, 12), :build(36)], month: 12))
  tab.run_random_steps(40)
  expect tab.is_visible(css("#money"))
}

// With seed 14, the first pebble isn't smooth enough for the vicar.
test "README.md's example leads from the first day to a first sale" {
  set_time_limit(120s)
  (seed, sale) = each((2, ".deliver"), (14, ".gardener .sell"))
  tab = open_game(story([], seed: seed))
  for button in [
    "Tip a load",
    "Tip here, £0.00 to cart",
    "Place a station",
    "Build here, £40.00",
    "Let it run",
  ] {
    tab.click(button)
  }

  expect becomes_true(15s, () => tab.is_visible("Your first pebbles are in."))
  for button in ["Pause", "Go to market"] { tab.click(button) }
  expect (tab.count(css(".deliver")) == 1) == (sale == ".deliver")
  price = text_of(tab, sale).cut_text(" for £").1 else panic("the button has a price")
  tab.click(css(sale))
  pence = price.replace(".", "").to_int() else panic("a price is a number")
  expect pence > 0 and text_of(tab, "#money") == words.money(20_00 + pence)
}
