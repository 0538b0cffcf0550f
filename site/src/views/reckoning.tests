import test_tabs { css }
import ../playing { open_game }
import ../rules/merchants { master_plan, old_save, play }

test rank_for {
  0         => :hawker
  999_99    => :hawker
  1000_00   => :carter
  4999_99   => :carter
  5000_00   => :dealer
  9999_99   => :dealer
  10_000_00 => :merchant
  13_999_99 => :merchant
  14_000_00 => :master
}

test "the verdict gives the rank that was earned, and names the next one up" with test_tabs {
  var saved = old_save()
  saved.month = 480
  tab = open_game(saved)
  expect tab.texts(css(".verdict > *")) == [
    "The lease is over, and you retire with £3,200.13 as a",
    "Cobble Carter",
    "A Pebble Dealer would have £5,000.00.",
  ]
}

test "a master of the river is told of no higher rank" with test_tabs {
  set_time_limit(120s)
  (played, saved) = play(1, master_plan, 480)
  tab = open_game(saved)
  expect tab.texts(css(".verdict > *")) == [
    "The lease is over, and you retire with {words.money(played.money)} as a",
    "Master of the River",
  ]
}
