import test_tabs
import ../test_helpers/pages { open_game, text_of }
import ../test_helpers/stories { old_save, story }

with test_tabs

test "a load that has worn away weighs as much in sand as it did in stone" {
  tab = open_game(story([:tip(:sandstone, 12)], month: 200))
  expect text_of(tab, ".tally small") == "20.53 kg | 0.0 g | 0.0 g | 20.53 kg | 0.0 g"
}

test "a long lease's tally has the weight of each fate" {
  tab = open_game(old_save())
  expect text_of(tab, ".tally small") == "2,022 kg | 256 kg | 298 kg | 1,467 kg | 386 g"
}
