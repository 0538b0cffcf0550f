import test_tabs
import ../test_helpers/pages { open_game, text_of }
import ../test_helpers/stories { story }

with test_tabs

test "the top bar gives this game's own weather, and next year's" {
  tab = open_game(story([], month: 3 * 12))
  expect text_of(tab, "#weather") == "Drought · next: flood"
}
