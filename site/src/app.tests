import test_tabs { css }
import ./test_helpers/pages { open_game }
import ./test_helpers/stories { story }

with test_tabs

test "random clicks break nothing" {
  set_time_limit(120s)
  tab = open_game(story([:tip(:sandstone, 12), :build(36)], month: 12))
  tab.run_random_steps(40)
  expect tab.is_visible(css("#money"))
}
