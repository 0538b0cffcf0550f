import test_tabs
import ../playing { color_on_map, open_game, story, text_of }
import ../rules/weather

with test_tabs

test "the river is brown in a spate, and the top bar says that nobody is picking" {
  flood_year =
    List.filled_by(9, year => weather.in_year(1, year)).find(:flood) else panic("one comes")
  tab = open_game(story([], month: flood_year * 12 + 3))
  mud = color_on_map(tab, course.middle(200.0))
  expect mud.r > mud.b and text_of(tab, "#weather b") == "In spate: no picking"
}
