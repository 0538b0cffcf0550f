import test_tabs { css, wait }
import ../draw/course
import ../playing { click_map, color_on_map, open_game, story, text_of }

with test_tabs

test "a station is built where the river is clicked, and can be taken down" {
  tab = open_game(story([]))
  tab.click("Stations")
  tab.click("Build a station, £40.00")
  click_map(tab, course.middle(50.0))
  expect text_of(tab, ".station h3") == "1. Miller's Pool, 10.0 km"
  expect text_of(tab, "#money") == "£20.00" and tab.is_disabled("Build a station, £80.00")
  roof = color_on_map(tab, course.inland(50.0, -17.0).moved(0.0, -4.0))
  expect (roof.r, roof.g, roof.b) == (0xc2, 0x45, 0x2f)

  tab.click("Take down station 1")
  tab.press("escape")
  expect tab.count(css(".station")) == 1
  tab.click("Take down station 1")
  expect tab.is_visible("Its timber will fetch £20.00.")
  tab.click("Take it down")
  expect tab.count(css(".station")) == 0 and text_of(tab, "#money") == "£40.00"
}

test "pickers leave what they're told to, even after a reload" {
  choice = each("Gardener", "Sandstone")
  tab = open_game(story([:tip(:sandstone, 12), :build(36)]))
  tab.click("Stations")
  tab.click(choice)
  tab.reload()
  tab.click("Stations")
  expect not tab.is_checked(choice) and tab.is_checked("Jeweler")
  tab.click("Hurry")
  wait(5s)
  expect tab.name_of(css("#map")) == "The river, with 16 stones in it"
}
