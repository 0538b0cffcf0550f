import test_tabs { css, wait }
import ./playing { open_game, story, text_of }

with test_tabs

test "the top bar gives this game's own weather, and next year's" {
  tab = open_game(story([], month: 3 * 12))
  expect text_of(tab, "#weather") == "Drought · next: flood"
}

test "rubble sells for what its button says, until the yard is empty" {
  tab = open_game(story([]))

  // The load weighs 20.53 kg, at 35p a kilogram.
  expect text_of(tab, ".sandstone .rubble") == "Sell rough, £7.18"
  tab.click(css(".sandstone .rubble"))
  expect text_of(tab, "#money") == "£67.18"
  expect text_of(tab, ".sandstone .yard") == "2 loads waiting"
  for price in ["£9.20", "£8.12"] { tab.click("Sell rough, {price}") }
  expect text_of(tab, "#money") == "£84.50"
  expect tab.is_disabled(css(".sandstone .rubble")) and tab.is_visible("Next load in January")
}

test "in the last year, an empty yard isn't promised a load" {
  tab = open_game(story([:set_routine(:sandstone, :sell)], month: 468))
  for _ in 0..2 { tab.click(css(".sandstone .rubble")) }
  expect text_of(tab, ".yard") == "No more loads"
}

test "another quarry's rubble sells for what its own button says" {
  tab = open_game(story([:buy_rights(:slate)]))
  label = text_of(tab, ".slate .rubble")
  tab.click(label)
  expect label == "Sell rough, {text_of(tab, "#money")}"
}

test "rights can be bought only with enough money" {
  tab = open_game(story([]))
  expect tab.texts(css(".rights"))
    == ["£60.00", "£180.00", "£260.00", "£700.00"].map(price => "Buy the rights, {price}")
  expect tab.is_disabled("Buy the rights, £180.00")
  tab.click("Buy the rights, £60.00")
  expect text_of(tab, "#money") == "£0.00" and text_of(tab, ".slate .yard") == "3 loads waiting"
}

test "a routine tips a load each January, where the last one went" {
  tab = open_game(story([:tip(:sandstone, 22)], month: 11))
  tab.type(css(".sandstone select"), "tip at 4.4 km")
  tab.click("Run")
  wait(1s)
  expect tab.name_of(css("#map")) == "The river, with 32 stones in it"
  expect text_of(tab, "#money") == "£58.80"
}

test "a routine keeps its place when a load is tipped elsewhere, until it's moved there" {
  tab = open_game(story([:set_routine(:sandstone, :tip(22)), :tip(:sandstone, 5)]))
  expect text_of(tab, ".sandstone option:checked") == "tip at 4.4 km"
  tab.type(css(".sandstone select"), "tip at 1.0 km")
  expect text_of(tab, ".sandstone option:checked") == "tip at 1.0 km"
}

test "random clicks break nothing" {
  set_time_limit(120s)
  tab = open_game(story([:tip(:sandstone, 12), :build(36)], month: 12))
  tab.run_random_steps(40)
  expect tab.is_visible(css("#money"))
}
