import test_tabs { css, open_tab, wait }

with test_tabs

test "the months pass only while the river runs" {
  tab = open_tab("/")
  tab.set_frame_rate(4)
  wait(3s)
  expect tab.texts(css("#date")) == ["January, year 1 of 40"]
  tab.click("Run")
  wait(2.75s)
  tab.click("Pause")
  wait(3s)
  expect tab.texts(css("#date")) == ["April, year 1 of 40"]
  expect tab.texts(css("#weather")) == ["Ordinary year · next: wet"]
}
