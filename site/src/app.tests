import test_tabs { css, open_tab, wait }

with test_tabs

test "a white rabbit hangs in a blue sky" {
  tab = open_tab("/")
  wait(100ms)
  expect tab.name_of(css("#sky")) == "A cloud that looks like a rabbit"
  expect tab.color_at(css("#sky"), 410.0, 340.0).r > 240
  expect tab.color_at(css("#sky"), 800.0, 340.0).r < 160
}
