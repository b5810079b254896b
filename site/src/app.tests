import test_tabs { css, open_tab }

with test_tabs

test "the first night shows Ada in two wraps, and Otto out in the cold" {
  tab = open_tab("/")
  expect tab.texts(css(".sleeper.ada .cocoon")) == ["2", "2", "2"]
  expect tab.count(css(".sleeper.ada .chest .band")) == 2
  expect tab.count(css(".stripe.chest .patch")) == 2
  expect tab.count(css(".sleeper.ada .shiver")) == 1
  expect tab.count(css(".sleeper.otto .shiver")) == 3
}
