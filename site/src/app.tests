import test_tabs { css, open_tab }

with test_tabs

test "the duchess sits for her portrait" {
  tab = open_tab("/")
  expect tab.attribute(css(".features"), "data-expression") == "radiant"
}
