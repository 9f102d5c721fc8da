import test_tabs { css, open_tab }

with test_tabs

test "the duchess sits for her portrait" {
  tab = open_tab("/")
  expect tab.attribute(css(".features"), "data-expression") == "radiant"
}

test "a postmark gives its town and its date" {
  tab = open_tab("/")
  expect tab.texts(css(".town text")).join("") == "PORTDRIZZLE"
  expect tab.texts(css(".date")) == ["3 APR"]
}
