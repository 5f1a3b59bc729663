import test_tabs { css, open_tab }

with test_tabs

test "everything solid in the town is drawn" {
  tab = open_tab("/")
  expect tab.count(css(".solid")) == Day.monday.town().fixtures.size
  expect tab.count(css(".solid.car")) == 6
}
