import test_tabs { css }
import ../helpers { cells_under, open_with_collision, open_with_wait }

with test_tabs

test "the grid marks the endings that collide, and the best of the rest" {
  tab = open_with_collision()
  expect tab.count(css(".cell")) == 4 * 6

  // After a last order in week 4, no week is left for a markdown to work in.
  expect tab.count(css(".cell.collides")) == 4 + 6
  expect tab.name_of(css(".cell[aria-pressed=true]")) == "Week 3, full price: collides, ¥0"
  expect tab.name_of(css(".cell.best")) == "Week 2, full price: clears, +\u{2060}¥2,720"

  // One order sells 60 units, which is ¥960 less than two do.
  expect tab.texts(css("#ending-1-0")) == ["+1.8"]
}

test "a cell sets both the last order and the markdown" {
  tab = open_with_collision()
  tab.click(css("#ending-2-20"))
  expect tab.texts(css("#as-planned .terms")) == ["Last order in week 2, then −20%"]
}

test "the calendar flags the week of the suggested last order" {
  tab = open_with_collision()
  expect cells_under(tab, css(".suggestion")) == (2, 2, 1, 2)
  tab.click(css("#mark-down"))
  expect cells_under(tab, css(".suggestion")) == (3, 3, 1, 2)
}

test "an ending that stops before the first delivery neither clears nor collides" {
  tab = open_with_wait(last_order: 3, next_launch: 4)
  expect tab.count(css(".cell.undelivered")) == 6 and tab.count(css(".cell.collides")) == 6
  expect tab.count(css(".cell.best")) == 0
  expect tab.name_of(css("#ending-2-0")).starts_with("Week 2, full price: never delivered")
}
