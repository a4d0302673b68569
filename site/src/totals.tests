import test_tabs { css, open_tab }
import ./helpers { open_plan, open_with, open_with_collision, profits, reload_with }
import ./rules/fixtures { block, closed_as_forecast, closed_with, pair, slowing, snack }
import ./rules/product { Product }

with test_tabs

test "the totals account for every unit, and follow a preview" {
  tab = open_with_collision()
  expect tab.texts(css(".totals dd")) == ["120", "116", "4", "0", "¥8,800"]
  tab.hover(css("#mark-down"))
  expect tab.texts(css(".totals dd")) == ["156", "156", "0", "0", "¥11,360"]
}

test "stock that outlasts the season is on hand, and isn't counted as a loss" {
  tab = open_with([snack(1, block(11, 12, 1, 2))])
  expect tab.texts(css(".totals dd")) == ["72", "60", "0", "12", "¥4,800"]
  expect tab.is_visible("It ends the season with 12 units on hand.")
}

test "the totals are exact with the largest numbers that can be entered" {
  largest = Product {
    ..snack(1, block(1, 12, 1, 6)),
    case_size: 999,
    launch_sales: 99_999,
    fade: 0,
    price: 99_999,
    cost: 0,
  }

  // It sells 12 × 99,999 units, and 1,202 cases hold those and the 30 that fill the facings.
  expect open_with([largest]).texts(css(".totals dd"))
    == ["1,200,798", "1,199,988", "0", "810", "¥119,997,600,012"]
}

test "the totals cover real and forecast weeks, with the profit so far beside them" {
  tab = open_plan(closed_with(pair(), [(5, 20)]))
  expect tab.texts(css(".totals dd")) == ["108", "108", "0", "0", "¥8,640", "¥1,600"]
}

test "the profit so far is that of the closed weeks, once there are any" {
  tab = open_plan(pair())
  expect tab.count(css("#so-far")) == 0
  for (closed, so_far) in [(4, "¥7,600"), (5, "¥8,160"), (8, "¥9,600")] {
    reload_with(tab, closed_with(pair(), slowing[..closed]))
    expect tab.texts(css("#so-far")) == [so_far]
  }

  for (closed, so_far) in [(3, "¥7,440"), (12, "¥18,240")] {
    reload_with(tab, closed_as_forecast(pair(), closed))
    expect tab.texts(css("#so-far")) == [so_far]
  }
}

test "a markdown from Resolve all leaves the profit so far as it was" {
  tab = open_plan(closed_with(pair(), slowing[..5]))
  tab.click("Resolve all")
  expect profits(tab) == ["¥14,280", "¥8,160"]
}

test "the totals and the buttons share one row on a laptop" {
  tab = open_tab("/")
  for _ in 1..=2 {
    tab.click(css(".this-week button:last-child"))
    tab.click("Save")
  }

  totals = tab.bounding_box(css("dl.totals"))
  expect tab.bounding_box(css(".toolbar")).y < totals.y + totals.height
}
