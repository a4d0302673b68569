import test_tabs { css, open_tab }
import ./helpers { open_plan, profits, reload_with }
import ./rules/fixtures { closed_as_forecast, closed_with, pair, slowing }

with test_tabs

test "the totals cover real and forecast weeks, with the profit so far beside them" {
  tab = open_plan(closed_with(pair(), [(5, 20)]))
  expect tab.texts(css(".totals dd")) == ["108", "108", "0", "0", "¥8,640", "¥1,600"]
}

test "the profit so far is that of the closed weeks, once there are any" {
  tab = open_plan(pair())
  expect tab.count(css("#so-far")) == 0
  for (closed, so_far) in [(4, "¥7,600"), (5, "¥8,160"), (8, "¥9,600")] {
    reload_with(tab, closed_with(pair(), slowing[..closed]))
    expect tab.texts(css("#so-far")) == [so_far]
  }

  for (closed, so_far) in [(3, "¥7,440"), (12, "¥18,240")] {
    reload_with(tab, closed_as_forecast(pair(), closed))
    expect tab.texts(css("#so-far")) == [so_far]
  }
}

test "a markdown from Resolve all leaves it as it was" {
  tab = open_plan(closed_with(pair(), slowing[..5]))
  tab.click("Resolve all")
  expect profits(tab) == ["¥14,280", "¥8,160"]
}

test "the totals and the buttons share one row on a laptop" {
  tab = open_tab("/")
  for _ in 1..=2 {
    tab.click(css(".this-week button:last-child"))
    tab.click("Save")
  }

  totals = tab.bounding_box(css("dl.totals"))
  expect tab.bounding_box(css(".toolbar")).y < totals.y + totals.height
}
