import json
import test_tabs { BrowserTab, css, open_tab }
import ../helpers { choose_from_menu, close_week, open_file, open_plan, reload_with }
import ../rules/fixtures { closed_as_forecast, waiting_pair }
import ../rules/plan { Shelf }

with test_tabs

fn long_season(closed: Int) -> Plan {
  var plan = waiting_pair(0)
  plan.set_shelf(Shelf { ..plan.shelf, weeks: 26 }) catch _ { panic("the blocks still fit") }
  closed_as_forecast(plan, closed)
}

// That week is on show, and the whole width of its column is in sight.
fn shows(tab: BrowserTab, week: Int) -> Bool {
  (frame, column) = (tab.bounding_box(css("#calendar")), tab.bounding_box(css(".cursor")))
  tab.value("Week on show") == "{week}"
    and frame.x <= column.x
    and (column.x + column.width).round() <= (frame.x + frame.width).round()
}

test "a season that's under way opens on this week, or on its last once it's over" {
  set_time_limit(3m)
  tab = open_tab("/")
  for width in [1280, 360] {
    tab.resize(width, 800)
    for (closed, week) in [(21, 22), (1, 2), (12, 13), (25, 26), (26, 26)] {
      reload_with(tab, long_season(closed))
      expect shows(tab, week)
    }
  }
}

test "a file opens on this week, even if it's the plan that's open, and the sample on week 6" {
  set_time_limit(3m)
  tab = open_tab("/")
  tab.resize(1280, 800)
  expect shows(tab, 6)
  for (closed, week) in [(21, 22), (21, 22), (2, 3), (26, 26)] {
    tab.click("Show the shelf in week 1")
    open_file(tab, json.encode(long_season(closed)))
    expect shows(tab, week)
  }

  choose_from_menu(tab, "Load the sample season")
  expect shows(tab, 6)
}

test "the week on show stays when a week is closed, or neither plan is under way" {
  tab = open_plan(long_season(0))
  expect shows(tab, 6)
  tab.click("Show the shelf in week 9")
  open_file(tab, json.encode(waiting_pair(0)))
  expect tab.count(css(".week")) == 12 and shows(tab, 9)
  close_week(tab, 1, 5, 40)
  expect shows(tab, 9)
}
