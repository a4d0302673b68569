import test_tabs { BrowserTab, css }
import ../helpers { cells_under, close_week, open_plan, profit, profits, reload_with, table_rows }
import ../rules/fixtures { closed_as_forecast, lettered, plan_of, waiting_pair, with_limit }
import ../rules/product { Product }

with test_tabs

fn pulls(tab: BrowserTab) -> List<Text> { tab.texts(css(".verdict .pull")) }

test "a pull is told beside the suggestion, and counts wherever write-offs do" {
  tab = open_plan(waiting_pair(12))
  expect tab.texts(css(".verdict p")) == [
    "Its stock is gone by the end of week 6, in time for the launch of B in week 7.",
    "Suggested last order: week 6, at full price.",
  ]
  expect pulls(tab) == ["As planned, it has 12 units pulled in week 6."]
  expect tab.texts(css("#block-1 .waste")) == ["12"] and tab.is_visible("No collisions")
  expect tab.texts(css("#block-2 .orders span"))[0] == "5"
  expect tab.texts(css(".balance dd")) == ["252", "240", "12", "0"] and profit(tab) == "¥17,760"
  expect tab.name_of(css(".best")) == "Week 5, 30% off: clears, +\u{2060}¥1,140"

  tab.click(css(".best"))
  expect pulls(tab) == [] and tab.count(css("#block-1 .waste")) == 0
}

test "so is one that's too late for the launch" {
  tab = open_plan(waiting_pair(11))
  expect pulls(tab) == ["As planned, it has 5 units pulled in week 7."]
  expect cells_under(tab, css(".collision")) == (7, 7, 1, 2) and profit(tab) == "¥16,280"

  reload_with(tab, waiting_pair(4))
  expect pulls(tab) == [] and profit(tab) == "¥14,400"
}

test "a week's row has all that's written off, while only the pulled units are called so" {
  plan = plan_of([Product { ..lettered(1, 1, 4), fade: 50, shelf_life: 4 }, lettered(2, 5, 7)])
  tab = open_plan(with_limit(plan, 12))
  expect table_rows(tab).last() == "6 2 ¥200 0 18 0 1 17 0"
  expect pulls(tab) == ["As planned, it has 12 units pulled in week 6."]
}

test "a pull follows the real sales, and is still told once the product is finished" {
  tab = open_plan(closed_as_forecast(waiting_pair(12), 5))
  for (sold, told, earned) in [
    (8, "As planned, it has 6 units pulled in week 7.", "¥16,080 ¥10,480"),
    (11, "It had 10 units pulled in week 6.", "¥18,160 ¥9,520"),
  ] {
    close_week(tab, 6, 0, sold)
    expect pulls(tab) == [told] and profits(tab).join(" ") == earned
    expect tab.has_text(css(".verdict"), "It's finished") == (sold == 11)
    tab.click("Undo")
  }
}

test "the line about a pull doesn't move the choices from under the pointer" {
  tab = open_plan(with_limit(plan_of([lettered(1, 1, 5), lettered(2, 8, 10)]), 30))
  expect tab.count(css(".verdict small")) == 3 and pulls(tab).size == 1
  height = tab.bounding_box(css(".verdict")).height
  tab.click(css("#ending-1-0"))
  expect pulls(tab) == [] and tab.bounding_box(css(".verdict")).height == height
}
