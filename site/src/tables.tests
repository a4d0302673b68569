import test_tabs { BrowserTab, css, open_blank_tab, open_tab }
import ./helpers { enter, open_plan, open_with, open_with_collision, reload_with, table_rows }
import ./rules/fixtures { closed_with, pair }
import ./sample { sample_plan }

with test_tabs

test "the selected product's stock is listed week by week" {
  tab = open_with_collision()
  expect table_rows(tab) == [
    "1 2 ¥200 5 0 60 40 0 20",
    "2 2 ¥200 1 20 12 20 0 12",
    "3 2 ¥200 1 12 12 10 0 14",
    "4 2 ¥200 0 14 0 5 0 9",
    "5 2 ¥200 0 9 0 3 0 6",
    "6 2 ¥200 0 6 0 1 0 5",
    "7 2 ¥200 0 5 0 1 0 4",
    "8 2 ¥200 0 4 0 0 4 0",
  ]
}

test "closed weeks are marked, and have the sales that the present numbers expect" {
  tab = open_plan(closed_with(pair(), [(5, 20)]))
  expect table_rows(tab)[..6] == [
    "1 2 ¥200 5 0 60 20 0 40 40",
    "2 2 ¥200 0 40 0 15 0 25",
    "3 2 ¥200 0 25 0 11 0 14",
    "4 2 ¥200 1 14 12 8 0 18",
    "5 2 ¥200 0 18 0 6 0 12",
    "6 2 ¥200 0 12 0 5 0 7",
  ]
  expect not tab.overflows_horizontally(css(".pin-first"))

  tab.click("Details")
  enter(tab, "Sales in launch week", "20")
  expect tab.texts(css("tbody tr:has(.closed)")) == ["1 2 ¥200 5 0 60 20 0 40 20"]

  reload_with(tab, closed_with(pair(), List.filled(1, (5, 0)) + List.filled(5, (0, 0))))
  expect tab.texts(css("tbody tr:has(.closed)")).last() == "6 2 ¥200 0 60 0 0 60 0 9"
}

test "on a wide screen, Expected stays beside the other figures" {
  tab = open_plan(closed_with(pair(), [(5, 20)]))
  tab.resize(1920, 1080)
  on_hand = tab.bounding_box(css("th", text: "= On hand"))
  expected = tab.bounding_box(css("th", text: "Expected"))
  expect 0.0 < expected.x + expected.width - (on_hand.x + on_hand.width) <= 100.0
  expect not tab.overflows_horizontally(css(".pin-first"))
}

test "a week that's forecast after one with no sales writes off what's left of the real delivery" {
  tab = open_plan(closed_with(pair(), [(5, 0)]))
  expect table_rows(tab).last() == "6 2 ¥200 0 39 0 2 37 0"
}

test "every product's totals are listed, and can be sorted" {
  tab = open_with_collision()
  tab.click("All products")
  (first, second) = ("Snack 1 1 84 80 4 0 0 ¥5,920", "Snack 2 5 36 36 0 0 37 ¥2,880")
  expect table_rows(tab) == [first, second]
  tab.click("Profit")
  expect table_rows(tab) == [second, first]
  tab.click(css("tbody button", text: "Snack 2"))
  expect tab.texts(css(".inspector h2")) == ["Snack 2"]
}

test "the tables say so when there's nothing to list" {
  tab = open_with([])
  expect tab.is_visible("Select a block to follow its stock.")
  tab.click("All products")
  expect tab.is_visible("There are no products yet.")
}

test "the headings of All products are whole on a laptop" {
  tab = open_tab("/")
  tab.click("All products")
  check_headings(tab, 8)
}

// No heading is shortened, and each lies within its own column.
fn check_headings(tab: BrowserTab, count: Int) {
  expect not tab.overflows_horizontally(css("thead span"))
  (labels, cells) = (tab.bounding_boxes(css("thead span")), tab.bounding_boxes(css("thead th")))
  expect labels.size == count and cells.size == count
  for i, label in labels {
    expect cells[i].x <= label.x and label.x + label.width <= cells[i].x + cells[i].width + 0.5
  }
}

test "every heading of both tables is whole, at any width and however they're sorted" {
  set_time_limit(3m)
  width = each(390, 1280, 1920)
  tab = open_blank_tab()

  // A touch screen gets larger text.
  if width == 390 { tab.add_touch_screen() }
  tab.resize(width, 900)
  tab.visit("/")
  reload_with(tab, closed_with(pair(), [(5, 20)]))
  check_headings(tab, 10)

  tab.click("All products")
  headings = tab.texts(css("thead span"))
  for heading in headings {
    for _ in 0..2 {
      tab.press_in(heading, "enter")
      check_headings(tab, 8)
    }
  }

  // Shift sorts by several columns, and each heading then has a number too.
  for heading in headings[..7] { tab.press_in(heading, "shift+enter") }
  expect tab.count(css("thead small")) == 8
  check_headings(tab, 8)
}

test "both tables fit a laptop, even with a scroll bar and a column for expected sales" {
  (plan, width) = each((sample_plan(), 1280), (closed_with(pair(), [(5, 20)]), 1280 - 17))
  tab = open_plan(plan)
  tab.resize(width, 800)
  for sheet in ["Week by week", "All products"] {
    tab.click(sheet)
    expect not tab.overflows_horizontally(css(".pin-first"))
  }
}
