import test_tabs { css, open_tab }
import ./helpers { profit }

with test_tabs

test "the example in README.md runs as shown" {
  tab = open_tab("/")
  expect profit(tab) == "¥138,616" and tab.is_visible("3 collisions")
  tab.click(css("li:first-child .chip"))
  expect tab.is_visible(
    "It still has 27 units on the shelf at the launch of Uji Matcha Wafers in week 6."
  )

  expect tab.texts(css(".choice .title"))
    == ["As planned", "Stop orders earlier", "Mark the leftovers down"]
  expect tab.texts(css(".choice .terms"))
    == ["Last order in week 4", "Last order in week 3", "Last order in week 4, then −30%"]
  expect tab.texts(css(".choice .totals"))
    == ["360 sold, 0 written off", "312 sold, 0 written off", "360 sold, 0 written off"]
  expect tab.texts(css("button .gain")) == ["+\u{2060}¥11,496", "+\u{2060}¥12,264"]
  for (choice, previewed) in [("#stop-orders", "¥150,112"), ("#mark-down", "¥150,880")] {
    tab.hover(css(choice))
    expect profit(tab) == previewed
  }

  tab.click(css("#mark-down"))
  tab.hover(css("h1"))
  expect profit(tab) == "¥150,880" and tab.is_visible("2 collisions")
  expect tab.is_visible(
    "Its stock is gone by the end of week 5, in time for the launch of Uji Matcha Wafers in week 6."
  )

  tab.click("Undo")
  expect profit(tab) == "¥138,616"
}

test "the help opens and closes" {
  tab = open_tab("/")
  tab.click("How it works")
  expect tab.is_visible("Stop orders a week earlier")
  tab.press("escape")
  expect tab.count(css("dialog")) == 0
}

test "the page fits a phone" {
  tab = open_tab("/")
  tab.resize(360, 740)
  expect not tab.overflows_horizontally(css("html"))
  tab.click("Details")
  tab.click("All products")
  expect not tab.overflows_horizontally(css("html"))
}

test "clicking and typing at random breaks nothing" {
  set_time_limit(3m)
  open_tab("/").run_random_steps(80)
}
