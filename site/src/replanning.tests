// What the page advises once weeks are closed. A's figures are those of `slowing`, unless given.
import test_tabs { BrowserTab, css }
import ./helpers { cells_under, close_week, enter, messages, open_plan, pace, profit, saved_plan }
import ./rules/fixtures { closed_with, lettered, pair, plan_of, slowing }

with test_tabs

fn grid_weeks(tab: BrowserTab) -> List<Text> {
  tab.texts(css(".endings > small")).filter(text => text.starts_with("Week"))
}

test "a slow first week halves the pace, and brings a collision that a markdown clears" {
  tab = open_plan(pair())
  expect pace(tab) == "Pace 100%"
  close_week(tab, 1, 5, 20)
  expect pace(tab) == "Pace 50%" and profit(tab) == "¥8,640"
  expect tab.texts(css(".verdict p")) == [
    "It still has 7 units on the shelf at the launch of B in week 7.",
    "Suggested last order: week 3, at full price.",
  ]

  tab.click("Resolve all")
  expect saved_plan(tab).find(1).map(a => (a.block.last_order, a.markdown)) == (4, 20)
  expect profit(tab) == "¥13,680" and tab.is_visible("No collisions")
}

test "the pace and the profit follow week 1's figures" {
  tab = open_plan(pair())
  for (cases, sold, percent, yen, orders) in [
    (2, 24, 100, "¥17,280", "2 4"),
    (5, 60, 150, "¥23,040", "5 5"),
    (5, 0, 25, "¥6,040", "5 0"),
    (20, 200, 400, "¥48,000", "20 8"),
  ] {
    close_week(tab, 1, cases, sold)
    expect pace(tab) == "Pace {percent}%" and profit(tab) == yen
    expect tab.texts(css("#block-1 .orders span"))[..2].join(" ") == orders
    tab.click("Undo")
  }
}

test "the pace goes by the product's present numbers" {
  tab = open_plan(closed_with(pair(), [(5, 20)]))
  tab.click("Details")
  for (field, text, percent) in [
    ("Sales in launch week", "20", 100),
    ("Sales in launch week", "40", 50),
    ("Fade, % a week", "50", 50),
  ] {
    enter(tab, field, text)
    expect pace(tab) == "Pace {percent}%"
  }
}

test "the grid and the choices have only the endings that may still be set" {
  tab = open_plan(closed_with(pair(), slowing[..4]))
  expect pace(tab) == "Pace 63%" and profit(tab) == "¥9,400"
  expect grid_weeks(tab) == ["Week 4", "Week 5", "Week 6"]
  expect tab.is_visible("No last order clears in time at full price.")
  expect tab.texts(css(".why")) == ["The stock that has already come outlasts the next launch."]
  expect tab.name_of(css(".best")) == "Week 4, 20% off: clears, +\u{2060}¥7,840"
}

test "once the last order can't move, Resolve all can only mark down the open weeks" {
  tab = open_plan(closed_with(pair(), slowing[..5]))
  expect pace(tab) == "Pace 57%" and profit(tab) == "¥8,800"
  expect grid_weeks(tab) == ["Week 4"] and tab.count(css(".best")) == 0
  expect tab.is_visible("Even half price wouldn't clear its stock in time.")

  tab.click("Resolve all")
  expect saved_plan(tab).find(1)?.markdown == 30 and profit(tab) == "¥14,280"
  expect tab.has_text(messages, "1 collision is left. Try a later launch.")
  for (week, price) in [(5, "¥200"), (6, "¥140")] {
    tab.click("Show the shelf in week {week}")
    expect tab.texts(css(".shelf .tag b")) == [price]
  }
}

test "a collision leaves the list once it's wholly closed, and a finished product gets no advice" {
  tab = open_plan(closed_with(pair(), slowing[..7]))
  expect tab.is_visible("1 collision")
  expect tab.name_of(css(".chip")) == "A had 15 units left when B launched, weeks 7–9"

  close_week(tab, 8, 0, 13)
  expect tab.texts(css(".collisions > *"))
    == ["No collisions", "Those that are drawn lie in closed weeks."]
  expect cells_under(tab, css(".collision")) == (7, 8, 1, 2)
  expect tab.texts(css(".verdict p")) == [
    "It's finished, since it has no stock and its last order can't move.",
    "Its stock is gone by the end of week 8.",
  ]
  expect tab.count(css(".choice, .endings, .suggestion")) == 0
  expect tab.texts(css("#block-2 .orders span")) == ["0", "0", "3"] and profit(tab) == "¥12,480"

  tab.press_in(css("#block-2"), "enter")
  expect tab.texts(css(".wait")) == ["It missed 70 sales while it waited for A to clear."]
}

test "a product whose delivery never came isn't said to have lacked a facing" {
  tab = open_plan(closed_with(plan_of([lettered(1, 1, 1), lettered(2, 2, 2)]), [(0, 0)]))
  expect tab.is_visible("It's never delivered, since no case came while it had a facing.")
  expect tab.is_visible("No order can come before the next launch.")
}

test "a tail that clears by itself is told that it needs no markdown" {
  tab = open_plan(closed_with(plan_of([lettered(1, 1, 1), lettered(2, 7, 9)]), [(9, 40), (0, 30)]))
  expect tab.texts(css(".why")) == ["It needs no markdown, and its last order can't move."]
}
