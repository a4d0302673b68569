import test_tabs { BrowserTab, css }
import ../helpers {
  enter, messages, open_plan, open_with_collision, profit, reload_with, saved_plan,
}
import ../rules/fixtures { closed_as_forecast, closed_with, pair, slowing, waiting_pair }

with test_tabs

fn open_details() -> BrowserTab {
  tab = open_with_collision()
  tab.click("Details")
  tab
}

test "a new case size changes the orders and the tail" {
  tab = open_details()
  enter(tab, "Units in a case", "10")
  expect tab.texts(css("#block-1 .orders span")) == ["5", "2", "1"]
  expect tab.texts(css("#tail-1 .leftovers")) == ["10 left"]
}

test "the fading sales are spelled out" {
  tab = open_details()
  enter(tab, "Sales in launch week", "100")
  enter(tab, "Fade, % a week", "20")
  expect tab.texts(css("#fading"))
    == ["At full price, shoppers want 100 → 80 → 64 → 51 → 41 → 33… a week."]
}

test "each field sets its own number" {
  tab = open_details()
  entries = [
    ("Name", "Plum Chips"), ("Shelf life, in weeks", "9"), ("Price, ¥", "210"), ("Cost, ¥", "99"),
    ("% more sales per 10% off", "35"), ("First facing", "4"), ("Width, in facings", "3"),
    ("Launch week", "7"), ("Last order week", "11"),
  ]
  for (field, text) in entries { enter(tab, field, text) }
  tab.type("Leftovers sell at", "20% off")
  tab.type("Flavor", "🍑 Peach")

  tab.reload()
  tab.click("Details")
  for (field, text) in entries { expect tab.value(field) == text }
  expect tab.value("Leftovers sell at") == "20" and tab.value("Flavor") == "peach"
  expect tab.name_of(css("#block-1")) == "Plum Chips, weeks 7–11, facings 4–6"
}

test "an entry that makes no sense changes nothing" {
  tab = open_details()
  for (field, text) in [
    ("Units in a case", "0"), ("Units in a case", ""), ("Price, ¥", "1.5"), ("Name", "  "),
  ] {
    enter(tab, field, text)
    tab.click(css("h1"))
  }

  expect tab.is_visible("A product needs a name, of up to 50 characters.")
  expect tab.value("Units in a case") == "12" and tab.value("Name") == "Snack 1"
  expect tab.is_disabled("Undo")
}

test "a case of no units is told how many a case can hold" {
  tab = open_details()
  enter(tab, "Units in a case", "0")
  expect tab.has_text(css("body"), "1 to 999")
}

test "every number that's refused is told its range, and both ends of that range are taken" {
  set_time_limit(4m)

  // The last four follow from the shelf's size, and from Snack 2 in weeks 5 and 6.
  fields = [
    ("Units in a case", 1, 999, "1 to 999"),
    ("Shelf life, in weeks", 1, 52, "1 to 52"),
    ("Sales in launch week", 0, 99_999, "0 to 99,999"),
    ("Fade, % a week", 0, 100, "0 to 100"),
    ("Price, ¥", 0, 99_999, "0 to 99,999"),
    ("Cost, ¥", 0, 99_999, "0 to 99,999"),
    ("% more sales per 10% off", 0, 200, "0 to 200"),
    ("Launch week", 1, 10, "1 to 2, or 7 to 10"),
    ("Last order week", 1, 4, "1 to 4"),
    ("First facing", 1, 5, "1 to 5"),
    ("Width, in facings", 1, 6, "1 to 6"),
  ]
  tab = open_details()
  start = saved_plan(tab)
  expect tab.count(css(".details input[type=number]")) == fields.size
  for (field, least, most, range) in fields {
    reload_with(tab, start)
    tab.click("Details")
    was = tab.value(field)
    for text in ["{least - 1}", "{most + 1}", "1.5", "{Int.max_value()}", "9".repeat(20), ""] {
      enter(tab, field, text)
      expect tab.has_text(css("body"), "“{field}” takes a whole number: {range}.")
      tab.click("Dismiss")
      expect tab.value(field) == was and saved_plan(tab) == start
    }

    for number in [least, most] {
      enter(tab, field, "{number}")
      expect tab.value(field) == "{number}" and not tab.is_visible("Dismiss")
    }
  }
}

test "a place that's taken or off the calendar is refused, with the reason" {
  tab = open_details()
  enter(tab, "Last order week", "5")
  expect tab.is_visible(
    "Snack 2 is already being ordered for that space. “Last order week” takes a whole number: 1 to 4."
  )
  expect tab.value("Last order week") == "3"
  enter(tab, "Width, in facings", "7")
  expect tab.is_visible(
    "That would put Snack 1 off the calendar. “Width, in facings” takes a whole number: 1 to 6."
  )
  enter(tab, "Launch week", "2")
  enter(tab, "Last order week", "1")
  expect tab.is_visible(
    "The last order can't come before the launch. “Last order week” takes a whole number: 2 to 4."
  )
  expect tab.name_of(css("#block-1")) == "Snack 1, weeks 2–4, facings 1–2"
}

test "an entry that's left for another block goes to its own product" {
  tab = open_details()
  tab.type("Units in a case", "10")
  tab.click(css("#block-2"))
  expect tab.value("Name") == "Snack 2" and tab.value("Units in a case") == "12"
  expect tab.texts(css("#tail-1 .leftovers")) == ["10 left"]
}

test "the browser asks before a reload loses an entry, and only then" {
  tab = open_details()
  enter(tab, "Name", "Plum Chips")
  tab.type("Flavor", "🍑 Peach")
  tab.reload()
  tab.click("Details")
  tab.type("Units in a case", "12")
  tab.click(css("h1"))
  tab.reload()
  expect tab.browser_messages().is_empty()

  tab.click("Details")
  tab.type("Name", "Plum Crisps")
  tab.reload()
  expect tab.browser_messages() == ["Leave site?"]
}

test "a locked number says why, whatever is typed, and the others stay free" {
  set_time_limit(3m)
  start = closed_with(pair(), [(5, 20)])
  tab = open_plan(start)
  tab.click("Details")
  for field in [
    "Units in a case",
    "Shelf life, in weeks",
    "Price, ¥",
    "Cost, ¥",
    "Launch week",
    "First facing",
    "Width, in facings",
  ] {
    was = tab.value(field)
    for text in ["3", "-1", ""] {
      enter(tab, field, text)
      expect tab.has_text(messages, "A launched in a closed week, so its launch, facings,")
      tab.click("Dismiss")
      expect tab.value(field) == was and saved_plan(tab) == start
    }
  }

  enter(tab, "Sales in launch week", "20")
  expect profit(tab) == "¥8,640"
  enter(tab, "Sales in launch week", "40")
  enter(tab, "Fade, % a week", "50")
  expect profit(tab) == "¥9,440"
}

test "a last order or a launch that's typed into the past says why it's refused" {
  tab = open_plan(closed_with(pair(), slowing[..4]))
  tab.click("Details")
  enter(tab, "Last order week", "3")
  expect tab.is_visible(
    "A last order can't move to before week 4, since weeks 1–4 are closed. “Last order week” takes a whole number: 4 to 6."
  )
  tab.click(css("#block-2"))
  enter(tab, "First facing", "3")
  enter(tab, "Launch week", "4")
  expect tab.is_visible(
    "Nothing can launch before week 5, since weeks 1–4 are closed. “Launch week” takes a whole number: 5 to 10."
  )

  reload_with(tab, closed_with(pair(), slowing[..5]))
  tab.click("Details")
  enter(tab, "Last order week", "6")
  expect tab.is_visible("A week has closed since A's last order, so that can't move.")
  expect tab.value("Last order week") == "4"
}

test "a launch that's refused in a closed week is taken once that week is reopened" {
  tab = open_plan(closed_as_forecast(waiting_pair(0), 1))
  tab.click(css("#block-2"))
  tab.click("Details")
  enter(tab, "First facing", "3")
  enter(tab, "Launch week", "1")
  expect tab.is_visible(
    "Nothing can launch before week 2, since week 1 is closed. “Launch week” takes a whole number: 2 to 10."
  )

  tab.click("Reopen week 1")
  expect tab.is_visible("Reopened week 1. Undo brings its figures back.")
  enter(tab, "Launch week", "1")
  expect tab.name_of(css("#block-2")) == "B, weeks 1–3, facings 3–4" and profit(tab) == "¥20,160"
}
