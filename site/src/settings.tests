import test_tabs { BrowserTab, css, open_tab, role }
import ./helpers { open_plan, open_settings, open_with_collision, profit, reload_with, saved_plan }
import ./rules/fixtures { closed_with, lettered, plan_of, slowing, waiting_pair }

with test_tabs

test "the season's dates and the shelf's size can be changed" {
  tab = open_with_collision()
  open_settings(tab)
  tab.type("First day of week 1", "2027-12-28")
  tab.type("Weeks in the season", "6")
  tab.type("Shelf width, in facings", "3")
  tab.type("Units in a full facing", "1")
  tab.click("Save")
  expect tab.texts(css(".week small")) == ["Dec 28", "Jan 4", "Jan 11", "Jan 18", "Jan 25", "Feb 1"]
  expect tab.count(css(".facings span")) == 3

  // Now the orders have to cover only 2 units more than the sales.
  expect tab.texts(css("#block-1 .orders span")) == ["4", "2", "0"]
}

test "a shelf that's too small or half filled in is refused, and Cancel forgets it" {
  range = "“Weeks in the season” takes a whole number: 6 to 26."
  tab = open_with_collision()
  open_settings(tab)
  tab.type("Weeks in the season", "5")
  tab.click("Save")
  expect tab.texts(role(:alert))
    == ["That would put Snack 2 off the calendar. Move or remove it first. {range}"]
  tab.type("Weeks in the season", "")
  tab.click("Save")
  expect tab.texts(role(:alert)) == ["Fill in all five fields. {range}"]
  tab.click("Cancel")
  expect tab.is_disabled("Undo")
  open_settings(tab)
  expect tab.value("Weeks in the season") == "12"
}

test "every setting that's refused is told its range, and both ends of that range are taken" {
  set_time_limit(3m)

  // Snack 2 needs 6 weeks and 3 facings.
  fields = [
    ("Weeks in the season", 6, 26),
    ("Shelf width, in facings", 3, 24),
    ("Units in a full facing", 1, 99),
    ("Pull leftovers of up to", 0, 999),
  ]
  tab = open_with_collision()
  for (field, least, most) in fields {
    before = saved_plan(tab)
    open_settings(tab)
    expect tab.count(css("dialog input[type=number]")) == fields.size
    for text in ["-1", "{least - 1}", "{most + 1}", "7.5", "9".repeat(20), "1e999", ""] {
      tab.type(field, text)
      tab.click("Save")
      expect tab.has_text(css("dialog"), "“{field}” takes a whole number: {least} to {most}.")
      expect saved_plan(tab) == before
      tab.click("Cancel")
      open_settings(tab)
    }

    for number in [least, most] {
      tab.type(field, "{number}")
      tab.click("Save")
      open_settings(tab)
      expect tab.value(field) == "{number}"
    }

    tab.click("Cancel")
  }
}

test "several settings that are refused are all told their ranges, in one message" {
  tab = open_plan(waiting_pair(0))
  open_settings(tab)
  tab.type("Weeks in the season", "8")
  tab.type("Units in a full facing", "100")
  tab.type("Pull leftovers of up to", "1000")
  tab.click("Save")
  expect saved_plan(tab) == waiting_pair(0)
  expect tab.texts(role(:alert)) == [
    "“Weeks in the season” takes a whole number: 9 to 26. "
      + "“Units in a full facing” takes a whole number: 1 to 99. "
      + "“Pull leftovers of up to” takes a whole number: 0 to 999.",
  ]
}

test "a first day that's too early or too late is told its range" {
  tab = open_with_collision()
  for day in ["1999-12-31", "3000-01-01", "20271-03-02"] {
    open_settings(tab)
    tab.type("First day of week 1", day)
    tab.click("Save")
    expect tab.has_text(css("dialog"), "“First day of week 1” takes a date from 2000 to 2999.")
    tab.click("Cancel")
  }
}

test "a dialog that's been left open doesn't undo another tab's setting" {
  (first, second) = (open_with_collision(), open_tab("/"))
  open_settings(first)
  open_settings(second)
  second.type("Units in a full facing", "9")
  second.click("Save")
  first.type("Weeks in the season", "13")
  first.click("Save")
  expect (saved_plan(first).shelf.weeks, saved_plan(first).shelf.depth) == (13, 9)
}

test "an entry stays in the dialog, while the other four settings follow another tab" {
  set_time_limit(3m)
  entries = [
    ("First day of week 1", "2027-12-28"), ("Weeks in the season", "13"),
    ("Shelf width, in facings", "7"), ("Units in a full facing", "9"),
    ("Pull leftovers of up to", "12"),
  ]
  (first, second) = (open_with_collision(), open_tab("/"))
  start = saved_plan(first)
  for (own_field, own_text) in entries {
    reload_with(first, start)
    open_settings(first)
    first.type(own_field, own_text)

    open_settings(second)
    for (field, text) in entries {
      if field != own_field { second.type(field, text) }
    }

    second.click("Save")
    for (field, text) in entries { expect first.value(field) == text }
  }
}

test "closed weeks lock the first day, and can't be dropped" {
  start = closed_with(plan_of([lettered(1, 1, 4)]), slowing[..6])
  tab = open_plan(start)
  for (field, text, reason) in [
    ("First day of week 1", "2027-03-09", "The first day is locked while any week is closed."),
    ("First day of week 1", "1999-03-09", "The first day is locked while any week is closed."),
    (
      "Weeks in the season",
      "5",
      "The season can't drop week 6, which is closed. “Weeks in the season” takes a whole number: 6 to 26.",
    ),
    (
      "Shelf width, in facings",
      "1",
      "That would put A off the calendar. “Shelf width, in facings” takes a whole number: 2 to 24.",
    ),
  ] {
    open_settings(tab)
    tab.type(field, text)
    tab.click("Save")
    expect tab.texts(role(:alert)) == [reason] and saved_plan(tab) == start
    tab.click("Cancel")
  }

  open_settings(tab)
  tab.type("Weeks in the season", "6")
  tab.click("Save")
  expect tab.is_visible("Every week is closed")
}

test "the limit is one step for Undo, and outlasts a reload" {
  tab = open_plan(waiting_pair(0))
  open_settings(tab)
  tab.type("Pull leftovers of up to", "12")
  tab.click("Save")
  expect profit(tab) == "¥17,760"
  tab.click("Undo")
  expect profit(tab) == "¥14,400" and tab.is_disabled("Undo")
  tab.click("Redo")
  expect profit(tab) == "¥17,760"

  tab.reload()
  open_settings(tab)
  expect tab.value("Pull leftovers of up to") == "12" and profit(tab) == "¥17,760"
}
