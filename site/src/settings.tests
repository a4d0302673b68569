import test_tabs { BrowserTab, css, open_tab, role }
import ./helpers { open_with_collision, reload_with, saved_plan }

with test_tabs

fn open_settings(tab: BrowserTab) {
  tab.click("Plan")
  tab.click("Shelf and season…")
}

test "the season's dates and the shelf's size can be changed" {
  tab = open_with_collision()
  open_settings(tab)
  tab.type("First day of week 1", "2027-12-28")
  tab.type("Weeks in the season", "6")
  tab.type("Shelf width, in facings", "3")
  tab.type("Units in a full facing", "1")
  tab.click("Save")
  expect tab.texts(css(".week small")) == ["Dec 28", "Jan 4", "Jan 11", "Jan 18", "Jan 25", "Feb 1"]
  expect tab.count(css(".facings span")) == 3

  // Now the orders have to cover only 2 units more than the sales.
  expect tab.texts(css("#block-1 .orders span")) == ["4", "2", "0"]
}

test "a shelf that's too small or half filled in is refused, and Cancel forgets it" {
  tab = open_with_collision()
  open_settings(tab)
  tab.type("Weeks in the season", "5")
  tab.click("Save")
  expect tab.texts(role(:alert))
    == ["That would put Snack 2 off the calendar. Move or remove it first."]
  tab.type("Weeks in the season", "")
  tab.click("Save")
  expect tab.texts(role(:alert)) == ["Fill in all four fields."]
  tab.click("Cancel")
  expect tab.is_disabled("Undo")
  open_settings(tab)
  expect tab.value("Weeks in the season") == "12"
}

test "the shelf can be emptied or given the sample, and both can be undone" {
  tab = open_with_collision()
  for (item, blocks) in [("Start an empty shelf", 0), ("Load the sample season", 12)] {
    tab.click("Plan")
    tab.click(item)
    expect tab.count(css(".block")) == blocks
  }

  tab.click("Undo")
  tab.click("Undo")
  expect tab.count(css(".block")) == 2
}

test "a dialog that's been left open doesn't undo another tab's setting" {
  (first, second) = (open_with_collision(), open_tab("/"))
  open_settings(first)
  open_settings(second)
  second.type("Units in a full facing", "9")
  second.click("Save")
  first.type("Weeks in the season", "13")
  first.click("Save")
  expect (saved_plan(first).shelf.weeks, saved_plan(first).shelf.depth) == (13, 9)
}

test "an entry stays in the dialog, while the other three settings follow another tab" {
  set_time_limit(3m)
  entries = [
    ("First day of week 1", "2027-12-28"), ("Weeks in the season", "13"),
    ("Shelf width, in facings", "7"), ("Units in a full facing", "9"),
  ]
  (first, second) = (open_with_collision(), open_tab("/"))
  start = saved_plan(first)
  for (own_field, own_text) in entries {
    reload_with(first, start)
    open_settings(first)
    first.type(own_field, own_text)

    open_settings(second)
    for (field, text) in entries {
      if field != own_field { second.type(field, text) }
    }

    second.click("Save")
    for (field, text) in entries { expect first.value(field) == text }
  }
}
