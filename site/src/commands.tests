import test_tabs { css, open_tab }
import ./helpers {
  choose_from_menu, messages, open_plan, open_settings, open_with, open_with_collision, profit,
  reload_with, saved_plan,
}
import ./rules/fixtures {
  block, closed_as_forecast, closed_with, pair, plan_of, slowing, small_shelf, snack, waiting_pair,
}
import ./rules/plan { Shelf }

with test_tabs

test "an empty shelf says what to do, and a new product is ready to be named" {
  tab = open_with([])
  expect tab.is_visible("The shelf is empty. Drag out a block here, or press Add product.")
  tab.click("Add product")
  expect tab.is_focused("Name")
  tab.click("Add product")
  expect tab.name_of(css("#block-1")) == "Sakura Special, weeks 1–3, facings 1–3"
  expect tab.name_of(css("#block-2")) == "Strawberry Special, weeks 1–3, facings 4–6"
}

test "nothing is added to a full shelf" {
  tab = open_with([snack(1, block(1, 12, 1, 6))])
  tab.press("n")
  expect tab.is_visible("The shelf is full. Shorten or remove a block first.")
  expect tab.count(css(".block")) == 1
}

test "the arrow keys move and resize a block, which keeps the focus" {
  tab = open_with_collision()
  tab.focus(css("#block-1"))
  for key in ["down", "down", "down", "right", "right", "right", "right", "right"] {
    tab.press(key)
  }

  for key in ["shift+left", "shift+down"] { tab.press(key) }
  expect tab.name_of(css("#block-1")) == "Snack 1, weeks 6–7, facings 4–6"

  tab.press("up")
  expect tab.is_visible("Snack 2 is already being ordered for that space.")
  tab.press("ctrl+z")
  expect tab.name_of(css("#block-1")) == "Snack 1, weeks 6–7, facings 4–5"
}

test "a removed product frees its space, and Undo brings it back" {
  tab = open_with_collision()
  tab.click("Remove Snack 1")
  expect tab.count(css(".block")) == 1 and tab.count(css(".collision")) == 0
  expect tab.is_visible("Select a block to see how its stock clears.")
  tab.click("Undo")
  expect tab.texts(css(".inspector h2")) == ["Snack 1"]
  tab.press_in(css("#block-2"), "delete")
  expect tab.count(css("#block-2")) == 0
}

test "keys that are typed in a field stay in it" {
  tab = open_with_collision()
  tab.click("Details")
  tab.press_in("Name", "n")
  tab.press_in("Name", "delete")
  expect tab.count(css(".block")) == 2
}

test "a key can't push a block off the calendar's start" {
  tab = open_with_collision()
  tab.press_in(css("#block-1"), "left")
  expect tab.is_visible("That would put Snack 1 off the calendar.") and tab.is_disabled("Undo")
}

test "a block stays in sight wherever the arrow keys take it" {
  set_time_limit(3m)
  var plan = plan_of([snack(1, block(1, 2, 1, 2))])
  plan.set_shelf(Shelf { ..small_shelf(), weeks: 26, facings: 24 })
  tab = open_with([])
  tab.resize(500, 400)
  reload_with(tab, plan)

  tab.focus(css("#block-1"))
  for key in ["right", "down", "left", "up"] {
    for _ in 0..15 { tab.press(key) }
    box = tab.bounding_box(css("#block-1"))
    expect 0.0 < box.x + box.width / 2.0 < 500.0 and 0.0 < box.y + box.height / 2.0 < 400.0
  }
}

test "no key moves, widens or removes a product that launched in a closed week" {
  start = closed_with(pair(), [(5, 20)])
  tab = open_plan(start)
  for key in ["right", "down", "shift+down", "shift+up", "delete"] {
    tab.press_in(css("#block-1"), key)
    expect tab.has_text(messages, "A launched in a closed week, so it")
    tab.click("Dismiss")
  }

  tab.click("Remove A")
  expect tab.is_visible("A launched in a closed week, so it can't be removed.")
  expect saved_plan(tab) == start and tab.is_disabled("Undo")
}

test "Add product takes an open week, and says why if none has room" {
  tab = open_plan(closed_with(pair(), [(5, 20)]))
  tab.click("Add product")
  expect tab.name_of(css("#block-3")) == "Sakura Special, weeks 2–4, facings 3–5"

  var plan = plan_of([snack(1, block(2, 12, 1, 6))])
  plan.close_week([])
  reload_with(tab, plan)
  tab.click("Add product")
  expect tab.has_text(messages, "The open weeks are full")

  reload_with(tab, closed_as_forecast(plan_of([]), 12))
  tab.click("Add product")
  expect tab.is_visible("Every week is closed, so nothing more can launch.")
}

test "the shelf can be emptied or given the sample, and both can be undone" {
  tab = open_with_collision()
  for (item, blocks) in [("Start an empty shelf", 0), ("Load the sample season", 12)] {
    choose_from_menu(tab, item)
    expect tab.count(css(".block")) == blocks
  }

  tab.click("Undo")
  tab.click("Undo")
  expect tab.count(css(".block")) == 2
}

test "an empty shelf and the sample have no closed week" {
  tab = open_plan(closed_with(pair(), slowing))
  for item in ["Start an empty shelf", "Load the sample season"] {
    choose_from_menu(tab, item)
    expect tab.is_visible("Close week 1")
    tab.click("Undo")
    expect tab.is_visible("Close week 9")
  }
}

test "an empty shelf keeps the limit, and the sample's is 0" {
  tab = open_plan(waiting_pair(12))
  for (item, limit) in [("Start an empty shelf", "12"), ("Load the sample season", "0")] {
    choose_from_menu(tab, item)
    open_settings(tab)
    expect tab.value("Pull leftovers of up to") == limit
    tab.click("Cancel")
  }
}

test "replacing the plan says what it did, or that it's the same plan" {
  tab = open_tab("/")
  choose_from_menu(tab, "Load the sample season")
  expect tab.is_visible("That's the plan you already have.") and tab.is_disabled("Undo")

  choose_from_menu(tab, "Start an empty shelf")
  expect tab.is_visible("Emptied the shelf. Undo brings back the plan you had.")
  tab.click("Close week 1")
  expect tab.is_visible("No product has a facing this week, so there's nothing to enter.")
  tab.click("Save")
  expect tab.is_visible("This week is week 2")

  choose_from_menu(tab, "Load the sample season")
  expect tab.is_visible("Loaded the sample. Undo brings back the plan you had.")
  expect tab.is_visible("This week is week 1") and profit(tab) == "¥138,616"
}
