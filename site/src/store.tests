import json
import test_tabs { BrowserTab, css, open_tab }
import ./helpers {
  choose_from_menu, open_file, open_settings, open_with, open_with_collision, reload_with,
  save_unheard, saved_plan,
}
import ./rules/fixtures { block, busy_plan, snack }

with test_tabs

test "the last 200 changes can be undone, and no more" {
  set_time_limit(3m)
  tab = open_with([snack(1, block(1, 1, 1, 1))])
  tab.focus(css("#block-1"))
  tab.press("right")
  for _ in 0..100 {
    tab.press("down")
    tab.press("up")
  }

  for _ in 0..199 { tab.press("ctrl+z") }
  expect tab.name_of(css("#block-1")) == "Snack 1, week 2, facing 2"
  tab.press("ctrl+z")
  expect tab.name_of(css("#block-1")) == "Snack 1, week 2, facing 1" and tab.is_disabled("Undo")
  tab.press("ctrl+shift+z")
  expect tab.name_of(css("#block-1")) == "Snack 1, week 2, facing 2"
}

test "a change in another tab shows here, and Undo can't erase it" {
  first = open_with_collision()
  first.click(css("#stop-orders"))
  second = open_tab("/")
  second.click(css("#mark-down"))
  expect first.texts(css("#tail-1 .sticker")) == ["−40%"] and first.is_disabled("Undo")
}

// Another tab adds a product, and this one doesn't hear of it.
fn add_unheard(tab: BrowserTab) -> Plan {
  var theirs = saved_plan(tab)
  theirs.put(snack(3, block(9, 9, 6, 6))) catch _ { panic("that place is free") }
  save_unheard(tab, theirs)
  theirs
}

test "a tab that has missed another's change doesn't save over it" {
  tab = open_with_collision()
  _ = add_unheard(tab)
  tab.press_in(css("#block-1"), "down")
  expect saved_plan(tab).find(3)?.name == "Snack 3"
}

test "a tab doesn't save over the sample, if it has missed another tab's loading that" {
  tab = open_with_collision()
  save_unheard(tab, sample_plan())
  tab.click("Resolve all")
  expect saved_plan(tab) == sample_plan()
}

test "a change is saved over what this tab hasn't heard of only if that's no plan at all" {
  tab = open_with_collision()
  start = saved_plan(tab)
  plans = [Plan(start.shelf), busy_plan(1), sample_plan()].map(it => some(json.encode(it)))
  no_plans: List<Text?> = [none, "", "not a plan"]
  for theirs in plans + no_plans {
    reload_with(tab, start)
    tab.store(:local, "plan", theirs, is_heard: false)
    tab.press_in(css("#block-1"), "down")
    expect (tab.stored(:local, "plan") == theirs) == plans.has(theirs)
  }
}

type Change =
  | nudge
  | field
  | ending
  | resolve
  | add
  | remove
  | settings
  | empty
  | file
  | undo
  | redo

fn make(tab: BrowserTab, change: Change) {
  match change {
    :nudge => tab.press_in(css("#block-1"), "down")
    :field => {
      tab.click("Details")
      tab.type("Leftovers sell at", "20% off")
    }
    :ending => tab.click(css("#stop-orders"))
    :resolve => tab.click("Resolve all")
    :add => tab.click("Add product")
    :remove => tab.click("Remove Snack 1")
    :settings => {
      if tab.count(css("dialog")) == 0 {
        open_settings(tab)
        tab.type("Weeks in the season", "13")
      }

      tab.click("Save")
    }
    :empty => choose_from_menu(tab, "Start an empty shelf")
    :file => open_file(tab, json.encode(sample_plan()))
    :undo => tab.click("Undo")
    :redo => tab.click("Redo")
  }
}

test "every kind of change to a plan that's out of date is turned down, and the tab catches up" {
  set_time_limit(3m)
  tab = open_with_collision()
  start = saved_plan(tab)
  for change in Change.all {
    // This leaves a step to undo, and one to redo.
    reload_with(tab, start)
    for key in ["down", "down", "ctrl+z"] { tab.press_in(css("#block-1"), key) }

    theirs = add_unheard(tab)
    make(tab, change)
    expect saved_plan(tab) == theirs
    expect tab.count(css(".block")) == 3 and tab.is_disabled("Undo") and tab.is_disabled("Redo")
    expect tab.has_text(css("body"), "Another tab has changed the plan")
    for boast in ["Undo brings", "Profit:"] { expect not tab.has_text(css("body"), boast) }

    if change is :undo | :redo { continue }
    make(tab, change)
    expect saved_plan(tab) != theirs
    tab.click("Undo")
    expect saved_plan(tab) == theirs
  }
}

test "changes go on, and can be undone, while the browser's storage is full" {
  tab = open_with_collision()
  tab.set_storage_full(true)
  for key in ["down", "down", "down", "ctrl+z"] { tab.press_in(css("#block-1"), key) }
  expect tab.name_of(css("#block-1")) == "Snack 1, weeks 1–3, facings 3–4"
  expect tab.is_visible("Your changes couldn't be saved on this device.")

  tab.set_storage_full(false)
  tab.press("down")
  expect saved_plan(tab).find(1)?.block == block(1, 3, 4, 5)
}

test "a saved plan that can't be read is put aside, and not saved over" {
  tab = open_with_collision()
  tab.store(:local, "plan", "not a plan")
  tab.reload()
  tab.click("Add product")
  expect tab.stored(:local, "plan.unread") == "not a plan"
  expect saved_plan(tab).products.size == 13
}

test "if the saved plan has vanished unnoticed, the next change saves this tab's" {
  tab = open_with_collision()
  tab.store(:local, "plan", none, is_heard: false)
  tab.press_in(css("#block-1"), "down")
  expect saved_plan(tab).products.map(it => it.block) == [block(1, 3, 2, 3), block(5, 6, 2, 3)]
}
