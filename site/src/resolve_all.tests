import test_tabs { BrowserTab, css, open_tab }
import ./helpers { messages, open_plan, open_with, profit, reload_with, save_unheard, saved_plan }
import ./rules/fixtures { block, closed_as_forecast, lettered, lived_plan, plan_of, snack }
import ./rules/product { Product }
import ./rules/season { play }
import ./sample { sample_plan }

with test_tabs

// A sells twice as well as B, so making way for B loses money.
fn costly_pair() -> List<Product> {
  [lettered(1, 1, 3), Product { ..lettered(2, 4, 5), launch_sales: 20 }]
}

fn ask_about(products: [Product]) -> BrowserTab {
  tab = open_with(products)
  tab.click("Resolve all")
  expect tab.is_visible("Apply") and saved_plan(tab) == plan_of(products)
  tab
}

test "a loss is shown first, and Apply is one step for Undo" {
  tab = ask_about(costly_pair())
  expect tab.texts(css("dialog p")) == ["Change in profit: −\u{2060}¥960."]
  expect profit(tab) == "¥11,520"

  tab.click("Apply")
  expect saved_plan(tab) == plan_of([lettered(1, 1, 2), costly_pair()[1]])
  expect tab.is_visible("No collisions") and profit(tab) == "¥10,560"
  expect tab.count(messages) == 1
  expect tab.is_visible("Every tail now clears in time. Profit: −\u{2060}¥960.")
  tab.click("Undo")
  expect profit(tab) == "¥11,520" and tab.is_disabled("Undo")
}

test "Cancel, Escape and a second Enter change nothing" {
  tab = ask_about(costly_pair())
  tab.click("Cancel")
  for key in ["escape", "enter"] {
    tab.press_in("Resolve all", "enter")
    expect tab.is_visible("Apply")
    tab.press(key)
    expect not tab.is_visible("Apply")
  }

  expect saved_plan(tab) == plan_of(costly_pair()) and tab.is_disabled("Undo")
}

test "a new collision and a lost launch are named, even though profit rises" {
  dearer = Product { ..lettered(2, 3, 3), price: 300 }
  tab = ask_about([lettered(1, 1, 2), dearer, lettered(3, 4, 4)])
  expect tab.texts(css("dialog p")) == [
    "Change in profit: +\u{2060}¥4,080. New collisions: 1. Products left undelivered: 1. "
      + "B would run into C in week 4. C would never be delivered.",
  ]

  tab.click("Apply")
  expect saved_plan(tab).find(1)?.block.last_order == 1
  expect profit(tab) == "¥15,600"
  expect tab.count(css(".chip")) == 1 and tab.has_text(messages, " 1 collision is left.")
}

test "a long list names every harm, and opens with the profit and the buttons in sight" {
  // Freeing week 3 swaps which of a facing's weekly launches are delivered.
  var products = List<Product>()
  for facing in 1..=6 {
    products.push(Product { ..snack(facing * 100, block(1, 2, facing, facing)), fade: 25 })
    for week in 3..=12 {
      products.push(snack(facing * 100 + week, block(week, week, facing, facing)))
    }
  }

  tab = open_with(products)
  for (width, height) in [(1366, 768), (360, 740), (740, 360)] {
    tab.resize(width, height)
    tab.click("Resolve all")
    button = tab.bounding_box("Apply")
    expect tab.bounding_box(css("dialog p")).y > 0.0 and button.y + button.height < F64(height)

    shown = tab.texts(css("dialog p"))[0]
    for it in products.filter(product => product.block.launch % 2 == 0) {
      expect shown.contains("Snack {it.id - 1} would run into {it.name} in week {it.block.launch}.")
      expect shown.contains("{it.name} would never be delivered.")
    }

    tab.press("escape")
  }
}

test "the question goes when another tab changes the plan" {
  first = ask_about(costly_pair())
  second = open_tab("/")
  second.click("Add product")
  expect not first.is_visible("Apply")
  expect first.has_text(messages, "The plan has changed, so nothing was applied.")
  expect saved_plan(first).products[..2] == costly_pair()
}

test "Apply is turned down after a change that this tab hasn't heard of, even to the sample" {
  tab = open_with([])
  for theirs in [plan_of([lettered(1, 1, 3)]), sample_plan()] {
    reload_with(tab, plan_of(costly_pair()))
    tab.click("Resolve all")
    save_unheard(tab, theirs)
    tab.click("Apply")
    expect saved_plan(tab) == theirs and tab.is_disabled("Undo")
    expect tab.count(css(".block")) == theirs.products.size
    expect tab.count(messages) == 1
    expect tab.has_text(messages, "Another tab has changed the plan")
  }
}

test "Apply keeps a change that the browser had no room to save" {
  tab = open_with(costly_pair())
  tab.set_storage_full(true)
  tab.click("Add product")
  tab.click("Resolve all")
  tab.click("Apply")
  expect tab.count(css(".block")) == 3
  expect tab.name_of(css("#block-1")) == "A, weeks 1–2, facings 1–2"
}

test "Apply keeps this tab's plan if the saved one has vanished unnoticed" {
  tab = ask_about(costly_pair())
  tab.store(:local, "plan", none, is_heard: false)
  tab.click("Apply")
  expect saved_plan(tab).find(1) == lettered(1, 1, 2)
}

test "a tail that collided in a closed week isn't said to clear, though the list is empty" {
  launches = plan_of([lettered(1, 1, 5), lettered(2, 6, 6), lettered(3, 8, 9)])
  tab = open_plan(closed_as_forecast(launches, 6))
  tab.click("Resolve all")
  expect saved_plan(tab).find(1)?.markdown == 20 and profit(tab) == "¥17,760"
  expect tab.is_visible("No last order clears in time with 20% off.")
  expect tab.is_visible(
    "Changed 1 ending. Profit: +\u{2060}¥2,400. No collisions are left in open weeks."
  )

  reload_with(tab, plan_of([lettered(1, 1, 5), lettered(2, 7, 9)]))
  tab.click("Resolve all")
  expect saved_plan(tab).find(1)?.markdown == 30
  expect tab.is_visible("Every tail now clears in time. Profit: +\u{2060}¥4,500.")
}

test "after closed weeks, what Resolve all says agrees with the calendar and the list" {
  set_time_limit(3m)
  tab = open_with([])
  var seen = Set<(Bool, Bool)>()
  plans = List.filled_by(40, seed => lived_plan(u32(seed)))
  for plan in plans.filter(it => not play(it).open_collisions().is_empty()) {
    reload_with(tab, plan)
    tab.click("Resolve all")
    if tab.is_visible("Apply") { tab.click("Apply") }

    (is_drawn, is_listed) = (tab.count(css(".collision")) > 0, tab.count(css(".chip")) > 0)
    message = tab.texts(messages).join(" ")
    expect message.contains("clears") == not is_drawn
    expect message.contains("No collisions are left in open weeks.") == (is_drawn and not is_listed)
    seen.add((is_drawn, is_listed))
  }

  expect seen.size == 3
}
