import test_tabs { BrowserTab, css, open_tab }
import ./helpers {
  messages, open_plan, open_with, open_with_collision, profit, reload_with, save_unheard,
  saved_plan,
}
import ./rules/fixtures {
  block, busy_plan, closed_as_forecast, lettered, lived_plan, plan_of, snack,
}
import ./rules/product { Product }
import ./rules/resolution { resolve }
import ./rules/season { play }
import ./sample { sample_plan }
import ./words { signed_yen }

with test_tabs

test "Resolve all picks the ending that earns most" {
  tab = open_with_collision()
  tab.click("Resolve all")
  expect tab.is_visible("Every tail now clears in time. Profit: +\u{2060}¥2,720.")
  expect tab.name_of(css("#block-1")) == "Snack 1, weeks 1–2, facings 1–2"
}

test "Resolve all clears the sample in one step" {
  tab = open_tab("/")
  tab.click("Resolve all")
  expect tab.is_visible("No collisions") and tab.count(css(".collision")) == 0
  expect profit(tab) == "¥168,626" and tab.count(messages) == 1
  tab.click("Undo")
  expect tab.is_visible("3 collisions")
}

test "Resolve all owns up to what it can't clear" {
  tab = open_with([snack(1, block(1, 1, 1, 2)), snack(2, block(2, 2, 1, 2))])
  tab.click("Resolve all")
  expect tab.is_visible("1 collision is left. Try a smaller case, or a later launch.")
  expect tab.is_disabled("Undo")
}

test "Resolve all has nothing to suggest once both products have launched in closed weeks" {
  stubborn = Product { ..lettered(1, 1, 1), case_size: 200, lift: 0 }
  tab = open_plan(closed_as_forecast(plan_of([stubborn, lettered(2, 2, 4)]), 2))
  expect tab.is_visible("It still had 160 units on the shelf at the launch of B in week 2.")
  expect profit(tab) == "¥2,400"
  tab.click("Resolve all")
  expect tab.count(messages) == 1 and tab.is_visible("1 collision is left.")
  expect profit(tab) == "¥2,400" and tab.is_disabled("Undo")
}

test "Resolve all frees a later launch from a tail that can't clear the next one" {
  // One case of 80 leaves 40 units, which reach both launches. At half price they go in week 2.
  bulky = Product { ..snack(1, block(1, 1, 1, 2)), case_size: 80 }
  tab = open_with([bulky, snack(2, block(2, 2, 1, 2)), snack(3, block(6, 6, 1, 2))])
  expect tab.is_visible("2 collisions")
  tab.click("Resolve all")
  expect tab.has_text(messages, "1 collision is left.") and tab.is_visible("1 collision")
}

test "Resolve all marks down a tail that no ending clears, and doesn't say that it clears" {
  bulky = Product { ..lettered(1, 1, 1), case_size: 200 }
  tab = open_with([bulky, lettered(2, 2, 2), lettered(3, 6, 6)])
  expect tab.is_visible("2 collisions") and profit(tab) == "¥2,400"
  tab.click("Resolve all")
  expect saved_plan(tab).find(1) == Product { ..bulky, markdown: 30 }
  expect profit(tab) == "¥11,200"
  expect tab.name_of(css(".chip")) == "A has 160 units left when B launches, week 2"
  expect tab.has_text(messages, "Profit: +\u{2060}¥8,800. 1 collision is left.")
  expect tab.count(css(".cell.best")) == 0 and tab.count(css(".verdict.collides")) == 1
  expect tab.name_of(css("#ending-1-30")) == "Week 1, 30% off: collides, ¥0"
}

test "Resolve all says what it changed, even if a collision is left" {
  tab = open_with([
    snack(1, block(1, 3, 1, 2)), snack(2, block(5, 6, 2, 3)),
    snack(3, block(1, 1, 5, 6)), snack(4, block(2, 2, 5, 6)),
  ])
  tab.click("Resolve all")
  expect tab.has_text(
    css("body"),
    "Changed 1 ending. Profit: +\u{2060}¥2,720. 1 collision is left.",
  )
}

test "Resolve all counts both launches that one tail runs into" {
  stubborn = Product { ..lettered(1, 1, 1), case_size: 200, lift: 0 }
  tab = open_with([stubborn, lettered(2, 2, 2), lettered(3, 6, 6)])
  tab.click("Resolve all")
  expect tab.count(css(".chip")) == 2 and tab.has_text(messages, "2 collisions")
  expect tab.count(css("dialog")) == 0 and tab.is_disabled("Undo")
}

test "Resolve all's message has a word joiner between the sign and the sum" {
  tab = open_tab("/")
  tab.click("Resolve all")
  expect tab.has_text(messages, "Profit: +\u{2060}¥30,010.")
}

// A sells twice as well as B, so making way for B loses money.
fn costly_pair() -> List<Product> {
  [lettered(1, 1, 3), Product { ..lettered(2, 4, 5), launch_sales: 20 }]
}

fn ask_about(products: [Product]) -> BrowserTab {
  tab = open_with(products)
  tab.click("Resolve all")
  expect tab.is_visible("Apply") and saved_plan(tab) == plan_of(products)
  tab
}

test "Resolve all shows a loss first, and Apply is one step for Undo" {
  tab = ask_about(costly_pair())
  expect tab.texts(css("dialog p")) == ["Change in profit: −\u{2060}¥960."]
  expect profit(tab) == "¥11,520"

  tab.click("Apply")
  expect saved_plan(tab) == plan_of([lettered(1, 1, 2), costly_pair()[1]])
  expect tab.is_visible("No collisions") and profit(tab) == "¥10,560"
  expect tab.count(messages) == 1
  expect tab.is_visible("Every tail now clears in time. Profit: −\u{2060}¥960.")
  tab.click("Undo")
  expect profit(tab) == "¥11,520" and tab.is_disabled("Undo")
}

test "at Resolve all's question, Cancel, Escape and a second Enter change nothing" {
  tab = ask_about(costly_pair())
  tab.click("Cancel")
  for key in ["escape", "enter"] {
    tab.press_in("Resolve all", "enter")
    expect tab.is_visible("Apply")
    tab.press(key)
    expect not tab.is_visible("Apply")
  }

  expect saved_plan(tab) == plan_of(costly_pair()) and tab.is_disabled("Undo")
}

test "a new collision and a lost launch are named, even though profit rises" {
  dearer = Product { ..lettered(2, 3, 3), price: 300 }
  tab = ask_about([lettered(1, 1, 2), dearer, lettered(3, 4, 4)])
  expect tab.texts(css("dialog p")) == [
    "Change in profit: +\u{2060}¥4,080. New collisions: 1. Products left undelivered: 1. "
      + "B would run into C in week 4. C would never be delivered.",
  ]

  tab.click("Apply")
  expect saved_plan(tab).find(1)?.block.last_order == 1
  expect profit(tab) == "¥15,600"
  expect tab.count(css(".chip")) == 1 and tab.has_text(messages, " 1 collision is left.")
}

test "a long list names every harm, and opens with the profit and the buttons in sight" {
  // Freeing week 3 swaps which of a facing's weekly launches are delivered.
  var products = List<Product>()
  for facing in 1..=6 {
    products.push(Product { ..snack(facing * 100, block(1, 2, facing, facing)), fade: 25 })
    for week in 3..=12 {
      products.push(snack(facing * 100 + week, block(week, week, facing, facing)))
    }
  }

  tab = open_with(products)
  for (width, height) in [(1366, 768), (360, 740), (740, 360)] {
    tab.resize(width, height)
    tab.click("Resolve all")
    button = tab.bounding_box("Apply")
    expect tab.bounding_box(css("dialog p")).y > 0.0 and button.y + button.height < F64(height)

    shown = tab.texts(css("dialog p"))[0]
    for it in products.filter(product => product.block.launch % 2 == 0) {
      expect shown.contains("Snack {it.id - 1} would run into {it.name} in week {it.block.launch}.")
      expect shown.contains("{it.name} would never be delivered.")
    }

    tab.press("escape")
  }
}

test "Resolve all's question goes when another tab changes the plan" {
  first = ask_about(costly_pair())
  second = open_tab("/")
  second.click("Add product")
  expect not first.is_visible("Apply")
  expect first.has_text(messages, "The plan has changed, so nothing was applied.")
  expect saved_plan(first).products[..2] == costly_pair()
}

test "Apply is turned down after a change that this tab hasn't heard of, even to the sample" {
  tab = open_with([])
  for theirs in [plan_of([lettered(1, 1, 3)]), sample_plan()] {
    reload_with(tab, plan_of(costly_pair()))
    tab.click("Resolve all")
    save_unheard(tab, theirs)
    tab.click("Apply")
    expect saved_plan(tab) == theirs and tab.is_disabled("Undo")
    expect tab.count(css(".block")) == theirs.products.size
    expect tab.count(messages) == 1
    expect tab.has_text(messages, "Another tab has changed the plan")
  }
}

test "Apply keeps a change that the browser had no room to save" {
  tab = open_with(costly_pair())
  tab.set_storage_full(true)
  tab.click("Add product")
  tab.click("Resolve all")
  tab.click("Apply")
  expect tab.count(css(".block")) == 3
  expect tab.name_of(css("#block-1")) == "A, weeks 1–2, facings 1–2"
}

test "Apply keeps this tab's plan if the saved one has vanished unnoticed" {
  tab = ask_about(costly_pair())
  tab.store(:local, "plan", none, is_heard: false)
  tab.click("Apply")
  expect saved_plan(tab).find(1) == lettered(1, 1, 2)
}

test "a tail that collided in a closed week isn't said to clear, though the list is empty" {
  launches = plan_of([lettered(1, 1, 5), lettered(2, 6, 6), lettered(3, 8, 9)])
  tab = open_plan(closed_as_forecast(launches, 6))
  tab.click("Resolve all")
  expect saved_plan(tab).find(1)?.markdown == 20 and profit(tab) == "¥17,760"
  expect tab.is_visible("No last order clears in time with 20% off.")
  expect tab.is_visible(
    "Changed 1 ending. Profit: +\u{2060}¥2,400. No collisions are left in open weeks."
  )

  reload_with(tab, plan_of([lettered(1, 1, 5), lettered(2, 7, 9)]))
  tab.click("Resolve all")
  expect saved_plan(tab).find(1)?.markdown == 30
  expect tab.is_visible("Every tail now clears in time. Profit: +\u{2060}¥4,500.")
}

test "Resolve all gives the change in profit whenever it changes the plan, and only then" {
  set_time_limit(2m)
  tab = open_with([])
  var losses = 0
  for seed in 0..16 {
    before = busy_plan(u32(seed))
    if play(before).collisions().is_empty() { continue }
    reload_with(tab, before)
    tab.click("Resolve all")
    expect tab.is_visible("Apply") == resolve(before).does_harm()
    if tab.is_visible("Apply") {
      expect saved_plan(tab) == before
      tab.click("Apply")
    }

    after = saved_plan(tab)
    expect after == resolve(before).after
    gain = play(after).profit() - play(before).profit()
    expect tab.has_text(css("body"), "Profit: {signed_yen(gain)}.") == (after != before)
    expect tab.has_text(css("body"), "Every tail now clears") == play(after).collisions().is_empty()
    if gain < 0 { losses += 1 }
  }

  expect losses > 0
}

test "on a busy shelf, Resolve all's message counts what's left in the list" {
  set_time_limit(3m)
  tab = open_with([])
  var counts = Set<Int>()
  for seed in 0..16 {
    plan = busy_plan(u32(seed))
    if play(plan).collisions().is_empty() { continue }
    reload_with(tab, plan)
    tab.click("Resolve all")
    if tab.is_visible("Apply") { tab.click("Apply") }

    left = tab.count(css(".chip"))
    message = " " + tab.texts(messages).join(" ")
    expect message.contains(" {left} collision") == (left > 0)
    expect message.contains("Every tail now clears") == (left == 0)
    counts.add(left)
  }

  expect [0, 1, 2].all(count => counts.has(count))
}

test "after closed weeks, what Resolve all says agrees with the calendar and the list" {
  set_time_limit(3m)
  tab = open_with([])
  var seen = Set<(Bool, Bool)>()
  plans = List.filled_by(40, seed => lived_plan(u32(seed)))
  for plan in plans.filter(it => not play(it).open_collisions().is_empty()) {
    reload_with(tab, plan)
    tab.click("Resolve all")
    if tab.is_visible("Apply") { tab.click("Apply") }

    (is_drawn, is_listed) = (tab.count(css(".collision")) > 0, tab.count(css(".chip")) > 0)
    message = tab.texts(messages).join(" ")
    expect message.contains("clears") == not is_drawn
    expect message.contains("No collisions are left in open weeks.") == (is_drawn and not is_listed)
    seen.add((is_drawn, is_listed))
  }

  expect seen.size == 3
}
