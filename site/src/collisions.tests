import test_tabs { css, open_tab }
import ./helpers { messages, open_with, open_with_collision, profit, reload_with, saved_plan }
import ./rules/fixtures { block, busy_plan, lettered, plan_of, snack }
import ./rules/product { Product }
import ./rules/resolution { resolve }
import ./rules/season { play }
import ./words { signed_yen }

with test_tabs

test "the totals account for every unit, and follow a preview" {
  tab = open_with_collision()
  expect tab.texts(css(".totals dd")) == ["120", "116", "4", "0", "¥8,800"]
  tab.hover(css("#mark-down"))
  expect tab.texts(css(".totals dd")) == ["156", "156", "0", "0", "¥11,360"]
}

test "stock that outlasts the season is on hand, and isn't counted as a loss" {
  tab = open_with([snack(1, block(11, 12, 1, 2))])
  expect tab.texts(css(".totals dd")) == ["72", "60", "0", "12", "¥4,800"]
  expect tab.is_visible("It ends the season with 12 units on hand.")
}

test "the totals are exact with the largest numbers that can be entered" {
  largest = Product {
    ..snack(1, block(1, 12, 1, 6)),
    case_size: 999,
    launch_sales: 99_999,
    fade: 0,
    price: 99_999,
    cost: 0,
  }

  // It sells 12 × 99,999 units, and 1,202 cases hold those and the 30 that fill the facings.
  expect open_with([largest]).texts(css(".totals dd"))
    == ["1,200,798", "1,199,988", "0", "810", "¥119,997,600,012"]
}

test "a collision in the list leads to the product that causes it" {
  tab = open_with_collision()
  tab.click(css("#block-2"))
  tab.click("Snack 1 has 9 units left when Snack 2 launches, weeks 5–8")
  expect tab.texts(css(".inspector h2")) == ["Snack 1"]
}

test "a chip names both products" {
  tab = open_tab("/")
  expect tab.texts(css("li:first-child .chip .name"))
    == ["🌸 Sakura Mochi Bites", "🍵 Uji Matcha Wafers"]
  expect tab.texts(css("li:first-child .chip small")) == ["into", "weeks 6–7"]
}

test "over twenty collisions with the longest names leave the calendar where it was" {
  tab = open_with([])
  tab.resize(1366, 768)
  top = tab.bounding_box(css("#board")).y

  // On each facing, the first product runs into the four that follow it.
  reload_with(tab, plan_of(List.filled_by(30, i => {
    (week, facing) = (i / 6 + 1, i % 6 + 1)
    Product {
      ..snack(i + 1, block(week, week, facing, facing)),
      name: "桜".repeat(50),
      case_size: 200,
    }
  })))

  expect tab.count(css(".chip")) == 24
  board = tab.bounding_box(css("#board"))
  expect board.y == top and board.y + board.height < 600.0

  // Both names are shortened enough for a phone to show a whole chip.
  tab.resize(360, 740)
  room = tab.bounding_box(css(".collisions ul")).width
  expect tab.bounding_boxes(css(".chip")).all(chip => chip.width <= room)
  expect not tab.overflows_horizontally(css(".collisions"))
}

test "Resolve all picks the ending that earns most" {
  tab = open_with_collision()
  tab.click("Resolve all")
  expect tab.is_visible("Every tail now clears in time. Profit: +\u{2060}¥2,720.")
  expect tab.name_of(css("#block-1")) == "Snack 1, weeks 1–2, facings 1–2"
}

test "Resolve all clears the sample in one step" {
  tab = open_tab("/")
  tab.click("Resolve all")
  expect tab.is_visible("No collisions") and tab.count(css(".collision")) == 0
  expect profit(tab) == "¥168,626" and tab.count(messages) == 1
  tab.click("Undo")
  expect tab.is_visible("3 collisions")
}

test "Resolve all owns up to what it can't clear" {
  tab = open_with([snack(1, block(1, 1, 1, 2)), snack(2, block(2, 2, 1, 2))])
  tab.click("Resolve all")
  expect tab.is_visible("1 collision is left. Try a smaller case, or a later launch.")
  expect tab.is_disabled("Undo")
}

test "Resolve all frees a later launch from a tail that can't clear the next one" {
  // One case of 80 leaves 40 units, which reach both launches. At half price they go in week 2.
  bulky = Product { ..snack(1, block(1, 1, 1, 2)), case_size: 80 }
  tab = open_with([bulky, snack(2, block(2, 2, 1, 2)), snack(3, block(6, 6, 1, 2))])
  expect tab.is_visible("2 collisions")
  tab.click("Resolve all")
  expect tab.has_text(messages, "1 collision is left.") and tab.is_visible("1 collision")
}

test "Resolve all marks down a tail that no ending clears, and doesn't say that it clears" {
  bulky = Product { ..lettered(1, 1, 1), case_size: 200 }
  tab = open_with([bulky, lettered(2, 2, 2), lettered(3, 6, 6)])
  expect tab.is_visible("2 collisions") and profit(tab) == "¥2,400"
  tab.click("Resolve all")
  expect saved_plan(tab).find(1) == Product { ..bulky, markdown: 30 }
  expect profit(tab) == "¥11,200"
  expect tab.name_of(css(".chip")) == "A has 160 units left when B launches, week 2"
  expect tab.has_text(messages, "Profit: +\u{2060}¥8,800. 1 collision is left.")
  expect tab.count(css(".cell.best")) == 0 and tab.count(css(".verdict.collides")) == 1
  expect tab.name_of(css("#ending-1-30")) == "Week 1, 30% off: collides, ¥0"
}

test "on a busy shelf, every collision is listed and marked, and looking saves nothing" {
  set_time_limit(2m)
  tab = open_with([])
  for seed in 0..6 {
    plan = busy_plan(u32(seed))
    reload_with(tab, plan)
    count = play(plan).collisions().size
    expect tab.count(css(".chip")) == count and tab.count(css(".collision")) == count
    expect saved_plan(tab) == plan
  }
}

test "Resolve all says what it changed, even if a collision is left" {
  tab = open_with([
    snack(1, block(1, 3, 1, 2)), snack(2, block(5, 6, 2, 3)),
    snack(3, block(1, 1, 5, 6)), snack(4, block(2, 2, 5, 6)),
  ])
  tab.click("Resolve all")
  expect tab.has_text(
    css("body"),
    "Changed 1 ending. Profit: +\u{2060}¥2,720. 1 collision is left.",
  )
}

test "Resolve all gives the change in profit whenever it changes the plan, and only then" {
  set_time_limit(2m)
  tab = open_with([])
  var losses = 0
  for seed in 0..16 {
    before = busy_plan(u32(seed))
    if play(before).collisions().is_empty() { continue }
    reload_with(tab, before)
    tab.click("Resolve all")
    expect tab.is_visible("Apply") == resolve(before).does_harm()
    if tab.is_visible("Apply") {
      expect saved_plan(tab) == before
      tab.click("Apply")
    }

    after = saved_plan(tab)
    expect after == resolve(before).after
    gain = play(after).profit() - play(before).profit()
    expect tab.has_text(css("body"), "Profit: {signed_yen(gain)}.") == (after != before)
    expect tab.has_text(css("body"), "Every tail now clears") == play(after).collisions().is_empty()
    if gain < 0 { losses += 1 }
  }

  expect losses > 0
}

test "Resolve all counts both launches that one tail runs into" {
  stubborn = Product { ..lettered(1, 1, 1), case_size: 200, lift: 0 }
  tab = open_with([stubborn, lettered(2, 2, 2), lettered(3, 6, 6)])
  tab.click("Resolve all")
  expect tab.count(css(".chip")) == 2 and tab.has_text(messages, "2 collisions")
  expect tab.count(css("dialog")) == 0 and tab.is_disabled("Undo")
}

test "on a busy shelf, Resolve all's message counts what's left in the list" {
  set_time_limit(3m)
  tab = open_with([])
  var counts = Set<Int>()
  for seed in 0..16 {
    plan = busy_plan(u32(seed))
    if play(plan).collisions().is_empty() { continue }
    reload_with(tab, plan)
    tab.click("Resolve all")
    if tab.is_visible("Apply") { tab.click("Apply") }

    left = tab.count(css(".chip"))
    message = " " + tab.texts(messages).join(" ")
    expect message.contains(" {left} collision") == (left > 0)
    expect message.contains("Every tail now clears") == (left == 0)
    counts.add(left)
  }

  expect [0, 1, 2].all(count => counts.has(count))
}

test "Resolve all's message has a word joiner between the sign and the sum" {
  tab = open_tab("/")
  tab.click("Resolve all")
  expect tab.has_text(messages, "Profit: +\u{2060}¥30,010.")
}
