import test_tabs { css, open_tab }
import ./helpers { open_with, open_with_collision, reload_with, saved_plan }
import ./rules/fixtures { block, busy_plan, plan_of, snack }
import ./rules/product { Product }
import ./rules/season { play }

with test_tabs

test "a collision in the list leads to the product that causes it" {
  tab = open_with_collision()
  tab.click(css("#block-2"))
  tab.click("Snack 1 has 9 units left when Snack 2 launches, weeks 5–8")
  expect tab.texts(css(".inspector h2")) == ["Snack 1"]
}

test "a chip names both products" {
  tab = open_tab("/")
  expect tab.texts(css("li:first-child .chip .name"))
    == ["🌸 Sakura Mochi Bites", "🍵 Uji Matcha Wafers"]
  expect tab.texts(css("li:first-child .chip small")) == ["into", "weeks 6–7"]
}

test "over twenty collisions with the longest names leave the calendar where it was" {
  tab = open_with([])
  tab.resize(1366, 768)
  top = tab.bounding_box(css("#board")).y

  // On each facing, the first product runs into the four that follow it.
  reload_with(tab, plan_of(List.filled_by(30, i => {
    (week, facing) = (i / 6 + 1, i % 6 + 1)
    Product {
      ..snack(i + 1, block(week, week, facing, facing)),
      name: "桜".repeat(50),
      case_size: 200,
    }
  })))

  expect tab.count(css(".chip")) == 24
  board = tab.bounding_box(css("#board"))
  expect board.y == top and board.y + board.height < 600.0

  // Both names are shortened enough for a phone to show a whole chip.
  tab.resize(360, 740)
  room = tab.bounding_box(css(".collisions ul")).width
  expect tab.bounding_boxes(css(".chip")).all(chip => chip.width <= room)
  expect not tab.overflows_horizontally(css(".collisions"))
}

test "on a busy shelf, every collision is listed and marked, and looking saves nothing" {
  set_time_limit(2m)
  tab = open_with([])
  for seed in 0..6 {
    plan = busy_plan(u32(seed))
    reload_with(tab, plan)
    count = play(plan).collisions().size
    expect tab.count(css(".chip")) == count and tab.count(css(".collision")) == count
    expect saved_plan(tab) == plan
  }
}
