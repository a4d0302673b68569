import test_tabs { BrowserTab, css }
import ../helpers {
  cells_under, close_week, open_plan, open_with, open_with_collision, open_with_wait, profit,
  profits, reload_with, table_rows,
}
import ../rules/endings { compare }
import ../rules/fixtures {
  block, busy_plan, closed_as_forecast, lettered, plan_of, snack, waiting_pair, with_limit,
}
import ../rules/product { Block, Product }
import ../rules/season { play }

with test_tabs

test "a suggestion that clears only by going out of date says so" {
  // One order of 12 units never sells, and is written off after its 6 weeks.
  dud = Product { ..snack(1, block(1, 1, 1, 2)), launch_sales: 0 }
  tab = open_with([dud, snack(2, block(8, 8, 1, 2))])
  expect tab.is_visible("Suggested last order: week 6, at full price.")
  expect tab.texts(css(".verdict small")) == ["That means writing off 12 units."]
}

test "a suggested week that needs no delivery says so" {
  // One case of 70 leaves 30 and then 10 units, and week 3 would need another.
  bulky = Product { ..snack(1, block(1, 3, 1, 2)), case_size: 70 }
  tab = open_with([bulky, snack(2, block(5, 5, 1, 2))])
  expect tab.is_visible("Suggested last order: week 2, at full price.")
  expect tab.texts(css(".verdict small")) == ["It needs no more cases after week 1."]
}

test "a suggestion that earns less than the plan says how much less, until it's taken" {
  tab = open_with([Product { ..lettered(1, 1, 2), fade: 50, shelf_life: 3 }, lettered(2, 7, 9)])
  expect tab.is_visible("No collisions")
  expect tab.is_visible("Suggested last order: week 6, at full price.")
  expect tab.texts(css(".verdict small"))
    == ["That means writing off 17 units.", "That earns ¥1,480 less than the plan as it stands."]

  // The lost line doesn't move the choices from under the pointer.
  height = tab.bounding_box(css(".verdict")).height
  tab.click(css("#stop-orders"))
  expect tab.texts(css(".verdict small")) == ["That means writing off 17 units."]
  expect tab.bounding_box(css(".verdict")).height == height
}

test "on a busy shelf, a suggestion's loss is the whole shelf's, at the product's own markdown" {
  set_time_limit(3m)
  tab = open_with([])
  var losses = 0
  for seed in 0..8 {
    plan = busy_plan(u32(seed))
    reload_with(tab, plan)
    for run in play(plan).runs {
      last_order = compare(plan, run)?.suggested_last_order else continue
      var taken = copy plan
      taken.put(Product { ..run.product, block: Block { ..run.product.block, last_order } })
      loss = play(plan).profit() - play(taken).profit()

      tab.press_in(css("#block-{run.product.id}"), "enter")
      if loss > 0 {
        losses += 1
        expect tab.texts(css(".loss"))
          == ["That earns ¥{loss.with_commas()} less than the plan as it stands."]
      } else {
        expect tab.count(css(".loss")) == 0
      }
    }
  }

  expect losses > 0
}

test "a product that's never delivered says so, whether or not a launch follows" {
  undelivered = "It's never delivered, since its orders stop before it gets a facing."
  tab = open_with_wait(last_order: 2, next_launch: 7)
  expect tab.texts(css(".verdict p"))
    == [undelivered, "Suggested last order: week 3, at full price."]
  tab.press_in(css("#block-3"), "delete")
  tab.click(css("#block-1"))
  expect tab.texts(css(".verdict b")) == [undelivered]
}

test "a launch that's held up says so, and leads to the product in its way" {
  tab = open_with_collision()
  tab.focus(css("#block-2"))
  tab.press("enter")

  // It misses 20, 10, 5 and 2 sales in weeks 5 to 8.
  expect tab.texts(css(".wait")) == ["It misses 37 sales while it waits for Snack 1 to clear."]
  expect tab.count(css(".choice")) == 0
  tab.click(css(".wait button"))
  expect tab.texts(css(".inspector h2")) == ["Snack 1"]
}

test "a launch that's held up by two tails names both" {
  tab = open_with([
    snack(1, block(3, 3, 1, 4)), snack(2, block(1, 2, 1, 2)), snack(3, block(1, 2, 3, 4)),
  ])

  // It has no facing in week 3, which is its only week of orders.
  expect tab.texts(css(".wait"))
    == ["It misses 40 sales while it waits for Snack 2 and Snack 3 to clear."]
}

fn pulls(tab: BrowserTab) -> List<Text> { tab.texts(css(".verdict .pull")) }

test "a pull is told beside the suggestion, and counts wherever write-offs do" {
  tab = open_plan(waiting_pair(12))
  expect tab.texts(css(".verdict p")) == [
    "Its stock is gone by the end of week 6, in time for the launch of B in week 7.",
    "Suggested last order: week 6, at full price.",
  ]
  expect pulls(tab) == ["As planned, it has 12 units pulled in week 6."]
  expect tab.texts(css("#block-1 .waste")) == ["12"] and tab.is_visible("No collisions")
  expect tab.texts(css("#block-2 .orders span"))[0] == "5"
  expect tab.texts(css(".balance dd")) == ["252", "240", "12", "0"] and profit(tab) == "¥17,760"
  expect tab.name_of(css(".best")) == "Week 5, 30% off: clears, +\u{2060}¥1,140"

  tab.click(css(".best"))
  expect pulls(tab) == [] and tab.count(css("#block-1 .waste")) == 0
}

test "a pull that's too late for the launch is still told" {
  tab = open_plan(waiting_pair(11))
  expect pulls(tab) == ["As planned, it has 5 units pulled in week 7."]
  expect cells_under(tab, css(".collision")) == (7, 7, 1, 2) and profit(tab) == "¥16,280"

  reload_with(tab, waiting_pair(4))
  expect pulls(tab) == [] and profit(tab) == "¥14,400"
}

test "a week's row has all that's written off, while only the pulled units are called so" {
  plan = plan_of([Product { ..lettered(1, 1, 4), fade: 50, shelf_life: 4 }, lettered(2, 5, 7)])
  tab = open_plan(with_limit(plan, 12))
  expect table_rows(tab).last() == "6 2 ¥200 0 18 0 1 17 0"
  expect pulls(tab) == ["As planned, it has 12 units pulled in week 6."]
}

test "a pull follows the real sales, and is still told once the product is finished" {
  tab = open_plan(closed_as_forecast(waiting_pair(12), 5))
  for (sold, told, earned) in [
    (8, "As planned, it has 6 units pulled in week 7.", "¥16,080 ¥10,480"),
    (11, "It had 10 units pulled in week 6.", "¥18,160 ¥9,520"),
  ] {
    close_week(tab, 6, 0, sold)
    expect pulls(tab) == [told] and profits(tab).join(" ") == earned
    expect tab.has_text(css(".verdict"), "It's finished") == (sold == 11)
    tab.click("Undo")
  }
}

test "the line about a pull doesn't move the choices from under the pointer" {
  tab = open_plan(with_limit(plan_of([lettered(1, 1, 5), lettered(2, 8, 10)]), 30))
  expect tab.count(css(".verdict small")) == 3 and pulls(tab).size == 1
  height = tab.bounding_box(css(".verdict")).height
  tab.click(css("#ending-1-0"))
  expect pulls(tab) == [] and tab.bounding_box(css(".verdict")).height == height
}
