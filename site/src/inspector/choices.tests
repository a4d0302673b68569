import test_tabs { css, open_tab }
import ../helpers {
  cells_under, open_with, open_with_collision, open_with_wait, profit, reload_with,
}
import ../rules/endings { compare }
import ../rules/fixtures { block, busy_plan, lettered, snack }
import ../rules/season { play }

with test_tabs

// As planned, Snack 1 sells 80 units and writes off 4, for ¥5,920. Snack 2, on one facing, is sent
// 3 cases and sells them all, for ¥2,880. With both facings it would sell 72 units, for ¥5,760.
test "the two ways to clear a collision are compared with the plan" {
  tab = open_with_collision()
  expect tab.texts(css(".verdict p")) == [
    "It still has 9 units on the shelf at the launch of Snack 2 in week 5.",
    "Suggested last order: week 2, at full price.",
  ]
  expect tab.texts(css(".choice .terms"))
    == ["Last order in week 3", "Last order in week 2", "Last order in week 3, then −40%"]
  expect tab.texts(css(".choice .totals"))
    == ["80 sold, 4 written off", "72 sold, 0 written off", "84 sold, 0 written off"]

  // Stopping earns Snack 1 ¥5,760. The markdown earns it ¥5,600, since 14 units go at cost.
  expect tab.texts(css("button .gain")) == ["+\u{2060}¥2,720", "+\u{2060}¥2,560"]
}

test "stopping earlier clears the collision, and can be undone and redone" {
  tab = open_with_collision()
  tab.click(css("#stop-orders"))
  expect tab.count(css(".collision")) == 0
  expect tab.is_visible(
    "Its stock is gone by the end of week 4, in time for the launch of Snack 2 in week 5."
  )
  expect tab.texts(css("#mark-down .gain")) == ["−\u{2060}¥160"]

  // A second press changes nothing, so it isn't a step.
  tab.click(css("#stop-orders"))
  tab.click("Undo")
  expect tab.count(css(".collision")) == 1 and tab.is_disabled("Undo")
  tab.click("Redo")
  expect tab.count(css(".collision")) == 0
}

test "a markdown keeps the orders, and is still there after a reload" {
  tab = open_with_collision()
  tab.click(css("#mark-down"))
  tab.reload()
  expect tab.texts(css("#tail-1 span")) == ["14 left", "−40%"]
  expect tab.is_visible("Suggested last order: week 3, with 40% off.")
  expect tab.count(css(".collision")) == 0
}

test "pointing at a choice only previews it" {
  tab = open_with_collision()
  tab.hover(css("#stop-orders"))
  expect cells_under(tab, css("#tail-1")) == (3, 4, 1, 2)
  tab.hover(css("h1"))
  expect cells_under(tab, css("#tail-1")) == (4, 8, 1, 2) and tab.is_disabled("Undo")
}

test "a collision that no ending can clear offers nothing" {
  tab = open_with([snack(1, block(1, 1, 1, 2)), snack(2, block(2, 2, 1, 2))])
  expect tab.is_visible("No last order clears in time at full price.")
  expect tab.count(css(".choice.unavailable")) == 2
}

test "each choice says why it's missing, if even the first order outlasts the next launch" {
  tab = open_with([lettered(1, 1, 1), lettered(2, 2, 2)])
  expect profit(tab) == "¥4,800"
  expect tab.texts(css(".why")) == [
    "Even one week's order outlasts the next launch.",
    "Even half price wouldn't clear any more orders in time.",
  ]
}

test "the bars show each morning's stock, and mark the weeks after the launch" {
  tab = open_with_collision()
  heights = tab.bounding_boxes(css("#as-planned .bars i")).map(bar => bar.height)
  expect heights.size == 8 and tab.count(css("#as-planned .bars .late")) == 4
  for week, stock in [60.0, 32.0, 24.0, 14.0, 9.0, 6.0, 5.0, 4.0] {
    expect (heights[week] / heights[0] * 60.0 - stock).abs() < 1.0
  }
}

test "the full-price choice is named for what it does to the orders" {
  for (last_order, title) in [
    (1, "Order for longer"),
    (2, "Sell out at full price"),
    (3, "Stop orders earlier"),
  ] {
    tab = open_with([snack(1, block(1, last_order, 1, 2)), snack(2, block(5, 5, 1, 2))])
    expect tab.texts(css("#stop-orders .title")) == [title]
    expect tab.texts(css("#stop-orders .terms")) == ["Last order in week 2"]
  }
}

test "a choice counts the stock that outlasts the season" {
  tab = open_with([snack(1, block(10, 11, 1, 2)), snack(2, block(12, 12, 1, 2))])
  expect tab.texts(css("#as-planned .totals")) == ["70 sold, 0 written off, 2 on hand"]
}

test "a launch that waits until the next one is told why it has no choices" {
  tab = open_with_wait(last_order: 2, next_launch: 3)
  expect tab.is_visible("It doesn't get a facing before the next launch.")
}

test "a choice's bars show its stock, even if the plan as it stands has none" {
  tab = open_with_wait(last_order: 2, next_launch: 7)

  // An order in week 3 brings 36 units, which go down to 16, 6 and 1.
  heights = [2, 3, 4, 5].map(
    n => tab.attribute(css("#stop-orders .bars :nth-child({n}) i"), "style") else ""
  )
  expect heights == ["height: 100%;", "height: 45%;", "height: 17%;", "height: 3%;"]
}

test "the bars of all three choices are in proportion to their stock" {
  set_time_limit(3m)
  tab = open_with([])
  for seed in 0..8 {
    plan = busy_plan(u32(seed))
    reload_with(tab, plan)
    for run in play(plan).runs {
      comparison = compare(plan, run) else continue
      stocks = [some(comparison.as_planned), comparison.stop_earlier, comparison.mark_down]
        .filter_map(it => it)
        .flat_map(
          ending => comparison.outcome_of(ending).run.ledger.entries
            .map(it => it.opening + it.delivered)
        )
        .filter(stock => stock > 0)
      most = stocks.max() else continue

      tab.press_in(css("#block-{run.product.id}"), "enter")
      full = tab.bounding_boxes(css(".bars span"))[0].height
      bars = tab.bounding_boxes(css(".bars i")).filter(bar => bar.height > 0.0)
      expect bars.size == stocks.size

      // A bar is rounded up to a whole percent.
      for i, stock in stocks {
        expect (bars[i].height / full - F64(stock) / F64(most)).abs() < 0.011
      }
    }
  }
}
