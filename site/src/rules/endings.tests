import ./fixtures {
  Placing, block, closed_with, crowded_plan, lettered, pair, plan_of, run_of, slowing, snack,
}

fn comparison_of(plan: Plan, id: Int) -> Comparison {
  compare(plan, run_of(plan, id)) else panic("no launch follows")
}

// Snack 1 has 20, 12 and 14 units after its three orders, and can sell 20, 10, 5 and 3 in weeks 2
// to 5.
fn plan_with_launch_in(week: Int) -> Plan {
  plan_of([snack(1, block(1, 3, 1, 2)), snack(2, block(week, week, 1, 2))])
}

test "an ending changes none of a product's other numbers" {
  product = Product { ..snack(1, block(2, 3, 4, 5)), shelf_life: 52 }
  expect with_ending(product, Ending { last_order: 7, markdown: 20 })
    == Product { ..product, block: block(2, 7, 4, 5), markdown: 20 }
}

test "the suggested last order is the latest that clears" {
  expect comparison_of(plan_with_launch_in(4), 1).suggested_last_order == 1
  expect comparison_of(plan_with_launch_in(5), 1).suggested_last_order == 2
}

test "nothing is suggested if even the first order outlasts the next launch" {
  plan = plan_of([snack(1, block(1, 1, 1, 2)), snack(2, block(2, 2, 1, 2))])
  comparison = comparison_of(plan, 1)
  expect comparison.suggested_last_order is none and comparison.mark_down is none
  expect comparison.best() is none
}

test "there's nothing to compare if no launch follows" {
  plan = plan_with_launch_in(5)
  expect compare(plan, run_of(plan, 2)) is none
}

test "stopping earlier is weighed against the smallest markdown that clears" {
  comparison = comparison_of(plan_with_launch_in(5), 1)
  expect comparison.stop_earlier == Ending { last_order: 2, markdown: 0 }

  // At 30% off, week 4 sells 5 × 2.5, which rounds to 13 of the 14.
  expect comparison.mark_down == Ending { last_order: 3, markdown: 40 }

  // As planned, Snack 1 sells 80 and writes off 4, and Snack 2 is never delivered. Once the shelf
  // is clear, Snack 2 sells 60.
  as_planned = 80 * 80 - 4 * 120
  expect comparison.outcome_of(comparison.as_planned).gain == 0
  expect comparison.outcome_of(Ending { last_order: 2, markdown: 0 }).gain
    == (72 + 60) * 80 - as_planned
  expect comparison.outcome_of(Ending { last_order: 3, markdown: 40 }).gain
    == (70 + 60) * 80 - as_planned
}

test "a markdown is still compared once the orders have been stopped in time" {
  plan = plan_of([snack(1, block(1, 2, 1, 2)), snack(2, block(5, 5, 1, 2))])
  expect comparison_of(plan, 1).mark_down == Ending { last_order: 3, markdown: 40 }
}

test "stopping earlier is judged at full price, whatever markdown the product has" {
  marked = Product { ..snack(1, block(1, 3, 1, 2)), markdown: 40 }
  comparison = comparison_of(plan_of([marked, snack(2, block(5, 5, 1, 2))]), 1)
  expect comparison.suggested_last_order == 3
  expect comparison.stop_earlier == Ending { last_order: 2, markdown: 0 }
}

test "a tie goes to the smaller markdown, and then to the later order" {
  // It costs and earns nothing, so all endings that clear tie. Two cases last until the end of
  // week 4, and an order in that week would bring a third.
  giveaway = Product { ..snack(1, block(1, 1, 1, 1)), launch_sales: 6, fade: 0, price: 0, cost: 0 }
  comparison = comparison_of(plan_of([giveaway, snack(2, block(5, 5, 1, 1))]), 1)
  expect comparison.outcomes.filter(it => it.clears).all(it => it.gain == 0)
  expect comparison.best()?.ending == Ending { last_order: 3, markdown: 0 }
}

fn has_collision(plan: Plan, id: Int) -> Bool {
  play(plan).collisions().any(collision => collision.tail.product.id == id)
}

test "taking the suggestion ends a collision, and no later order would" (placings: List<Placing>) {
  plan = crowded_plan(placings)
  for run in play(plan).runs {
    next_launch = plan.next_launch(run.product.block) else continue
    markdown = run.product.markdown
    var latest: Week? = none
    for last_order in run.product.block.launch..next_launch {
      changed = ended(plan, run.product, Ending { last_order, markdown })
      is_delivered = run_of(changed, run.product.id).tally(12).delivered > 0
      if is_delivered and not has_collision(changed, run.product.id) { latest = last_order }
    }

    expect latest_last_order(run, markdown, next_launch) == latest
  }
}

test "clearing leaves only the collisions that no ending can clear" (placings: List<Placing>) {
  var plan = crowded_plan(placings)
  clear_collisions(edit plan)
  for collision in play(plan).collisions() {
    expect comparison_of(plan, collision.tail.product.id).best() is none
  }
}

test "clearing leaves a plan with no collisions as it is" {
  before = plan_of([snack(1, block(1, 1, 1, 2)), snack(2, block(9, 9, 1, 2))])
  var plan = copy before
  clear_collisions(edit plan)
  expect plan == before
}

test "a launch that has to wait isn't told to stop before its first delivery" {
  // Snack 1 holds the facings in week 2, so Snack 2's only delivery comes in week 3.
  before =
    plan_of([snack(1, block(1, 1, 1, 2)), snack(2, block(2, 3, 1, 2)), snack(3, block(4, 4, 1, 2))])
  expect comparison_of(before, 2).suggested_last_order is none

  var plan = copy before
  clear_collisions(edit plan)
  expect run_of(plan, 2).tally(12).delivered == 36
}

test "a tail that can't clear is left alone if another ending would only earn the same" {
  // Nothing sells after its launch, so a tie would go to full price.
  stuck = Product { ..lettered(1, 1, 1), fade: 100, markdown: 20 }
  before = plan_of([stuck, lettered(2, 2, 2)])
  var plan = copy before
  clear_collisions(edit plan)
  expect plan == before
}

test "a tail that can't clear isn't canceled, even if that would earn most" {
  // B loses money on every unit, and a last order in week 2 would bring none.
  loser = Product { ..lettered(2, 2, 3), case_size: 200, price: 10 }
  var plan = plan_of([lettered(1, 1, 1), loser, lettered(3, 4, 4)])
  expect comparison_of(plan, 2).outcomes.max_by(it => it.gain)?.ending.last_order == 2
  clear_collisions(edit plan)
  expect run_of(plan, 2).tally(12).delivered == 200
}

fn last_orders(comparison: Comparison) -> List<Int> {
  comparison.outcomes.filter(it => it.ending.markdown == 0).map(it => it.ending.last_order)
}

test "once weeks are closed, only the endings that may still be set are compared" {
  // Stopping in week 3 would have cleared at full price.
  comparison = comparison_of(closed_with(pair(), slowing[..4]), 1)
  expect last_orders(comparison) == [4, 5, 6]
  expect comparison.suggested_last_order is none and comparison.stop_earlier is none
  expect comparison.best().map(it => (it.ending, it.gain))
    == (Ending { last_order: 4, markdown: 20 }, 7840)
}

test "a last order that can't move leaves only the markdown to choose" {
  var plan = closed_with(pair(), slowing[..5])
  expect last_orders(comparison_of(plan, 1)) == [4] and comparison_of(plan, 1).best() is none
  clear_collisions(edit plan)
  expect plan.find(1)?.markdown == 30 and play(plan).profit() == 14_280
}

test "a product is finished once its stock is gone and its last order can't move" {
  plan = closed_with(pair(), slowing)
  expect run_of(plan, 1).is_finished() and compare(plan, run_of(plan, 1)) is none
  expect not run_of(closed_with(pair(), slowing[..7]), 1).is_finished()

  // It has sold out in the week of its last order, which can still move.
  sold_out = closed_with(plan_of([lettered(1, 1, 1), lettered(2, 4, 4)]), [(5, 60)])
  expect last_orders(comparison_of(sold_out, 1)) == [1, 2, 3]
}

test "a tail whose collision is over is left alone, though it has stock and a markdown would pay" {
  // B's only week has gone by, while A held its facings.
  bulky = Product { ..lettered(1, 1, 1), case_size: 200 }
  before = closed_with(plan_of([bulky, lettered(2, 2, 2)]), [(1, 40), (0, 30)])
  expect play(before).collisions().size == 1 and play(before).open_collisions().is_empty()
  expect comparison_of(before, 1).remedy() is not none

  var plan = copy before
  clear_collisions(edit plan)
  expect plan == before
}
