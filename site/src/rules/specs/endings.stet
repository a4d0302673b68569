// What the claims in endings.stet mean: the rules about endings, stated apart from the code.
part of endings

// It has that last order and that markdown, and all else is as it was.
spec fn is_ended(changed: Product, product: Product, last_order: Int, markdown: Int) -> Bool {
  (was, block) = (product.block, changed.block)
  block.last_order == last_order
    and changed.markdown == markdown
    and (block.launch, block.first_facing, block.last_facing)
      == (was.launch, was.first_facing, was.last_facing)
    and Product { ..changed, block: was, markdown: product.markdown } == product
}

// A last order can stay where it is. It can move only if it's in the last closed week or later, and
// only to such a week.
spec fn may_set(run: Run, last_order: Int) -> Bool {
  (planned, closed) = (run.product.block.last_order, run.room.closed)
  last_order == planned or (planned >= closed and last_order >= closed)
}

// That ending may be set, and with it the rules of the forecast bring some stock, and leave none by
// the week of the next launch. The claims go by this, and not by `clears`, so that they can't move
// with the code.
spec fn would_clear(run: Run, last_order: Int, markdown: Int, next_launch: Int) -> Bool {
  opaque

  claim not result or run.product.block.launch <= last_order < next_launch
  claim not result or may_set(run, last_order)

  may_set(run, last_order) and any changed: Product {
    is_ended(changed, run.product, last_order, markdown) and any ledger: Ledger {
      is_forecast(ledger, changed, run.room)
        and ledger.has_delivery()
        and is_gone_by(ledger, next_launch)
    }
  }
}

spec fn is_gone_by(ledger: Ledger, week: Int) -> Bool {
  ledger.on_hand() == 0
    and ledger.entries.size > 0
    and ledger.entries[0].week + ledger.entries.size <= week
}

spec fn is_latest(found: Week?, run: Run, markdown: Int, next_launch: Int) -> Bool {
  (if found is some(week) { would_clear(run, week, markdown, next_launch) } else { true })
    and every week: Week {
      not would_clear(run, week, markdown, next_launch) or week <= (found else 0)
    }
}

// Stopping earlier means the latest last order that clears at full price.
spec fn stops_in_time(comparison: Comparison, run: Run) -> Bool {
  is_latest(comparison.stop_earlier?.last_order, run, 0, comparison.next_launch)
    and (comparison.stop_earlier?.markdown else 0) == 0
}

// The markdown on offer is the smallest that saves the orders as they stand. If they need none, or
// none will do, it's the best that lets the orders go on for longer than full price does.
spec fn marks_down_in_time(comparison: Comparison, run: Run) -> Bool {
  (last_order, next_launch) = (run.product.block.last_order, comparison.next_launch)
  if not would_clear(run, last_order, 0, next_launch)
      and any markdown: Markdown { would_clear(run, last_order, markdown, next_launch) } {
    offer = comparison.mark_down else return false
    return offer.last_order == last_order and every markdown: Markdown {
      markdown >= offer.markdown or not would_clear(run, last_order, markdown, next_launch)
    }
  }

  at_full_price = comparison.stop_earlier?.last_order else 0
  longer = comparison.outcomes.filter(it => it.ending.last_order > at_full_price)
  match comparison.mark_down {
    some(ending) => ending.markdown > 0
      and any it in longer { it.ending == ending and is_best(it, longer) }
    none => every it in longer { not it.clears }
  }
}

spec fn has_every_ending(outcomes: [Outcome], run: Run, next_launch: Week) -> Bool {
  (every outcome in outcomes { is_judged(outcome, run, next_launch) })
    and every week in run.product.block.launch..next_launch {
      not may_set(run, week) or has_each(outcomes, week, markdowns)
    }
}

spec fn is_judged(outcome: Outcome, run: Run, next_launch: Week) -> Bool {
  ending = outcome.ending
  run.product.block.launch <= ending.last_order < next_launch
    and may_set(run, ending.last_order)
    and outcome.clears == would_clear(run, ending.last_order, ending.markdown, next_launch)
}

spec fn has_each(outcomes: [Outcome], last_order: Int, wanted: [Markdown]) -> Bool {
  every markdown in wanted {
    any it in outcomes {
      it.ending.last_order == last_order and it.ending.markdown == markdown
    }
  }
}

// The second plan is the first, with this product in place of the one that had its id.
spec fn replaces(changed: Product, before: Plan, after: Plan) -> Bool {
  after.shelf == before.shelf
    and after.closed == before.closed
    and (every it in before.products { it.id == changed.id or after.products.has(it) })
    and every it in after.products { it == changed or before.products.has(it) }
}

// An ending is judged on one product's forecast. That says just what happens on the whole shelf,
// once the ending is in the plan: its tail collides with nothing if it was said to clear, and
// otherwise it does collide, or is never delivered.
pub proof fn clearing_is_not_colliding(
  plan: Plan,
  season: Season,
  run: Run,
  next_plan: Plan,
  next_season: Season,
  rerun: Run,
  next_launch: Week,
) {
  spec changed = rerun.product

  require is_season_of(season, plan) and season.runs.has(run)
  require is_season_of(next_season, next_plan) and next_season.runs.has(rerun)
  require is_ended(changed, run.product, changed.block.last_order, changed.markdown)
  require may_set(run, changed.block.last_order) and replaces(changed, plan, next_plan)
  require plan.next_launch(run.product.block) == next_launch

  claim would_clear(run, changed.block.last_order, changed.markdown, next_launch)
    == (rerun.ledger.has_delivery()
      and every other in next_season.runs { not collides(rerun, other) })

  keeps_its_room(plan.shelf, plan.closed, season.runs, next_season.runs, run, rerun)
  one_forecast_decides(run, changed, rerun.ledger, next_launch)
  prove next_launch <= plan.shelf.weeks
  prove is_gone_by(rerun.ledger, next_launch) == (rerun.gone() <= next_launch)
}

// Following the page's advice never cancels the product. Every ending that's suggested, offered or
// starred is one that would clear.
pub proof fn clearing_is_not_canceling(
  run: Run,
  changed: Product,
  ledger: Ledger,
  next_launch: Week,
) {
  require is_ended(changed, run.product, changed.block.last_order, changed.markdown)
  require is_forecast(ledger, changed, run.room)
  require would_clear(run, changed.block.last_order, changed.markdown, next_launch)

  claim any entry in ledger.entries { entry.delivered >= changed.case_size }

  one_forecast_decides(run, changed, ledger, next_launch)
}

// It clears, and none that clears earns more.
spec fn is_best(best: Outcome, outcomes: [Outcome]) -> Bool {
  outcomes.has(best)
    and best.clears
    and every other in outcomes { not other.clears or is_no_better(other, best) }
}

// It delivers the product and earns more than the plan does, and none that delivers it earns more.
spec fn helps_most(found: Outcome, outcomes: [Outcome]) -> Bool {
  outcomes.has(found)
    and found.run.ledger.has_delivery()
    and found.gain > 0
    and every other in outcomes {
      not other.run.ledger.has_delivery() or is_no_better(other, found)
    }
}

// A tie goes to the smaller markdown, and then to the later order.
spec fn is_no_better(other: Outcome, best: Outcome) -> Bool {
  (theirs, ours) = (other.ending, best.ending)
  if other.gain != best.gain { return other.gain < best.gain }
  if theirs.markdown != ours.markdown { return theirs.markdown > ours.markdown }
  theirs.last_order <= ours.last_order
}

// No product has been added, lost or moved, and none has a new number but for its ending.
pub spec fn differs_only_in_endings(plan: Plan, before: Plan) -> Bool {
  plan.shelf == before.shelf
    and plan.closed == before.closed
    and (every it in plan.products {
      any was in before.products { has_other_ending(it, was) }
    })
    and every was in before.products {
      any it in plan.products { has_other_ending(it, was) }
    }
}

spec fn has_other_ending(product: Product, was: Product) -> Bool {
  is_ended(product, was, product.block.last_order, product.markdown)
}
