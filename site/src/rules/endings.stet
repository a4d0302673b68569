// The ways to end a product's run: when to stop ordering, and how far to mark the leftovers down.
import ./ledger { Ledger, forecast, has_one_forecast, is_forecast }
import ./plan { Plan }
import ./product { Block, Markdown, Product, Week, markdowns }
import ./season { Run, Season, collides, is_season_of, keeps_its_room, play }

pub data Ending { last_order: Week, markdown: Markdown }

pub fn ending_of(product: Product) -> Ending {
  claim is_ended(product, product, result.last_order, result.markdown)

  Ending { last_order: product.block.last_order, markdown: product.markdown }
}

pub fn with_ending(product: Product, ending: Ending) -> Product {
  claim is_ended(result, product, ending.last_order, ending.markdown)

  block = Block { ..product.block, last_order: ending.last_order }
  Product { ..product, block, markdown: ending.markdown }
}

// It has that last order and that markdown, and all else is as it was.
spec fn is_ended(changed: Product, product: Product, last_order: Int, markdown: Int) -> Bool {
  (was, block) = (product.block, changed.block)
  block.last_order == last_order
    and changed.markdown == markdown
    and (block.launch, block.first_facing, block.last_facing)
      == (was.launch, was.first_facing, was.last_facing)
    and Product { ..changed, block: was, markdown: product.markdown } == product
}

// With that ending, the rules of the forecast leave no stock by the week of the next launch. The
// claims go by this, and not by `clears`, so that they can't move with the code.
spec fn would_clear(run: Run, last_order: Int, markdown: Int, next_launch: Int) -> Bool {
  opaque

  claim not result or run.product.block.launch <= last_order < next_launch

  any changed: Product {
    is_ended(changed, run.product, last_order, markdown) and any ledger: Ledger {
      is_forecast(ledger, changed, run.room) and is_gone_by(ledger, next_launch)
    }
  }
}

spec fn is_gone_by(ledger: Ledger, week: Int) -> Bool {
  ledger.on_hand() == 0
    and ledger.entries.size > 0
    and ledger.entries[0].week + ledger.entries.size <= week
}

// Whether the last unit would be gone before the week of the next launch.
fn clears(run: Run, last_order: Int, markdown: Markdown, next_launch: Week) -> Bool {
  claim result == would_clear(run, last_order, markdown, next_launch)

  if not (run.product.block.launch <= last_order < next_launch) { return false }
  changed = with_ending(run.product, Ending { last_order, markdown })
  ledger = forecast(changed, run.room)
  proof one_forecast_decides(run, changed, ledger, next_launch)
  ledger.on_hand() == 0 and ledger.entries.all(entry => entry.week < next_launch)
}

proof fn one_forecast_decides(run: Run, changed: Product, ledger: Ledger, next_launch: Int) {
  spec last_order = changed.block.last_order

  require is_ended(changed, run.product, last_order, changed.markdown)
  require is_forecast(ledger, changed, run.room)

  claim would_clear(run, last_order, changed.markdown, next_launch)
    == is_gone_by(ledger, next_launch)

  prove every other: Ledger {
    if is_forecast(other, changed, run.room) { other == ledger }
  } by {
    has_one_forecast(changed, run.room, other, ledger)
  }
}

// The latest last order that clears before the next launch, or none if even one order is too many.
pub fn latest_last_order(run: Run, markdown: Markdown, next_launch: Week) -> Week? {
  claim is_latest(result, run, markdown, next_launch)

  for week in reverse run.product.block.launch..next_launch {
    if clears(run, week, markdown, next_launch) { return week }
  }

  none
}

spec fn is_latest(found: Week?, run: Run, markdown: Int, next_launch: Int) -> Bool {
  (if found is some(week) { would_clear(run, week, markdown, next_launch) } else { true })
    and every week: Week {
      not would_clear(run, week, markdown, next_launch) or week <= (found else 0)
    }
}

// The smallest markdown that clears before the next launch, if the orders stay as they are.
pub fn smallest_markdown(run: Run, next_launch: Week) -> Markdown? {
  spec last_order = run.product.block.last_order
  claim if result is some(markdown) { would_clear(run, last_order, markdown, next_launch) }
  claim every markdown: Markdown {
    not would_clear(run, last_order, markdown, next_launch)
      or (result is some(found) and found <= markdown)
  }

  markdowns.first_where(
    markdown => clears(run, run.product.block.last_order, markdown, next_launch)
  )
}

// What would come of one ending. The gain is for the whole shelf, against the plan as it stands,
// since leftovers cost later products their sales.
pub data Outcome { ending: Ending, run: Run, clears: Bool, gain: Int }

// Every ending for a product that has a launch after it, and the ones worth pointing out.
pub data Comparison {
  next_launch: Week,
  // There's one for each last order before the next launch, with each markdown.
  outcomes: List<Outcome>,
  as_planned: Ending,
  // This is for the product's own markdown, while `stop_earlier` is at full price.
  suggested_last_order: Week?,
  stop_earlier: Ending?,
  mark_down: Ending?,
}

// Returns none if nothing launches on the product's facings after it.
pub fn compare(plan: Plan, run: Run) -> Comparison? {
  claim result?.next_launch == plan.next_launch(run.product.block)
  claim if result is some(it) {
    is_latest(it.suggested_last_order, run, run.product.markdown, it.next_launch)
  }

  claim if result is some(it) {
    it.as_planned == ending_of(run.product)
      and has_every_ending(it.outcomes, run, it.next_launch)
      and stops_in_time(it, run)
      and marks_down_in_time(it, run)
  }

  // Neither of the two choices on offer collides.
  claim if result is some(it) {
    every offer in [it.stop_earlier, it.mark_down] {
      if offer is some(ending) {
        would_clear(run, ending.last_order, ending.markdown, it.next_launch)
      }
    }
  }

  product = run.product
  next_launch = try plan.next_launch(product.block)
  outcomes = every_outcome(plan, run, next_launch)
  at_full_price = latest_last_order(run, 0, next_launch)

  // If the orders as they stand need no markdown, or are past saving by one, the markdown worth
  // comparing is the best that clears more orders than full price does.
  mark_down = if smallest_markdown(run, next_launch) is some(markdown) and markdown > 0 {
    some(Ending { ..ending_of(product), markdown })
  } else {
    best_of(outcomes.filter(it => it.ending.last_order > (at_full_price else 0)))?.ending
  }

  Comparison {
    next_launch,
    outcomes,
    as_planned: ending_of(product),
    suggested_last_order: latest_last_order(run, product.markdown, next_launch),
    stop_earlier: at_full_price.map(week => Ending { last_order: week, markdown: 0 }),
    mark_down,
  }
}

// Stopping earlier means the latest last order that clears at full price.
spec fn stops_in_time(comparison: Comparison, run: Run) -> Bool {
  is_latest(comparison.stop_earlier?.last_order, run, 0, comparison.next_launch)
    and (comparison.stop_earlier?.markdown else 0) == 0
}

// The markdown on offer is the smallest that saves the orders as they stand. If they need none, or
// none will do, it's the best that lets the orders go on for longer than full price does.
spec fn marks_down_in_time(comparison: Comparison, run: Run) -> Bool {
  (last_order, next_launch) = (run.product.block.last_order, comparison.next_launch)
  if not would_clear(run, last_order, 0, next_launch)
      and any markdown: Markdown { would_clear(run, last_order, markdown, next_launch) } {
    offer = comparison.mark_down else return false
    return offer.last_order == last_order and every markdown: Markdown {
      markdown >= offer.markdown or not would_clear(run, last_order, markdown, next_launch)
    }
  }

  at_full_price = comparison.stop_earlier?.last_order else 0
  longer = comparison.outcomes.filter(it => it.ending.last_order > at_full_price)
  match comparison.mark_down {
    some(ending) => ending.markdown > 0
      and any it in longer { it.ending == ending and is_best(it, longer) }
    none => every it in longer { not it.clears }
  }
}

spec fn has_every_ending(outcomes: [Outcome], run: Run, next_launch: Week) -> Bool {
  (every outcome in outcomes { is_judged(outcome, run, next_launch) })
    and every week in run.product.block.launch..next_launch { has_each(outcomes, week, markdowns) }
}

spec fn is_judged(outcome: Outcome, run: Run, next_launch: Week) -> Bool {
  ending = outcome.ending
  run.product.block.launch <= ending.last_order < next_launch
    and outcome.clears == would_clear(run, ending.last_order, ending.markdown, next_launch)
}

spec fn has_each(outcomes: [Outcome], last_order: Int, wanted: [Markdown]) -> Bool {
  every markdown in wanted {
    any it in outcomes {
      it.ending.last_order == last_order and it.ending.markdown == markdown
    }
  }
}

fn every_outcome(plan: Plan, run: Run, next_launch: Week) -> List<Outcome> {
  claim has_every_ending(result, run, next_launch)

  profit_as_planned = play(plan).profit()
  var outcomes = List<Outcome>()
  for last_order in run.product.block.launch..next_launch {
    invariant every it in outcomes { is_judged(it, run, next_launch) }

    for done, markdown in markdowns {
      invariant every week in run.product.block.launch..last_order {
        has_each(outcomes, week, markdowns)
      }

      invariant has_each(outcomes, last_order, markdowns[..done])

      ending = Ending { last_order, markdown }
      season = play(ended(copy plan, run.product, ending))
      outcomes.push(Outcome {
        ending,
        run: season.run_of(run.product.id) else panic("the product is in the plan"),
        clears: clears(run, last_order, markdown, next_launch),
        gain: season.profit() - profit_as_planned,
      })
    }
  }

  outcomes
}

fn ended(take plan: Plan, product: Product, ending: Ending) -> Plan {
  claim any changed in result.products {
    is_ended(changed, product, ending.last_order, ending.markdown)
      and replaces(changed, old plan, result)
  }

  plan.put(with_ending(product, ending)) catch _ {
    panic("a block is free to grow until the next launch")
  }

  plan
}

// The second plan is the first, with this product in place of the one that had its id.
spec fn replaces(changed: Product, before: Plan, after: Plan) -> Bool {
  after.shelf == before.shelf
    and (every it in before.products { it.id == changed.id or after.products.has(it) })
    and every it in after.products { it == changed or before.products.has(it) }
}

// An ending is judged on one product's forecast. That says just what happens on the whole shelf,
// once the ending is in the plan: its tail collides with nothing if it was said to clear, and
// otherwise it does collide.
pub proof fn clearing_is_not_colliding(
  plan: Plan,
  season: Season,
  run: Run,
  next_plan: Plan,
  next_season: Season,
  rerun: Run,
  next_launch: Week,
) {
  spec changed = rerun.product

  require is_season_of(season, plan) and season.runs.has(run)
  require is_season_of(next_season, next_plan) and next_season.runs.has(rerun)
  require is_ended(changed, run.product, changed.block.last_order, changed.markdown)
  require replaces(changed, plan, next_plan)
  require plan.next_launch(run.product.block) == next_launch

  claim would_clear(run, changed.block.last_order, changed.markdown, next_launch)
    == every other in next_season.runs { not collides(rerun, other) }

  keeps_its_room(plan.shelf, season.runs, next_season.runs, run, rerun)
  one_forecast_decides(run, changed, rerun.ledger, next_launch)
  prove next_launch <= plan.shelf.weeks
  prove is_gone_by(rerun.ledger, next_launch) == (rerun.gone() <= next_launch)
}

pub fn Comparison.outcome_of(self, ending: Ending) -> Outcome {
  claim result.ending == ending and @outcomes.has(result)

  @outcomes.first_where(outcome => outcome.ending == ending)
    else panic("every ending before the next launch has an outcome")
}

// This is the ending that gets the star, and that Resolve all takes.
pub fn Comparison.best(self) -> Outcome? {
  claim if result is some(best) {
    is_best(best, @outcomes)
  } else {
    every it in @outcomes { not it.clears }
  }

  best_of(@outcomes)
}

// It clears, and none that clears earns more.
spec fn is_best(best: Outcome, outcomes: [Outcome]) -> Bool {
  outcomes.has(best)
    and best.clears
    and every other in outcomes { not other.clears or is_no_better(other, best) }
}

// A tie goes to the smaller markdown, and then to the later order.
spec fn is_no_better(other: Outcome, best: Outcome) -> Bool {
  (theirs, ours) = (other.ending, best.ending)
  if other.gain != best.gain { return other.gain < best.gain }
  if theirs.markdown != ours.markdown { return theirs.markdown > ours.markdown }
  theirs.last_order <= ours.last_order
}

fn best_of(outcomes: [Outcome]) -> Outcome? {
  claim if result is some(best) {
    is_best(best, outcomes)
  } else {
    every it in outcomes { not it.clears }
  }

  outcomes
    .filter(outcome => outcome.clears)
    .max_by(outcome => (outcome.gain, -outcome.ending.markdown, outcome.ending.last_order))
}

// Gives each product whose tail collides its best ending, if it has one that clears. The earliest
// goes first, since its ending changes what the later ones sell.
pub fn clear_collisions(edit plan: Plan) {
  claim differs_only_in_endings(plan, old plan)

  for product in plan.products.sorted_by(product => product.block.launch) {
    next_launch = plan.next_launch(product.block) else continue
    run = play(plan).run_of(product.id) else panic("the product is in the plan")
    if run.gone() <= next_launch { continue }
    best = compare(plan, run)?.best() else continue
    spec before = plan
    plan = ended(plan, product, best.ending)
    proof stays_within_endings(old plan, before, plan, product)
  }
}

proof fn stays_within_endings(first: Plan, before: Plan, after: Plan, product: Product) {
  require differs_only_in_endings(before, first) and first.products.has(product)
  require any it in after.products {
    has_other_ending(it, product) and replaces(it, before, after)
  }

  claim differs_only_in_endings(after, first)
}

// No product has been added, lost or moved, and none has a new number but for its ending.
spec fn differs_only_in_endings(plan: Plan, before: Plan) -> Bool {
  plan.shelf == before.shelf
    and (every it in plan.products {
      any was in before.products { has_other_ending(it, was) }
    })
    and every was in before.products {
      any it in plan.products { has_other_ending(it, was) }
    }
}

spec fn has_other_ending(product: Product, was: Product) -> Bool {
  is_ended(product, was, product.block.last_order, product.markdown)
}
