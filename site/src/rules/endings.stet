// The ways to end a product's run: when to stop ordering, and how far to mark the leftovers down.
import ./ledger { Ledger, forecast, has_one_forecast, is_forecast }
import ./plan { Plan }
import ./product { Block, Markdown, Product, Week, markdowns }
import ./season { Run, Season, collides, is_season_of, keeps_its_room, play, still_collides }

part specs/endings
part lemmas/endings

pub data Ending { last_order: Week, markdown: Markdown }

pub fn ending_of(product: Product) -> Ending {
  claim is_ended(product, product, result.last_order, result.markdown)

  Ending { last_order: product.block.last_order, markdown: product.markdown }
}

pub fn with_ending(product: Product, ending: Ending) -> Product {
  claim is_ended(result, product, ending.last_order, ending.markdown)

  block = Block { ..product.block, last_order: ending.last_order }
  Product { ..product, block, markdown: ending.markdown }
}

// Whether that ending may still be set, and the product would be delivered, and its last unit be
// gone before the week of the next launch.
fn clears(run: Run, last_order: Int, markdown: Markdown, next_launch: Week) -> Bool {
  claim result == would_clear(run, last_order, markdown, next_launch)

  if not (run.product.block.launch <= last_order < next_launch) { return false }
  if not run.may_stop_in(last_order) { return false }
  changed = with_ending(run.product, Ending { last_order, markdown })
  ledger = forecast(changed, run.room)
  proof one_forecast_decides(run, changed, ledger, next_launch)
  ledger.has_delivery()
    and ledger.on_hand() == 0
    and ledger.entries.all(entry => entry.week < next_launch)
}

// The latest last order that clears before the next launch, or none if even one order is too many.
pub fn latest_last_order(run: Run, markdown: Markdown, next_launch: Week) -> Week? {
  claim is_latest(result, run, markdown, next_launch)

  for week in reverse run.product.block.launch..next_launch {
    if clears(run, week, markdown, next_launch) { return week }
  }

  none
}

// The smallest markdown that clears before the next launch, if the orders stay as they are.
pub fn smallest_markdown(run: Run, next_launch: Week) -> Markdown? {
  spec last_order = run.product.block.last_order
  claim if result is some(markdown) { would_clear(run, last_order, markdown, next_launch) }
  claim every markdown: Markdown {
    not would_clear(run, last_order, markdown, next_launch)
      or (result is some(found) and found <= markdown)
  }

  markdowns.first_where(
    markdown => clears(run, run.product.block.last_order, markdown, next_launch)
  )
}

// What would come of one ending. The gain is for the whole shelf, against the plan as it stands,
// since leftovers cost later products their sales.
pub data Outcome { ending: Ending, run: Run, clears: Bool, gain: Int }

// Every ending for a product that has a launch after it, and the ones worth pointing out.
pub data Comparison {
  next_launch: Week,
  // There's one for each last order that may be set before the next launch, with each markdown.
  outcomes: List<Outcome>,
  as_planned: Ending,
  // This is for the product's own markdown, while `stop_earlier` is at full price.
  suggested_last_order: Week?,
  stop_earlier: Ending?,
  mark_down: Ending?,
}

// Returns none if the product is finished, or nothing launches on its facings after it.
pub fn compare(plan: Plan, run: Run) -> Comparison? {
  claim if run.is_finished() {
    result is none
  } else {
    result?.next_launch == plan.next_launch(run.product.block)
  }

  claim if result is some(it) {
    is_latest(it.suggested_last_order, run, run.product.markdown, it.next_launch)
  }

  claim if result is some(it) {
    it.as_planned == ending_of(run.product)
      and has_every_ending(it.outcomes, run, it.next_launch)
      and stops_in_time(it, run)
      and marks_down_in_time(it, run)
  }

  // Neither of the two choices on offer collides.
  claim if result is some(it) {
    every offer in [it.stop_earlier, it.mark_down] {
      if offer is some(ending) {
        would_clear(run, ending.last_order, ending.markdown, it.next_launch)
      }
    }
  }

  if run.is_finished() { return none }
  product = run.product
  next_launch = try plan.next_launch(product.block)
  outcomes = every_outcome(plan, run, next_launch)
  at_full_price = latest_last_order(run, 0, next_launch)

  // If the orders as they stand need no markdown, or are past saving by one, the markdown worth
  // comparing is the best that clears more orders than full price does.
  mark_down = if smallest_markdown(run, next_launch) is some(markdown) and markdown > 0 {
    some(Ending { ..ending_of(product), markdown })
  } else {
    best_of(outcomes.filter(it => it.ending.last_order > (at_full_price else 0)))?.ending
  }

  Comparison {
    next_launch,
    outcomes,
    as_planned: ending_of(product),
    suggested_last_order: latest_last_order(run, product.markdown, next_launch),
    stop_earlier: at_full_price.map(week => Ending { last_order: week, markdown: 0 }),
    mark_down,
  }
}

fn every_outcome(plan: Plan, run: Run, next_launch: Week) -> List<Outcome> {
  claim has_every_ending(result, run, next_launch)

  profit_as_planned = play(plan).profit()
  var outcomes = List<Outcome>()
  for last_order in run.product.block.launch..next_launch {
    invariant every it in outcomes { is_judged(it, run, next_launch) }

    if not run.may_stop_in(last_order) { continue }
    for done, markdown in markdowns {
      invariant every week in run.product.block.launch..last_order {
        not may_set(run, week) or has_each(outcomes, week, markdowns)
      }

      invariant has_each(outcomes, last_order, markdowns[..done])

      ending = Ending { last_order, markdown }
      season = play(ended(copy plan, run.product, ending))
      outcomes.push(Outcome {
        ending,
        run: season.run_of(run.product.id) else panic("the product is in the plan"),
        clears: clears(run, last_order, markdown, next_launch),
        gain: season.profit() - profit_as_planned,
      })
    }
  }

  outcomes
}

fn ended(take plan: Plan, product: Product, ending: Ending) -> Plan {
  claim any changed in result.products {
    is_ended(changed, product, ending.last_order, ending.markdown)
      and replaces(changed, old plan, result)
  }

  plan.put(with_ending(product, ending)) catch _ {
    panic("a last order that may move is free to go anywhere before the next launch")
  }

  plan
}

pub fn Comparison.outcome_of(self, ending: Ending) -> Outcome {
  claim result.ending == ending and @outcomes.has(result)

  @outcomes.first_where(outcome => outcome.ending == ending)
    else panic("every ending that may be set before the next launch has an outcome")
}

// This is the ending that gets the star.
pub fn Comparison.best(self) -> Outcome? {
  claim if result is some(best) {
    is_best(best, @outcomes)
  } else {
    every it in @outcomes { not it.clears }
  }

  best_of(@outcomes)
}

fn best_of(outcomes: [Outcome]) -> Outcome? {
  claim if result is some(best) {
    is_best(best, outcomes)
  } else {
    every it in outcomes { not it.clears }
  }

  top_earner(outcomes.filter(outcome => outcome.clears))
}

fn top_earner(outcomes: [Outcome]) -> Outcome? {
  outcomes.max_by(outcome => (outcome.gain, -outcome.ending.markdown, outcome.ending.last_order))
}

// What Resolve all gives a colliding tail. If no ending clears, one may still make it less costly.
fn Comparison.remedy(self) -> Outcome? {
  claim if any it in @outcomes { it.clears } {
    result is some(best) and is_best(best, @outcomes)
  } else if result is some(found) {
    helps_most(found, @outcomes)
  } else {
    every it in @outcomes { not it.run.ledger.has_delivery() or it.gain <= 0 }
  }

  if @best() is some(best) { return best }
  top_earner(@outcomes.filter(outcome => outcome.gain > 0 and outcome.run.ledger.has_delivery()))
}

// Gives each product whose tail still collides its remedy, if it has one. The earliest goes first,
// since its ending changes what the later ones sell.
pub fn clear_collisions(edit plan: Plan) {
  claim differs_only_in_endings(plan, old plan)

  for product in plan.products.sorted_by(product => product.block.launch) {
    if plan.next_launch(product.block) is none { continue }
    season = play(plan)
    run = season.run_of(product.id) else panic("the product is in the plan")
    if not season.runs.any(launch => still_collides(run, launch)) { continue }
    remedy = compare(plan, run)?.remedy() else continue
    spec before = plan
    plan = ended(plan, product, remedy.ending)
    proof stays_within_endings(old plan, before, plan, product)
  }
}
