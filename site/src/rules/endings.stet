// The ways to end a product's run: when to stop ordering, and how far to mark the leftovers down.
import ./ledger { forecast, has_one_forecast, is_forecast }
import ./plan { Plan }
import ./product { Block, Markdown, Product, Week, markdowns }
import ./season { Run, play }

pub data Ending { last_order: Week, markdown: Markdown }

pub fn ending_of(product: Product) -> Ending {
  claim is_ended(product, product, result.last_order, result.markdown)

  Ending { last_order: product.block.last_order, markdown: product.markdown }
}

pub fn with_ending(product: Product, ending: Ending) -> Product {
  claim is_ended(result, product, ending.last_order, ending.markdown)

  block = Block { ..product.block, last_order: ending.last_order }
  Product { ..product, block, markdown: ending.markdown }
}

// It has that last order and that markdown, and all else is as it was.
spec fn is_ended(changed: Product, product: Product, last_order: Int, markdown: Int) -> Bool {
  (was, block) = (product.block, changed.block)
  block.last_order == last_order
    and changed.markdown == markdown
    and (block.launch, block.first_facing, block.last_facing)
      == (was.launch, was.first_facing, was.last_facing)
    and Product { ..changed, block: was, markdown: product.markdown } == product
}

// It's the same product in the same room, with that ending.
spec fn is_rerun(rerun: Run, run: Run, last_order: Int, markdown: Int) -> Bool {
  rerun.room == run.room and is_ended(rerun.product, run.product, last_order, markdown)
}

// Whether the last unit would be gone before the week of the next launch.
fn clears(run: Run, last_order: Int, markdown: Markdown, next_launch: Week) -> Bool {
  claim not result or run.product.block.launch <= last_order < next_launch
  claim every rerun: Run {
    if is_rerun(rerun, run, last_order, markdown) and next_launch <= run.room.last_week {
      result == (rerun.gone() <= next_launch)
    }
  }

  if not (run.product.block.launch <= last_order < next_launch) { return false }
  changed = with_ending(run.product, Ending { last_order, markdown })
  ledger = forecast(changed, run.room)
  prove every rerun: Run {
    if is_forecast(rerun.ledger, changed, run.room) { rerun.ledger == ledger }
  } by {
    has_one_forecast(changed, run.room, rerun.ledger, ledger)
  }

  ledger.on_hand() == 0 and ledger.entries.all(entry => entry.week < next_launch)
}

// The latest last order that clears before the next launch, or none if even one order is too many.
pub fn latest_last_order(run: Run, markdown: Markdown, next_launch: Week) -> Week? {
  claim if result is some(week) { clears(run, week, markdown, next_launch) }
  claim every week: Week {
    not clears(run, week, markdown, next_launch) or week <= (result else 0)
  }

  for week in reverse run.product.block.launch..next_launch {
    if clears(run, week, markdown, next_launch) { return week }
  }

  none
}

// The smallest markdown that clears before the next launch, if the orders stay as they are.
pub fn smallest_markdown(run: Run, next_launch: Week) -> Markdown? {
  spec last_order = run.product.block.last_order
  claim if result is some(markdown) { clears(run, last_order, markdown, next_launch) }
  claim every markdown: Markdown {
    not clears(run, last_order, markdown, next_launch)
      or (result is some(found) and found <= markdown)
  }

  markdowns.first_where(
    markdown => clears(run, run.product.block.last_order, markdown, next_launch)
  )
}

// What would come of one ending. The gain is for the whole shelf, against the plan as it stands,
// since leftovers cost later products their sales.
pub data Outcome { ending: Ending, run: Run, clears: Bool, gain: Int }

// Every ending for a product that has a launch after it, and the ones worth pointing out.
pub data Comparison {
  next_launch: Week,
  // There's one for each last order before the next launch, with each markdown.
  outcomes: List<Outcome>,
  as_planned: Ending,
  // This is for the product's own markdown, while `stop_earlier` is at full price.
  suggested_last_order: Week?,
  stop_earlier: Ending?,
  mark_down: Ending?,
}

// Returns none if nothing launches on the product's facings after it.
pub fn compare(plan: Plan, run: Run) -> Comparison? {
  claim result?.next_launch == plan.next_launch(run.product.block)
  claim if result is some(it) {
    it.suggested_last_order == latest_last_order(run, run.product.markdown, it.next_launch)
  }

  product = run.product
  next_launch = try plan.next_launch(product.block)
  outcomes = every_outcome(plan, run, next_launch)
  at_full_price = latest_last_order(run, 0, next_launch)

  // If the orders as they stand need no markdown, or are past saving by one, the markdown worth
  // comparing is the best that clears more orders than full price does.
  mark_down = if smallest_markdown(run, next_launch) is some(markdown) and markdown > 0 {
    some(Ending { ..ending_of(product), markdown })
  } else {
    best_of(outcomes.filter(it => it.ending.last_order > (at_full_price else 0)))?.ending
  }

  Comparison {
    next_launch,
    outcomes,
    as_planned: ending_of(product),
    suggested_last_order: latest_last_order(run, product.markdown, next_launch),
    stop_earlier: at_full_price.map(week => Ending { last_order: week, markdown: 0 }),
    mark_down,
  }
}

fn every_outcome(plan: Plan, run: Run, next_launch: Week) -> List<Outcome> {
  profit_as_planned = play(plan).profit()
  var outcomes = List<Outcome>()
  for last_order in run.product.block.launch..next_launch {
    for markdown in markdowns {
      ending = Ending { last_order, markdown }
      season = play(ended(copy plan, run.product, ending))
      outcomes.push(Outcome {
        ending,
        run: season.run_of(run.product.id) else panic("the product is in the plan"),
        clears: clears(run, last_order, markdown, next_launch),
        gain: season.profit() - profit_as_planned,
      })
    }
  }

  outcomes
}

fn ended(take plan: Plan, product: Product, ending: Ending) -> Plan {
  plan.put(with_ending(product, ending)) catch _ {
    panic("a block is free to grow until the next launch")
  }

  plan
}

pub fn Comparison.outcome_of(self, ending: Ending) -> Outcome {
  @outcomes.first_where(outcome => outcome.ending == ending)
    else panic("every ending before the next launch has an outcome")
}

pub fn Comparison.best(self) -> Outcome? { best_of(@outcomes) }

// The ending that earns most, among those that clear. A tie goes to the smaller markdown, and then
// to the later order.
fn best_of(outcomes: [Outcome]) -> Outcome? {
  outcomes
    .filter(outcome => outcome.clears)
    .max_by(outcome => (outcome.gain, -outcome.ending.markdown, outcome.ending.last_order))
}

// Gives each product whose tail collides its best ending, if it has one that clears. The earliest
// goes first, since its ending changes what the later ones sell.
pub fn clear_collisions(edit plan: Plan) {
  for product in plan.products.sorted_by(product => product.block.launch) {
    next_launch = plan.next_launch(product.block) else continue
    run = play(plan).run_of(product.id) else panic("the product is in the plan")
    if run.gone() <= next_launch { continue }
    best = compare(plan, run)?.best() else continue
    plan = ended(plan, product, best.ending)
  }
}
