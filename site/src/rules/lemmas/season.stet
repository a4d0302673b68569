// Steps toward the proofs in season.stet. They state no rule of their own.
part of season

// A run's room depends only on what launched before it, and on the next launches, so no later
// product's ending can move it.
pub proof fn keeps_its_room(
  shelf: Shelf,
  closed: Closed,
  ours: [Run],
  theirs: [Run],
  our: Run,
  their: Run,
) {
  spec block = our.product.block

  require ours.has(our) and theirs.has(their)
  require their.product.block.launch == block.launch
  require their.product.block.first_facing == block.first_facing
  require their.product.block.last_facing == block.last_facing
  require every run in ours { has_its_room(run, ours, shelf, closed) }
  require every run in theirs { has_its_room(run, theirs, shelf, closed) }
  require launches_again(ours, theirs, block.launch) and launches_again(theirs, ours, block.launch)
  require our.room.next_launch == their.room.next_launch
  require every a in ours {
    every b in theirs {
      a.product != b.product or a.room.next_launch == b.room.next_launch
    }
  }

  claim our.room == their.room

  decreases block.launch

  prove every a in ours {
    every b in theirs {
      if a.product == b.product and a.product.block.launch < block.launch { a.gone() == b.gone() }
    }
  } by {
    keeps_its_room(shelf, closed, ours, theirs, a, b)
    has_one_forecast(a.product, a.room, a.ledger, b.ledger)
  }

  prove every i, week in our.room.free_from { week == their.room.free_from[i] }
}

spec fn launches_again(runs: [Run], others: [Run], before: Int) -> Bool {
  every run in runs {
    run.product.block.launch >= before or any other in others { other.product == run.product }
  }
}

// A facing that the figures show to be free in a closed week is free in the product's room too.
proof fn had_its_facing(plan: Plan, product: Product, earlier: [Run], free_from: [Int], week: Int) {
  spec block = product.block

  require block.launch <= week <= plan.closed and free_from.size == block.width()
  require every run in earlier {
    plan.products.has(run.product) and run.room.closed == plan.closed
  }

  require every i, from in free_from {
    is_free_from(from, earlier, block.first_facing + i, block.launch)
  }

  require any facing in block.first_facing..=block.last_facing {
    was_free(plan.products, facing, block.launch, week)
  }

  claim any from in free_from { from <= week }

  prove every facing in block.first_facing..=block.last_facing {
    if was_free(plan.products, facing, block.launch, week) {
      free_from[facing - block.first_facing] <= week
    }
  }
}

// In a closed week, the figures alone say which facings a run has.
proof fn goes_by_the_figures(plan: Plan, season: Season, run: Run, week: Int) {
  spec block = run.product.block

  require is_season_of(season, plan)
    and season.runs.has(run)
    and block.launch <= week <= plan.closed

  claim every i, from in run.room.free_from {
    (from <= week) == was_free(plan.products, block.first_facing + i, block.launch, week)
  }

  prove every other in season.runs {
    (other.gone() <= week) == (other.product.unrecorded_week() <= week)
  }
}

proof fn frees_the_same_facings(
  before: Plan,
  was: Season,
  run: Run,
  plan: Plan,
  now: Season,
  rerun: Run,
  week: Week,
) {
  spec block = run.product.block

  require keeps_the_past(plan, before) and block.launch <= week <= before.closed
  require is_season_of(was, before) and was.runs.has(run)
  require is_season_of(now, plan) and now.runs.has(rerun)
  require has_its_past(rerun.product, run.product, before.closed)

  claim every i, from in run.room.free_from { (from <= week) == (rerun.room.free_from[i] <= week) }

  goes_by_the_figures(before, was, run, week)
  goes_by_the_figures(plan, now, rerun, week)
}

proof fn keeps_its_figures(run: Run, rerun: Run, week: Week) {
  spec age = week - run.product.block.launch

  require run.product.block.launch <= week <= run.room.closed <= rerun.room.closed
  require has_its_past(rerun.product, run.product, run.room.closed)
  require run.room.free_from.count(from => from <= week)
    == rerun.room.free_from.count(from => from <= week)

  claim rerun.results_in(week) == run.results_in(week)
  claim (week < rerun.gone()) == (week < run.gone())

  prove (week < rerun.gone()) == (week < run.gone())
  if week < run.gone() {
    prove run.product.actuals[..age] == rerun.product.actuals[..age]
    prove run.product.actuals[..age + 1] == rerun.product.actuals[..age + 1]
    prove run.product.actuals[age] == rerun.product.actuals[age]
    shows_its_figures(run.product, run.room, run.ledger, age)
    shows_its_figures(rerun.product, rerun.room, rerun.ledger, age)
  }
}
