// What the claims in season.stet mean: the rules about the shelf's space, stated apart from the
// code.
part of season

// Stock is never left with nowhere to stand.
pub proof fn stock_has_a_facing(run: Run, week: Week) {
  require run.stock_in(week) > 0
  claim any facing: Facing { run.holds(facing, week) }

  if run.room.free_from.find_where(from => from <= week) is some(i) {
    prove run.holds(run.product.block.first_facing + i, week)
  }
}

spec fn Run.through(self, week: Int) -> [Entry] { @ledger.through(week) }

spec fn takes_turns(runs: [Run]) -> Bool {
  every later in 0..runs.size {
    every earlier in 0..later { waits_for(runs[later], runs[earlier]) }
  }
}

spec fn waits_for(later: Run, earlier: Run) -> Bool {
  every facing in earlier.product.block.first_facing..=earlier.product.block.last_facing {
    every week in 1..earlier.gone() { not later.holds(facing, week) }
  }
}

spec fn keeps_its_space(run: Run, earlier: [Run]) -> Bool {
  every facing in run.product.block.first_facing..=run.product.block.last_facing {
    every week in run.product.block.launch..run.gone() {
      run.holds(facing, week) or any other in earlier {
        other.product.block.has_facing(facing) and week < other.gone()
      }
    }
  }
}

pub spec fn is_season_of(season: Season, plan: Plan) -> Bool {
  runs = season.runs
  season.shelf == plan.shelf
    and season.closed == plan.closed
    and (every product in plan.products {
      any run in runs { run.product == product }
    })
    and every run in runs {
      plan.products.has(run.product)
        and has_its_room(run, runs, plan.shelf, plan.closed)
        and run.room.next_launch == plan.next_launch(run.product.block)
    }
}

spec fn has_its_room(run: Run, runs: [Run], shelf: Shelf, closed: Closed) -> Bool {
  block = run.product.block
  run.room.depth == shelf.depth
    and run.room.last_week == shelf.weeks
    and run.room.pull_limit == shelf.pull_limit
    and run.room.closed == closed
    and every i, week in run.room.free_from {
      is_free_from(week, runs, block.first_facing + i, block.launch)
    }
}

// A launch gets a facing as soon as everything that launched on it before has gone.
spec fn is_free_from(week: Int, runs: [Run], facing: Int, launch: Int) -> Bool {
  (every run in runs { not run.is_ahead(facing, launch) or run.gone() <= week })
    and (week == launch or any run in runs { run.is_ahead(facing, launch) and run.gone() == week })
}

spec fn Run.is_ahead(self, facing: Int, launch: Int) -> Bool {
  @product.block.has_facing(facing) and @product.block.launch < launch
}

// A collision is marked just where the tail and the launch both need a facing.
pub proof fn marks_the_contested_cells(collision: Collision, week: Week, facing: Facing) {
  require collides(collision.tail, collision.launch)

  spec is_marked = collision.first_week() <= week <= collision.last_week()
    and collision.first_facing() <= facing <= collision.last_facing()
  claim is_marked == (collision.tail.needs(facing, week) and collision.launch.needs(facing, week))
}

spec fn Run.needs(self, facing: Int, week: Int) -> Bool {
  @product.block.has_facing(facing) and @product.block.launch <= week < @gone()
}

// Good stock is never thrown away for nothing. In an open week, a pull takes no more than the
// limit, comes only once the orders are over and a launch needs the space, and frees that space at
// once.
pub proof fn pulls_only_to_make_way(plan: Plan, season: Season, run: Run, age: Size) {
  spec entry = run.ledger.entries[age]

  require is_season_of(season, plan) and season.runs.has(run) and age < run.ledger.entries.size
  require entry.week > plan.closed and entry.pulled > 0

  claim entry.pulled <= min(plan.shelf.pull_limit, entry.written_off)
  claim any other in plan.products {
    other.block.shares_facings(run.product.block)
      and run.product.block.last_order < other.block.launch <= entry.week + 1
  }

  claim run.gone() == entry.week + 1

  pulls_all_or_nothing(run.product, run.room, run.ledger, age)
}

// The past is fixed. Every change to a plan but reopening is proved to keep its past, and then each
// product has the same facings and figures in every week that was closed.
pub proof fn closed_weeks_stay(
  before: Plan,
  was: Season,
  run: Run,
  plan: Plan,
  now: Season,
  rerun: Run,
  week: Week,
) {
  require keeps_the_past(plan, before) and week <= before.closed
  require is_season_of(was, before) and was.runs.has(run)
  require is_season_of(now, plan) and now.runs.has(rerun)
  require rerun.product.id == run.product.id

  claim every facing: Facing { rerun.holds(facing, week) == run.holds(facing, week) }
  claim rerun.results_in(week) == run.results_in(week)

  if run.product.block.launch <= week or rerun.product.block.launch <= week {
    frees_the_same_facings(before, was, run, plan, now, rerun, week)
    keeps_its_figures(run, rerun, week)
  }
}

spec data Results {
  facings: Int,
  delivered: Int,
  sold: Int,
  price: Int,
  written_off: Int,
  pulled: Int,
  profit: Int,
}

spec fn Run.results_in(self, week: Int) -> Results? {
  entry = @ledger.entries.get(week - @product.block.launch) else return none
  Results {
    facings: entry.facings,
    delivered: entry.delivered,
    sold: entry.sold,
    price: entry.price,
    written_off: entry.written_off,
    pulled: entry.pulled,
    profit: profit_of([entry], @product.cost),
  }
}
