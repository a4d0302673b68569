// What happens when a plan is carried out. A product keeps its facings until its stock is gone, so
// a launch that comes too soon has to wait for them. It sells less meanwhile, which can leave it
// with a longer tail of its own.
import ./ledger {
  Entry, Ledger, Room, Tally, forecast, has_one_forecast, is_forecast, profit_of,
  pulls_all_or_nothing, shows_its_figures,
}
import ./plan { Figures, Plan, Shelf, follows, has_its_past, keeps_the_past, was_free }
import ./product { Closed, Facing, Product, Week }

part specs/season
part lemmas/season

// One product's time on the shelf.
pub type Run { pub readonly product: Product, pub readonly room: Room, pub readonly ledger: Ledger }
  claim @room.free_from.size == @product.block.width()
  claim every week in @room.free_from { week >= @product.block.launch }
  claim @room.bears_out(@product) and is_forecast(@ledger, @product, @room)

// The first week in which it no longer needs its facings.
pub fn Run.gone(self) -> Int {
  claim result > @product.block.last_order
  claim every week in @product.block.last_order + 1..=@room.last_week {
    (@stock_in(week) > 0) == (week < result)
  }

  @product.block.launch + @ledger.entries.size
}

pub fn Run.holds(self, facing: Int, week: Int) -> Bool {
  claim not result
    or (@product.block.has_facing(facing) and @product.block.launch <= week < @gone())

  block = @product.block
  free_from = @room.free_from.get(facing - block.first_facing) else return false
  block.has_facing(facing) and free_from <= week < @gone()
}

// The stock on a week's first morning, once any delivery has come.
pub fn Run.stock_in(self, week: Int) -> Int {
  claim match @ledger.entries.get(week - @product.block.launch) {
    some(entry) => result == entry.sold + entry.written_off + entry.closing
    none => result == 0
  }

  @ledger.entry_for(week).map(entry => entry.opening + entry.delivered) else 0
}

pub fn Run.tally(self, through_week: Int) -> Tally { @ledger.tally(through_week, @product.cost) }

// Its totals for the whole season, closed weeks included.
pub fn Run.totals(self) -> Tally { @tally(@room.last_week) }

// The figures that would close a week just as it's forecast, if it has orders or stock then.
pub fn Run.forecast_figures(self, week: Int) -> Figures? {
  entry = try @ledger.entry_for(week)
  markdown = @product.markdown_in(week)
  Figures { id: @product.id, cases: entry.cases, sold: entry.sold, markdown }
}

pub fn Run.has_stopped(self) -> Bool { @product.block.has_stopped(@room.closed) }

// It has no stock, and its last order can't move, so no ending would change anything.
pub fn Run.is_finished(self) -> Bool {
  claim result
    == (@product.block.last_order < @room.closed and @through(@room.closed).last()?.closing == 0)

  @has_stopped() and @tally(@room.closed).on_hand == 0
}

pub fn Run.may_stop_in(self, week: Int) -> Bool { @product.block.may_stop_in(week, @room.closed) }

// The runs are in the order of their launches.
pub data Season { shelf: Shelf, closed: Closed, runs: List<Run> }

pub fn play(plan: Plan) -> Season {
  spec runs = result.runs
  claim is_permutation(runs.map(run => run.product), plan.products)
  claim every i in 1..runs.size {
    runs[i - 1].product.block.launch <= runs[i].product.block.launch
  }

  // A run doesn't end while it has stock, unless the season does.
  claim every run in runs { run.ledger.on_hand() == 0 or run.gone() > plan.shelf.weeks }

  // Nothing takes a facing from an earlier product whose run isn't over, so none is held twice.
  claim takes_turns(runs)

  // Each product has all of its facings for its whole run, but for those that it's waiting for.
  claim every i, run in runs { keeps_its_space(run, runs[..i]) }

  // Each one's forecast is for this shelf, and for the very facings that the others leave it.
  claim is_season_of(result, plan)

  products = plan.products.sorted_by(product => product.block.launch)
  var runs_so_far = List<Run>()
  for done, product in products {
    invariant runs_so_far.map(run => run.product) == products[..done]

    // In this order the next launch is close by, so the whole plan needn't be searched for it.
    next: read Product? =
      products[done + 1..].first_where(other => follows(other.block, product.block))
    prove next?.block.launch == plan.next_launch(product.block)
    runs_so_far.push(run_after(runs_so_far, product, next?.block.launch, plan))
  }

  Season { shelf: plan.shelf, closed: plan.closed, runs: runs_so_far }
}

fn run_after(earlier: [Run], product: Product, next_launch: Week?, plan: Plan) -> Run {
  proved require plan.products.has(product)
  proved require every run in earlier {
    plan.products.has(run.product) and run.room.closed == plan.closed
  }

  proved require every run in earlier {
    run.product.block.launch < product.block.launch
      or not run.product.block.shares_facings(product.block)
  }

  claim result.product == product and result.room.next_launch == next_launch
  claim result.ledger.on_hand() == 0 or result.gone() > plan.shelf.weeks
  claim every run in earlier { waits_for(result, run) }
  claim keeps_its_space(result, earlier)
  claim has_its_room(result, earlier, plan.shelf, plan.closed)

  (block, shelf) = (product.block, plan.shelf)
  free_from =
    List.filled_by(block.width(), i => free_week(earlier, block.first_facing + i, block.launch))
  room = Room {
    free_from,
    depth: u8(shelf.depth),
    last_week: shelf.weeks,
    closed: plan.closed,
    next_launch,
    pull_limit: shelf.pull_limit,
  }

  prove every age, actual in product.actuals {
    if actual.cases > 0 {
      any from in room.free_from { from <= block.launch + age }
    }
  } by {
    had_its_facing(plan, product, earlier, room.free_from, block.launch + age)
  }

  Run { product, room, ledger: forecast(product, room) }
}

// The first week, from `launch` on, in which none of the earlier products needs this facing.
fn free_week(earlier: [Run], facing: Int, launch: Int) -> Int {
  claim result >= launch
  claim every run in earlier {
    not run.product.block.has_facing(facing) or run.gone() <= result
  }

  claim result == launch or any run in earlier {
    run.product.block.has_facing(facing) and run.gone() == result
  }

  var week = launch
  for run in earlier {
    if run.product.block.has_facing(facing) { week = max(week, run.gone()) }
  }

  week
}

pub fn Season.run_of(self, id: Int) -> Run? {
  claim if result is some(run) {
    @runs.has(run) and run.product.id == id
  } else {
    every run in @runs { run.product.id != id }
  }

  @runs.first_where(run => run.product.id == id)
}

pub fn Season.tally(self, through_week: Int) -> Tally {
  claim result.delivered == @runs.sum(run => run.through(through_week).sum(it => it.delivered))
  claim result.sold == @runs.sum(run => run.through(through_week).sum(it => it.sold))
  claim result.written_off == @runs.sum(run => run.through(through_week).sum(it => it.written_off))
  claim result.missed == @runs.sum(run => run.through(through_week).sum(it => it.missed))
  claim result.profit == @runs.sum(run => profit_of(run.through(through_week), run.product.cost))

  var total = Tally()
  for run in @runs { total = total.plus(run.tally(through_week)) }
  total
}

pub fn Season.profit(self) -> Int {
  claim result == @runs.sum(run => profit_of(run.through(@shelf.weeks), run.product.cost))

  @tally(@shelf.weeks).profit
}

// One product still has stock when another launches on some of its facings.
pub data Collision { tail: Run, launch: Run }

// They're in the order of the launches that they hit.
pub fn Season.collisions(self) -> List<Collision> {
  claim every tail in @runs {
    every launch in @runs {
      not collides(tail, launch) or result.has(Collision { tail, launch })
    }
  }

  claim every found in result {
    @runs.has(found.tail) and @runs.has(found.launch) and collides(found.tail, found.launch)
  }

  var found = List<Collision>()
  for launch in @runs {
    for tail in @runs {
      if collides(tail, launch) { found.push(Collision { tail, launch }) }
    }
  }

  found
}

// These are the ones in the page's list. The others lie wholly in closed weeks.
pub fn Season.open_collisions(self) -> List<Collision> {
  claim result == @collisions().filter(it => it.last_week() > it.tail.room.closed)

  @collisions().filter(it => still_collides(it.tail, it.launch))
}

pub fn still_collides(tail: Run, launch: Run) -> Bool {
  collides(tail, launch) and min(tail.gone(), launch.gone()) - 1 > tail.room.closed
}

pub fn collides(tail: Run, launch: Run) -> Bool {
  // The tail has stock on the morning of the launch. This is for two runs of one season.
  spec first = tail.product.block
  spec second = launch.product.block
  claim if not first.overlaps(second) and second.launch <= tail.room.last_week {
    result == (first.shares_facings(second) and tail.stock_in(second.launch) > 0)
  }

  follows(launch.product.block, tail.product.block) and tail.gone() > launch.product.block.launch
}

pub fn Collision.first_week(self) -> Int { @launch.product.block.launch }

pub fn Collision.last_week(self) -> Int { min(@tail.gone(), @launch.gone()) - 1 }

pub fn Collision.first_facing(self) -> Int {
  max(@tail.product.block.first_facing, @launch.product.block.first_facing)
}

pub fn Collision.last_facing(self) -> Int {
  min(@tail.product.block.last_facing, @launch.product.block.last_facing)
}

// How many units are still there on the morning of the launch.
pub fn Collision.leftovers(self) -> Int { @tail.tally(@first_week() - 1).on_hand }
