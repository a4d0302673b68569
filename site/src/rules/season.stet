// What happens when a plan is carried out. A product keeps its facings until its stock is gone, so
// a launch that comes too soon has to wait for them. It sells less meanwhile, which can leave it
// with a longer tail of its own.
import ./ledger { Entry, Ledger, Room, Tally, forecast, has_one_forecast, is_forecast, profit_of }
import ./plan { Plan, Shelf, follows }
import ./product { Facing, Product, Week }

// One product's time on the shelf.
pub type Run { pub readonly product: Product, pub readonly room: Room, pub readonly ledger: Ledger }
  claim @room.free_from.size == @product.block.width()
  claim every week in @room.free_from { week >= @product.block.launch }
  claim is_forecast(@ledger, @product, @room)

// The first week in which it no longer needs its facings.
pub fn Run.gone(self) -> Int {
  claim result > @product.block.last_order
  claim every week in @product.block.last_order + 1..=@room.last_week {
    (@stock_in(week) > 0) == (week < result)
  }

  @product.block.launch + @ledger.entries.size
}

pub fn Run.holds(self, facing: Int, week: Int) -> Bool {
  claim not result
    or (@product.block.has_facing(facing) and @product.block.launch <= week < @gone())

  block = @product.block
  free_from = @room.free_from.get(facing - block.first_facing) else return false
  block.has_facing(facing) and free_from <= week < @gone()
}

// Stock is never left with nowhere to stand.
pub proof fn stock_has_a_facing(run: Run, week: Week) {
  require run.stock_in(week) > 0
  claim any facing: Facing { run.holds(facing, week) }

  if run.room.free_from.find_where(from => from <= week) is some(i) {
    prove run.holds(run.product.block.first_facing + i, week)
  }
}

// The stock on a week's first morning, once any delivery has come.
pub fn Run.stock_in(self, week: Int) -> Int {
  claim match @ledger.entries.get(week - @product.block.launch) {
    some(entry) => result == entry.sold + entry.written_off + entry.closing
    none => result == 0
  }

  @ledger.entry_for(week).map(entry => entry.opening + entry.delivered) else 0
}

pub fn Run.tally(self, through_week: Int) -> Tally { @ledger.tally(through_week, @product.cost) }

spec fn Run.through(self, week: Int) -> [Entry] { @ledger.through(week) }

// The runs are in the order of their launches.
pub data Season { shelf: Shelf, runs: List<Run> }

pub fn play(plan: Plan) -> Season {
  spec runs = result.runs
  claim is_permutation(runs.map(run => run.product), plan.products)
  claim every i in 1..runs.size {
    runs[i - 1].product.block.launch <= runs[i].product.block.launch
  }

  // A run doesn't end while it has stock, unless the season does.
  claim every run in runs { run.ledger.on_hand() == 0 or run.gone() > plan.shelf.weeks }

  // Nothing takes a facing from an earlier product whose run isn't over, so none is held twice.
  claim takes_turns(runs)

  // Each product has all of its facings for its whole run, but for those that it's waiting for.
  claim every i, run in runs { keeps_its_space(run, runs[..i]) }

  // Each one's forecast is for this shelf, and for the very facings that the others leave it.
  claim is_season_of(result, plan)

  products = plan.products.sorted_by(product => product.block.launch)
  var runs_so_far = List<Run>()
  for done, product in products {
    invariant runs_so_far.map(run => run.product) == products[..done]

    runs_so_far.push(run_after(runs_so_far, product, plan.shelf))
  }

  Season { shelf: plan.shelf, runs: runs_so_far }
}

spec fn takes_turns(runs: [Run]) -> Bool {
  every later in 0..runs.size {
    every earlier in 0..later { waits_for(runs[later], runs[earlier]) }
  }
}

spec fn waits_for(later: Run, earlier: Run) -> Bool {
  every facing in earlier.product.block.first_facing..=earlier.product.block.last_facing {
    every week in 1..earlier.gone() { not later.holds(facing, week) }
  }
}

spec fn keeps_its_space(run: Run, earlier: [Run]) -> Bool {
  every facing in run.product.block.first_facing..=run.product.block.last_facing {
    every week in run.product.block.launch..run.gone() {
      run.holds(facing, week) or any other in earlier {
        other.product.block.has_facing(facing) and week < other.gone()
      }
    }
  }
}

pub spec fn is_season_of(season: Season, plan: Plan) -> Bool {
  runs = season.runs
  season.shelf == plan.shelf
    and (every product in plan.products {
      any run in runs { run.product == product }
    })
    and every run in runs {
      plan.products.has(run.product) and has_its_room(run, runs, plan.shelf)
    }
}

spec fn has_its_room(run: Run, runs: [Run], shelf: Shelf) -> Bool {
  block = run.product.block
  run.room.depth == shelf.depth
    and run.room.last_week == shelf.weeks
    and every i, week in run.room.free_from {
      is_free_from(week, runs, block.first_facing + i, block.launch)
    }
}

// A launch gets a facing as soon as everything that launched on it before has gone.
spec fn is_free_from(week: Int, runs: [Run], facing: Int, launch: Int) -> Bool {
  (every run in runs { not run.is_ahead(facing, launch) or run.gone() <= week })
    and (week == launch or any run in runs { run.is_ahead(facing, launch) and run.gone() == week })
}

spec fn Run.is_ahead(self, facing: Int, launch: Int) -> Bool {
  @product.block.has_facing(facing) and @product.block.launch < launch
}

fn run_after(earlier: [Run], product: Product, shelf: Shelf) -> Run {
  claim result.product == product
  claim result.ledger.on_hand() == 0 or result.gone() > shelf.weeks
  claim every run in earlier { waits_for(result, run) }
  claim keeps_its_space(result, earlier)
  claim if every run in earlier {
    run.product.block.launch < product.block.launch
      or not run.product.block.shares_facings(product.block)
  } {
    has_its_room(result, earlier, shelf)
  }

  block = product.block
  free_from =
    List.filled_by(block.width(), i => free_week(earlier, block.first_facing + i, block.launch))
  room = Room { free_from, depth: u8(shelf.depth), last_week: shelf.weeks }
  Run { product, room, ledger: forecast(product, room) }
}

// The first week, from `launch` on, in which none of the earlier products needs this facing.
fn free_week(earlier: [Run], facing: Int, launch: Int) -> Int {
  claim result >= launch
  claim every run in earlier {
    not run.product.block.has_facing(facing) or run.gone() <= result
  }

  claim result == launch or any run in earlier {
    run.product.block.has_facing(facing) and run.gone() == result
  }

  var week = launch
  for run in earlier {
    if run.product.block.has_facing(facing) { week = max(week, run.gone()) }
  }

  week
}

pub fn Season.run_of(self, id: Int) -> Run? {
  claim if result is some(run) {
    @runs.has(run) and run.product.id == id
  } else {
    every run in @runs { run.product.id != id }
  }

  @runs.first_where(run => run.product.id == id)
}

pub fn Season.tally(self, through_week: Int) -> Tally {
  claim result.delivered == @runs.sum(run => run.through(through_week).sum(it => it.delivered))
  claim result.sold == @runs.sum(run => run.through(through_week).sum(it => it.sold))
  claim result.written_off == @runs.sum(run => run.through(through_week).sum(it => it.written_off))
  claim result.missed == @runs.sum(run => run.through(through_week).sum(it => it.missed))
  claim result.profit == @runs.sum(run => profit_of(run.through(through_week), run.product.cost))

  var total = Tally()
  for run in @runs { total = total.plus(run.tally(through_week)) }
  total
}

pub fn Season.profit(self) -> Int {
  claim result == @runs.sum(run => profit_of(run.through(@shelf.weeks), run.product.cost))

  @tally(@shelf.weeks).profit
}

// One product still has stock when another launches on some of its facings.
pub data Collision { tail: Run, launch: Run }

// They're in the order of the launches that they hit.
pub fn Season.collisions(self) -> List<Collision> {
  claim every tail in @runs {
    every launch in @runs {
      not collides(tail, launch) or result.has(Collision { tail, launch })
    }
  }

  claim every found in result {
    @runs.has(found.tail) and @runs.has(found.launch) and collides(found.tail, found.launch)
  }

  var found = List<Collision>()
  for launch in @runs {
    for tail in @runs {
      if collides(tail, launch) { found.push(Collision { tail, launch }) }
    }
  }

  found
}

pub fn collides(tail: Run, launch: Run) -> Bool {
  // The tail has stock on the morning of the launch. This is for two runs of one season.
  spec first = tail.product.block
  spec second = launch.product.block
  claim if not first.overlaps(second) and second.launch <= tail.room.last_week {
    result == (first.shares_facings(second) and tail.stock_in(second.launch) > 0)
  }

  follows(launch.product.block, tail.product.block) and tail.gone() > launch.product.block.launch
}

pub fn Collision.first_week(self) -> Int { @launch.product.block.launch }

pub fn Collision.last_week(self) -> Int { min(@tail.gone(), @launch.gone()) - 1 }

pub fn Collision.first_facing(self) -> Int {
  max(@tail.product.block.first_facing, @launch.product.block.first_facing)
}

pub fn Collision.last_facing(self) -> Int {
  min(@tail.product.block.last_facing, @launch.product.block.last_facing)
}

// A collision is marked just where the tail and the launch both need a facing.
pub proof fn marks_the_contested_cells(collision: Collision, week: Week, facing: Facing) {
  require collides(collision.tail, collision.launch)

  spec is_marked = collision.first_week() <= week <= collision.last_week()
    and collision.first_facing() <= facing <= collision.last_facing()
  claim is_marked == (collision.tail.needs(facing, week) and collision.launch.needs(facing, week))
}

spec fn Run.needs(self, facing: Int, week: Int) -> Bool {
  @product.block.has_facing(facing) and @product.block.launch <= week < @gone()
}

// How many units are still there on the morning of the launch.
pub fn Collision.leftovers(self) -> Int { @tail.tally(@first_week() - 1).on_hand }

// A run's room depends only on what launched before it, so nothing that's changed later can move
// it.
pub proof fn keeps_its_room(shelf: Shelf, ours: [Run], theirs: [Run], our: Run, their: Run) {
  spec block = our.product.block

  require ours.has(our) and theirs.has(their)
  require their.product.block.launch == block.launch
  require their.product.block.first_facing == block.first_facing
  require their.product.block.last_facing == block.last_facing
  require every run in ours { has_its_room(run, ours, shelf) }
  require every run in theirs { has_its_room(run, theirs, shelf) }
  require launches_again(ours, theirs, block.launch) and launches_again(theirs, ours, block.launch)

  claim our.room == their.room

  decreases block.launch

  prove every a in ours {
    every b in theirs {
      if a.product == b.product and a.product.block.launch < block.launch { a.gone() == b.gone() }
    }
  } by {
    keeps_its_room(shelf, ours, theirs, a, b)
    has_one_forecast(a.product, a.room, a.ledger, b.ledger)
  }

  prove every i, week in our.room.free_from { week == their.room.free_from[i] }
}

spec fn launches_again(runs: [Run], others: [Run], before: Int) -> Bool {
  every run in runs {
    run.product.block.launch >= before or any other in others { other.product == run.product }
  }
}
