// A slow, plain version of the whole shelf, written from README.md, and the tests that compare the
// rules with it. The rules follow one product at a time, while this goes a week at a time, hands
// the facings over one by one, and keeps each delivery apart. It shares only `demand` with them.
import random
import ./bays { bays_in, waiting_in }
import ./endings { Ending, clear_collisions, compare }
import ./fixtures { Placing, busy_plan, crowded_plan, lived_plan, pulling_plan, with_limit }
import ./plan { Plan }
import ./product { Block, Product }
import ./pulling { PullLimit }
import ./resolution { resolve }
import ./season { Season, play }

data Account {
  product: Product,
  batches: List<Int> = [],
  delivered: Int = 0,
  sold: Int = 0,
  written_off: Int = 0,
  // Each week in which it was pulled, with the number of units.
  pulls: List<(Int, Int)> = [],
  missed: Int = 0,
  profit: Int = 0,
  // What was sold and expected in each closed week that counts toward the pace.
  evidence: List<(Int, Int)> = [],
  // The last week in which it needed its space.
  last_week: Int = 0,
}

data Story {
  accounts: List<Account>,
  // For each week, the id of the product on each facing.
  holders: List<List<Int?>> = [],
  // Each has the ids of the tail and the launch, and the units that are left over.
  collisions: List<(Int, Int, Int)> = [],
}

fn Account.needs_space(self, week: Int) -> Bool {
  @product.block.launch <= week <= @product.block.last_order or @batches.sum() > 0
}

fn meet(a: Block, b: Block) -> Bool {
  max(a.first_facing, b.first_facing) <= min(a.last_facing, b.last_facing)
}

// The plan gives only the shelf, and the number of weeks that are closed.
fn act_out(plan: Plan, products: [Product]) -> Story {
  shelf = plan.shelf
  in_order = products.sorted_by(product => product.block.launch)
  var story = Story { accounts: in_order.map(product => Account { product }) }
  var holders = List<Int?>.filled(shelf.facings, none)
  for week in 1..=shelf.weeks {
    for launch in in_order.filter(product => product.block.launch == week) {
      for tail in story.accounts.filter(it => meet(it.product.block, launch.block)) {
        left = tail.batches.sum()
        if left > 0 { story.collisions.push((tail.product.id, launch.id, left)) }
      }
    }

    for account in story.accounts.filter(it => not it.needs_space(week)) {
      for edit holder in holders {
        if holder == account.product.id { holder = none }
      }
    }

    for edit account in story.accounts {
      if not account.needs_space(week) { continue }
      for facing in account.product.block.first_facing..=account.product.block.last_facing {
        if holders[facing - 1] is none { holders[facing - 1] = account.product.id }
      }

      facings = holders.count(holder => holder == account.product.id)
      account.trade(week, facings, shelf.depth, is_closed: week <= plan.closed)

      block = copy account.product.block
      is_in_the_way =
        in_order.any(it => meet(it.block, block) and block.launch < it.block.launch <= week + 1)
      if week <= plan.closed {
        account.pull(week, account.product.actuals[week - block.launch].pull_limit)
      } else if is_in_the_way {
        account.pull(week, shelf.pull_limit)
      }
    }

    story.holders.push(holders)
  }

  story
}

fn Account.pace(self) -> Int {
  if @evidence.is_empty() { return 100 }
  recent = @evidence.reversed()[..min(@evidence.size, 2)]
  (sold, expected) = (recent.sum(it => it.0), recent.sum(it => it.1))
  var pace = 25
  while pace < 400 and (pace * 10 + 5) * expected <= sold * 1000 { pace += 1 }
  pace
}

fn Account.trade(edit self, week: Int, facings: Int, depth: Int, is_closed: Bool) {
  product = copy @product
  is_ordering = week <= product.block.last_order
  real = if is_closed { some(product.actuals[week - product.block.launch]) } else { none }
  pace = if is_closed { 100 } else { @pace() }
  demand = product.demand(week, facings, pace)
  @missed += product.demand(week, product.block.width(), pace) - demand
  @last_week = week

  var delivery = 0
  lacking = demand + facings * depth - @batches.sum()
  while is_ordering and delivery < lacking { delivery += product.case_size }
  if real is some(it) { delivery = it.cases * product.case_size }
  @batches.push(delivery)
  @delivered += delivery

  markdown = real?.markdown else if is_ordering { 0 } else { product.markdown }
  price = product.price - (product.price * markdown).ceil_div(100)
  var sold = 0
  for edit batch in @batches {
    taken = min(batch, (real?.sold else demand) - sold)
    batch -= taken
    sold += taken
  }

  ran_short = @batches.sum() == 0 and sold < demand
  if is_closed and demand > 0 and not ran_short { @evidence.push((sold, demand)) }

  stale = if @batches.size == product.shelf_life { @batches.remove(0) } else { 0 }
  @sold += sold
  @written_off += stale
  @profit += sold * (price - product.cost) - stale * product.cost
}

fn Account.pull(edit self, week: Int, limit: Int) {
  left = @batches.sum()
  if left == 0 or left > limit { return }
  @batches.fill(0)
  @pulls.push((week, left))
  @written_off += left
  @profit -= left * @product.cost
}

fn Story.profit(self) -> Int { @accounts.sum(account => account.profit) }

fn Story.has_collision(self, id: Int) -> Bool { @collisions.any(it => it.0 == id) }

// The ids of each tail and launch that both need their space in some open week.
fn Story.listed(self, closed: Int) -> List<(Int, Int)> {
  lasting = @accounts.filter(it => it.last_week > closed).map(it => it.product.id)
  @collisions.map(it => (it.0, it.1)).filter(it => lasting.has(it.0) and lasting.has(it.1))
}

fn Story.delivers(self, id: Int) -> Bool {
  @accounts.any(it => it.product.id == id and it.delivered > 0)
}

// Each check below is made on every kind of plan.
type Kind = busy | with_closed_weeks | with_a_limit | with_both

fn generated(kind: Kind, seed: u32) -> Plan {
  match kind {
    :busy => busy_plan(seed)
    :with_closed_weeks => lived_plan(seed)
    :with_a_limit => pulling_plan(seed)
    :with_both => lived_plan(seed, pulls: true)
  }
}

// Stet gives a slow test only 200 inputs, so each input stands for several plans.
fn batch(kind: Kind, seed: u32) -> List<Plan> {
  var rng = random.new(seed)
  List.filled_by(20, _ => generated(kind, u32(rng.below(u32.max_value()))))
}

test "a season goes as it does in the model" (seed: u32) {
  for plan in batch(each(Kind.all), seed) { check_season(plan) }
}

test "a season with extreme numbers goes as it does in the model, with any limit or none" (
  placings: List<Placing>,
  limit: PullLimit,
) {
  check_season(with_limit(crowded_plan(placings), each(0, limit)))
}

fn check_season(plan: Plan) {
  (season, story) = (play(plan), act_out(plan, plan.products))
  expect season.runs.map(run => run.product) == story.accounts.map(it => it.product)
  for i, it in story.accounts {
    tally = season.runs[i].tally(plan.shelf.weeks)
    expect (tally.delivered, tally.sold, tally.written_off, tally.on_hand)
      == (it.delivered, it.sold, it.written_off, it.batches.sum())
    expect (tally.missed, tally.profit) == (it.missed, it.profit)
    expect season.runs[i].ledger.pace() == it.pace()
    pulls = season.runs[i].ledger.entries.filter(entry => entry.pulled > 0)
    expect pulls.map(entry => (Int(entry.week), Int(entry.pulled))) == it.pulls
  }

  expect season.profit() == story.profit()
  expect season.collisions().map(it => (it.tail.product.id, it.launch.product.id, it.leftovers()))
    == story.collisions
  expect season.open_collisions().map(it => (it.tail.product.id, it.launch.product.id))
    == story.listed(plan.closed)
  for i, holders in story.holders { check_picture(season, i + 1, holders) }
}

// Each product's stock is put out a facing at a time, and it waits for those that it hasn't got.
fn check_picture(season: Season, week: Int, holders: [Int?]) {
  var expected = holders.map(holder => (holder, 0)), waiting = List<(Int, Int)>()
  for run in season.runs {
    var stock = run.stock_in(week)
    for edit facing in expected {
      if facing.0 != run.product.id { continue }
      facing.1 = min(stock, season.shelf.depth)
      stock -= facing.1
    }

    lacking = run.product.block.width() - holders.count(holder => holder == run.product.id)
    if run.product.block.launch <= week < run.gone() and lacking > 0 {
      waiting.push((run.product.id, lacking))
    }
  }

  expect bays_in(season, week)
      .flat_map(bay => bay.units.map(units => (bay.holder?.product.id, units)))
    == expected
  expect waiting_in(season, week).map(((run, lacking)) => (run.product.id, lacking)) == waiting
}

fn reordered(products: [Product], id: Int, ending: Ending) -> List<Product> {
  var changed = products.map(it => it)
  for edit product in changed {
    if product.id != id { continue }
    product.block = Block { ..product.block, last_order: ending.last_order }
    product.markdown = ending.markdown
  }

  changed
}

// Each ending that may be set up to the next launch, with whether it clears and what it gains.
// There are none if no launch follows, or the product is finished.
fn try_endings(plan: Plan, products: [Product], product: Product) -> List<(Ending, Bool, Int)> {
  later = products
    .map(it => it.block)
    .filter(it => it.launch > product.block.launch and meet(it, product.block))
  next_launch = later.map(it => it.launch).min() else return []
  is_fixed = product.block.last_order < plan.closed
  told = act_out(plan, products)
  if is_fixed and told.accounts.any(it => it.product == product and is_sold_out(it, plan.closed)) {
    return []
  }

  as_planned = told.profit()
  var tried = List<(Ending, Bool, Int)>()
  for last_order in product.block.launch..next_launch {
    if last_order != product.block.last_order and (is_fixed or last_order < plan.closed) {
      continue
    }

    for markdown in 0..=50 by 10 {
      ending = Ending { last_order, markdown }
      story = act_out(plan, reordered(products, product.id, ending))
      clears = story.delivers(product.id) and not story.has_collision(product.id)
      tried.push((ending, clears, story.profit() - as_planned))
    }
  }

  tried
}

// Once the season is over, what's on hand has no open week to show in.
fn is_sold_out(account: Account, closed: Int) -> Bool {
  account.last_week <= closed and account.batches.sum() == 0
}

fn winner(tried: [(Ending, Bool, Int)]) -> Ending? { richest(tried.filter(it => it.1)) }

fn richest(take finalists: List<(Ending, Bool, Int)>) -> Ending? {
  most = try finalists.map(it => it.2).max()
  finalists.retain(it => it.2 == most)
  least_off = try finalists.map(it => it.0.markdown).min()
  (try finalists.last_where(it => it.0.markdown == least_off)).0
}

test "every ending comes out as it does in the model" (seed: u32) {
  for plan in batch(each(Kind.all), seed) { check_endings(plan) }
}

fn check_endings(plan: Plan) {
  for run in play(plan).runs {
    tried = try_endings(plan, plan.products, run.product)
    comparison = compare(plan, run) else {
      expect tried.is_empty()
      continue
    }

    expect comparison.outcomes.map(it => (it.ending, it.clears, it.gain)) == tried
    expect comparison.best()?.ending == winner(tried)
    clearing = tried.filter(it => it.1).map(it => it.0)
    expect comparison.stop_earlier == clearing.last_where(it => it.markdown == 0)
    expect comparison.suggested_last_order
      == clearing.last_where(it => it.markdown == run.product.markdown)?.last_order
    for outcome in comparison.outcomes {
      expect outcome.run.product == reordered([run.product], run.product.id, outcome.ending)[0]
    }
  }
}

test "Resolve all gives each tail in the list the model's best ending, in turn" (seed: u32) {
  for plan in batch(each(Kind.all), seed) { check_turns(plan) }
}

fn check_turns(take plan: Plan) {
  var expected = copy plan.products
  for product in plan.products.sorted_by(it => it.block.launch) {
    if not act_out(plan, expected).listed(plan.closed).any(it => it.0 == product.id) { continue }
    tried = try_endings(plan, expected, product)
    helpful = tried.filter(
      it => it.2 > 0 and act_out(plan, reordered(expected, product.id, it.0)).delivers(product.id)
    )
    best = winner(tried) else richest(helpful) else continue
    expected = reordered(expected, product.id, best)
  }

  clear_collisions(edit plan)
  expect plan.products == expected
}

test "each product that Resolve all changes is still delivered" (seed: u32) {
  before = busy_plan(seed)
  var plan = copy before
  clear_collisions(edit plan)
  for account in act_out(plan, plan.products).accounts {
    expect before.products.has(account.product) or account.delivered > 0
  }
}

test "Resolve all's harms are those of the model" (seed: u32) {
  for plan in batch(each(Kind.all), seed) { check_harms(plan) }
}

fn check_harms(plan: Plan) {
  found = resolve(plan)
  (was, now) = (act_out(plan, plan.products), act_out(plan, found.after.products))
  known = was.collisions.flat_map(it => [(it.0, it.1), (it.1, it.0)])
  fresh = now.collisions.map(it => (it.0, it.1)).filter(pair => not known.has(pair))
  lost =
    now.accounts.map(it => it.product.id).filter(id => was.delivers(id) and not now.delivers(id))

  expect found.gain == now.profit() - was.profit()
  expect found.new_collisions.map(it => (it.tail.product.id, it.launch.product.id)) == fresh
  expect found.undelivered.map(run => run.product.id) == lost
  expect found.does_harm() == (now.profit() < was.profit() or fresh.size + lost.size > 0)
}

// The tests above are only as good as their plans, so those below see that the hard cases come up.
fn hundred_plans(kind: Kind) -> List<Plan> {
  List.filled_by(100, seed => generated(kind, u32(seed)))
}

test "busy plans often have a tail from a launch that had to wait, and endings that tie" {
  plans = hundred_plans(:busy)
  expect plans.count(
    plan => play(plan).collisions().any(it => it.tail.ledger.entries[0].facings == 0)
  ) >= 10
  expect plans.count(plan => plan.products.any(product => {
    gains = try_endings(plan, plan.products, product).filter(it => it.1).map(it => it.2)
    gains.count(gain => gain == gains.max()) > 1
  })) >= 10
}

test "plans with closed weeks often have a pace, a past collision and a fixed last order" {
  seasons = hundred_plans(:with_closed_weeks).map(play)
  expect seasons.count(it => it.runs.any(run => 25 < run.ledger.pace() < 100)) >= 10
  expect seasons.count(it => it.collisions().size > it.open_collisions().size) >= 10
  expect seasons.count(
    it => it.open_collisions().any(found => found.tail.product.block.last_order < it.closed)
  ) >= 10
}

test "plans with a limit often have a pull that's in time for the launch, and one that's too late" {
  stories = hundred_plans(:with_a_limit).map(it => act_out(it, it.products))
  for is_late in [false, true] {
    expect stories.count(
      story => story.accounts.any(
        it => not it.pulls.is_empty() and story.has_collision(it.product.id) == is_late
      )
    ) >= 10
  }
}

test "plans with a limit and closed weeks often have a pull in a closed week" {
  seasons = hundred_plans(:with_both).map(play)
  expect seasons.count(
    season => season.runs.any(
      run => run.ledger.entries.any(it => it.pulled > 0 and it.week <= season.closed)
    )
  ) >= 10
}
