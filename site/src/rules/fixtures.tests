// Small products for tests, with numbers that are easy to follow by hand.
import random
import time
import ./plan { Figures, Plan, Shelf }
import ./product { Block, Markdown, Product, markdowns }
import ./pulling { PullLimit }
import ./season { Run, play }

pub fn block(launch: Int, last_order: Int, first_facing: Int, last_facing: Int) -> Block {
  Block.between(launch, last_order, first_facing, last_facing) else panic("that isn't a block")
}

// With all of its facings, it sells 40, 20, 10, 5, 3, 1, 1 and then 0 units a week.
pub fn snack(id: Int, at: Block) -> Product {
  Product {
    id,
    name: "Snack {id}",
    flavor: :matcha,
    block: at,
    case_size: 12,
    launch_sales: 40,
    fade: 50,
    shelf_life: 6,
    price: 200,
    cost: 120,
    lift: 50,
  }
}

// Products 1, 2 and 3 are A, B and C. They share two facings, and sell 40, 30, 23, 17… a week.
pub fn lettered(id: Int, launch: Int, last_order: Int) -> Product {
  name = ["A", "B", "C"][id - 1]
  Product { ..snack(id, block(launch, last_order, 1, 2)), name, fade: 25, lift: 40 }
}

pub fn small_shelf() -> Shelf {
  start = time.Date.of(2027, 3, 2) else panic("that's a date")
  Shelf { start, weeks: 12, facings: 6, depth: 5 }
}

pub fn plan_of(products: [Product]) -> Plan {
  var plan = Plan(small_shelf())
  for product in products {
    plan.put(product) catch _ { panic("the products don't fit") }
  }

  plan
}

pub fn run_of(plan: Plan, id: Int) -> Run { play(plan).run_of(id) else panic("no such product") }

// A is ordered in weeks 1 to 4, and B in weeks 7 to 9. They don't collide, and earn ¥18,240.
pub fn pair() -> Plan { plan_of([lettered(1, 1, 4), lettered(2, 7, 9)]) }

pub fn with_limit(take plan: Plan, pull_limit: PullLimit) -> Plan {
  plan.set_shelf(Shelf { ..plan.shelf, pull_limit }) catch _ { panic("the limit is free") }
  plan
}

// A is ordered for a week longer than in `pair`. With a limit of 0, B waits until week 9, and they
// earn ¥14,400.
pub fn waiting_pair(limit: PullLimit) -> Plan {
  with_limit(plan_of([lettered(1, 1, 5), lettered(2, 7, 9)]), limit)
}

// What the closing form would be filled in with.
fn filled_in(plan: Plan) -> List<Figures> {
  play(plan).runs.filter_map(run => run.forecast_figures(plan.closed + 1))
}

// Closes the next few weeks. Each has A's cases and units sold, and the rest go as forecast.
pub fn closed_with(take plan: Plan, weeks: [(Int, Int)]) -> Plan {
  for (cases, sold) in weeks {
    figures = filled_in(plan).map(it => if it.id == 1 { Figures { ..it, cases, sold } } else { it })
    plan.close_week(figures) catch _ { panic("those figures are impossible") }
  }

  plan
}

// A sells as forecast for two weeks, and then slows down. It has 25 units left after week 4.
pub const slowing: List<(Int, Int)> = [
  (5, 40), (2, 30), (2, 15), (1, 10), (0, 7), (0, 3), (0, 2), (0, 13),
]

pub fn closed_as_forecast(take plan: Plan, weeks: Int) -> Plan {
  for _ in 0..weeks {
    plan.close_week(filled_in(plan)) catch _ { panic("the forecast is possible") }
  }

  plan
}

pub type Small = Int where 1 <= it <= 6

// A generated Product mostly has numbers at the ends of their ranges. These are more like a shop's,
// so that stock both sells and expires within a few weeks.
pub data Typical {
  case_size: Small,
  sales: Small,
  fade: Small,
  shelf_life: Small,
  lift: Small,
  markdown: Markdown,
}

pub fn Typical.product(self, id: Int, at: Block) -> Product {
  Product {
    ..snack(id, at),
    case_size: @case_size * 4,
    launch_sales: (@sales - 1) * 17,
    fade: @fade * 9,
    shelf_life: @shelf_life,
    price: 199,
    lift: (@lift - 1) * 15,
    markdown: @markdown,
  }
}

// Generated blocks would seldom meet on a full-size shelf, so these are kept to a small one.
pub data Placing {
  launch: Small,
  is_late: Bool,
  weeks: Small,
  facing: Small,
  width: Small,
  product: Product,
}

pub fn crowded_plan(placings: [Placing]) -> Plan {
  var plan = Plan(small_shelf())
  for id, placing in placings {
    launch = placing.launch + if placing.is_late { 6 } else { 0 }
    last_facing = min(placing.facing + placing.width - 1, 6)
    at = block(launch, launch + placing.weeks - 1, placing.facing, last_facing)
    plan.put(Product { ..placing.product, id, block: at, actuals: [] }) catch _ { continue }
  }

  plan
}

// A shelf of many small blocks, with numbers like a shop's, so that tails hold up launches whose
// own tails hold up others. Some products are free, which makes their endings tie.
pub fn busy_plan(seed: u32) -> Plan {
  var rng = random.new(seed)
  var plan = Plan(Shelf { ..small_shelf(), depth: 1 + rng.below(8) })
  for id in 1..=12 {
    (launch, facing) = (1 + rng.below(12), 1 + rng.below(6))
    at = block(launch, min(launch + rng.below(3), 12), facing, min(facing + rng.below(3), 6))
    price = 37 * rng.below(7)
    plan.put(Product {
      ..snack(id, at),
      case_size: 1 + rng.below(30),
      launch_sales: rng.below(50),
      fade: rng.below(70),
      shelf_life: 1 + rng.below(10),
      price,
      cost: rng.below(price + 1),
      lift: 20 * rng.below(5),
      markdown: markdowns[rng.below(6)] * rng.below(2),
    }) catch _ {
      continue
    }
  }

  plan
}

// A busy plan whose limit is enough for some of its tails, and not for others.
pub fn pulling_plan(seed: u32) -> Plan { with_limit(busy_plan(seed), 1 + seed % 20) }

// A busy plan with some weeks closed, on figures and markdowns that are often far from the
// forecast. Its own markdowns and guesses change along the way, and if it pulls, so does its limit.
pub fn lived_plan(seed: u32, pulls: Bool = false) -> Plan {
  var rng = random.new(seed)
  var plan = busy_plan(seed)
  for week in 1..=1 + rng.below(12) {
    figures = play(plan).runs.filter_map(run => {
      entry = try run.ledger.entry_for(week)
      can_come = entry.facings > 0 and week <= run.product.block.last_order
      cases = if can_come { rng.below(entry.cases * 2 + 2) } else { 0 }
      sold = min(rng.below(entry.sold * 3 + 2), entry.opening + cases * run.product.case_size)
      markdown = if week > run.product.block.last_order { markdowns[rng.below(6)] } else { 0 }
      Figures { id: run.product.id, cases, sold, markdown }
    })

    plan.close_week(figures) catch _ { panic("those figures are possible") }

    product = plan.products[rng.below(plan.products.size)]
    changed = Product { ..product, markdown: markdowns[rng.below(6)], launch_sales: rng.below(50) }
    plan.put(changed) catch _ { panic("those numbers are free") }
    if pulls { plan = with_limit(plan, rng.below(30)) }
  }

  plan
}
