import json
import random
import time
import ./endings { clear_collisions }
import ./fixtures {
  block, closed_as_forecast, closed_with, lettered, lived_plan, pair, plan_of, slowing, snack,
}
import ./plan { Figures, ImpossibleFigures, Plan, Refusal, Shelf }
import ./product { Product, markdowns }
import ./season { play }

fn first_product(plan: Plan) -> Product { plan.find(1) else panic("there's no A") }

test "closing every week as forecast changes no total, and then no week is left" {
  var plan = pair()
  for week in 1..=12 {
    expect plan.this_week() == week
    plan = closed_as_forecast(plan, 1)
    expect play(plan).tally(12) == play(pair()).tally(12)
  }

  expect plan.this_week() is none
  expect plan.close_week([]) fails ImpossibleFigures {}
}

test "the season's profit follows week 1's figures" {
  weeks = [(5, 20), (2, 24), (5, 60), (5, 0), (20, 200)]
  expect weeks.map(week => play(closed_with(pair(), [week])).profit())
    == [8640, 17_280, 23_040, 6040, 48_000]
}

test "impossible figures close nothing" {
  var plan = pair()
  a = Figures { id: 1, cases: 5, sold: 60, markdown: 0 }
  expect plan.close_week([Figures { ..a, sold: 61 }]) fails ImpossibleFigures {}
  expect plan.close_week([Figures { ..a, cases: 41_667 }]) fails ImpossibleFigures {}
  expect plan.close_week([]) fails ImpossibleFigures {}
  expect plan.close_week([
    a,
    Figures { id: 2, cases: 0, sold: 0, markdown: 0 },
  ]) fails ImpossibleFigures {}
  expect plan == pair()
  plan.close_week([Figures { id: 1, cases: 41_666, sold: 499_992, markdown: 0 }])
}

test "there's no delivery after the last order, or without a facing" {
  var plan = closed_with(pair(), slowing[..6])
  (a, b) = (
    Figures { id: 1, cases: 0, sold: 2, markdown: 0 },
    Figures { id: 2, cases: 0, sold: 0, markdown: 0 },
  )
  expect plan.close_week([Figures { ..a, cases: 1 }, b]) fails ImpossibleFigures {}
  expect plan.close_week([a, Figures { ..b, cases: 1 }]) fails ImpossibleFigures {}
  plan.close_week([a, b])
}

test "there's a markdown only after the last order" {
  var plan = closed_with(pair(), slowing[..3])
  a = Figures { id: 1, cases: 0, sold: 2, markdown: 10 }
  expect plan.close_week([a]) fails ImpossibleFigures {}
  plan.close_week([Figures { ..a, markdown: 0 }])
  plan.close_week([a])
  expect [4, 5, 6].map(week => first_product(plan).price_in(week)) == [200, 180, 200]
}

test "reopening a week gives the plan from before it was closed" {
  for closed in 1..=8 {
    var plan = closed_with(pair(), slowing[..closed])
    plan.reopen_week()
    expect plan == closed_with(pair(), slowing[..closed - 1])
  }
}

test "a launch that's closed locks some of its numbers, and leaves the others free" {
  var plan = closed_with(pair(), [(5, 20)])
  a = first_product(plan)
  for at in [block(2, 5, 1, 2), block(1, 4, 2, 2), block(1, 4, 1, 3)] {
    expect plan.put(Product { ..a, block: at }) fails Refusal.locked("A")
  }

  for changed in [
    Product { ..a, case_size: 6 }, Product { ..a, shelf_life: 7 }, Product { ..a, price: 201 },
    Product { ..a, cost: 119 }, Product { ..a, actuals: [] },
  ] {
    expect plan.put(changed) fails Refusal.locked("A")
  }

  expect plan.remove(1) fails Refusal.launched("A")
  plan.put(Product {
    ..a,
    name: "Z",
    flavor: :yuzu,
    launch_sales: 1,
    fade: 2,
    lift: 3,
    markdown: 40,
  })

  plan.remove(2)
}

test "a last order moves only from the last closed week or later, and only to such a week" {
  var plan = closed_with(pair(), slowing[..4])
  a = first_product(plan)
  expect plan.put(Product { ..a, block: block(1, 3, 1, 2) }) fails Refusal.early_last_order(4)
  for last_order in [6, 4] { plan.put(Product { ..a, block: block(1, last_order, 1, 2) }) }

  plan = closed_with(plan, [(0, 7)])
  for last_order in [3, 5, 6] {
    expect plan.put(Product {
      ..first_product(plan),
      block: block(1, last_order, 1, 2),
    }) fails Refusal.orders_over("A")
  }
}

test "no launch is added to a closed week, or moved into one" {
  var plan = closed_with(pair(), slowing[..2])
  for id in [2, 3] {
    expect plan.put(snack(id, block(2, 3, 3, 4))) fails Refusal.early_launch(2)
  }

  plan.put(snack(2, block(3, 3, 3, 4)))
}

test "the season keeps its first day and its closed weeks" {
  var plan = closed_with(plan_of([lettered(1, 1, 4)]), slowing[..6])
  shelf = copy plan.shelf
  start = time.Date.of(2027, 3, 9) else panic("that's a date")
  expect plan.set_shelf(Shelf { ..shelf, start }) fails Refusal.start_locked
  expect plan.set_shelf(Shelf { ..shelf, weeks: 5 }) fails Refusal.short_season(6)
  plan.set_shelf(Shelf { ..shelf, weeks: 6, facings: 2, depth: 9 })
}

test "closed weeks read back, unless they've been edited to break a rule" {
  plan = closed_with(pair(), slowing)
  saved = json.encode(plan)
  expect json.try_decode<Plan>(saved) == plan
  for (good, bad) in [
    (`"sold":40`, `"sold":61`),
    (`"sold":40`, `"sold":-1`),
    (`"cases":5,`, `"cases":5.5,`),
    (`"cases":5,`, `"cases":41667,`),
    (`"sold":40,"markdown":0`, `"sold":40,"markdown":10`),
    (`"cases":0,"sold":13`, `"cases":1,"sold":13`),
    // B has no facing in weeks 7 and 8.
    (`"cases":0,"sold":0`, `"cases":1,"sold":0`),
    // A would have figures for week 8, after its stock had gone.
    (
      `"sold":2,"markdown":0,"pull_limit":0},{"cases":0,"sold":13`,
      `"sold":15,"markdown":0,"pull_limit":0},{"cases":0,"sold":0`,
    ),
    (`"closed":8`, `"closed":7`),
    (`"closed":8`, `"closed":9`),
    (`,"closed":8`, ""),
  ] {
    expect saved.contains(good) and json.try_decode<Plan>(saved.replace(good, bad)) is none
  }

  empty = json.encode(plan_of([]))
  expect json.try_decode<Plan>(empty.replace(`"closed":0`, `"closed":13`)) is none
}

// Each closed week of each product, with its facings, deliveries, sales, price, waste and profit.
fn past_of(plan: Plan) -> List<List<Int>> {
  var rows = List<List<Int>>()
  for run in play(plan).runs {
    for it in run.ledger.entries.filter(entry => entry.week <= plan.closed) {
      profit = run.tally(it.week).profit
      held = [1, 2, 3, 4, 5, 6].filter(facing => run.holds(facing, it.week))
      rows.push(
        [run.product.id, it.week, it.delivered, it.sold, it.price, it.written_off, profit] + held
      )
    }
  }

  rows.sorted()
}

// Changes one thing about a product, with no regard for what's allowed.
fn tampered(product: Product, kind: Int, number: Int) -> Product {
  (at, step) = (product.block, number % 5 - 2)
  match kind {
    0 => Product { ..product, block: at.moved(step, 0) else at }
    1 => Product { ..product, block: at.moved(0, step) else at }
    2 => Product { ..product, block: at.grown(step, 0) else at }
    3 => Product { ..product, block: at.grown(0, step) else at }
    4 => Product { ..product, case_size: number }
    5 => Product { ..product, shelf_life: number }
    6 => Product { ..product, price: number }
    7 => Product { ..product, cost: number }
    8 => Product { ..product, launch_sales: number, fade: number, lift: number }
    9 => Product { ..product, markdown: markdowns[number % 6] }
    else => snack(100 + number, block(number % 12 + 1, 12, number % 6 + 1, number % 6 + 1))
  }
}

test "whatever is changed later, the closed weeks stay, and the plan can be read back" (seed: u32) {
  for pulls in [false, true] { check_the_past(lived_plan(seed, pulls: pulls), seed) }
}

fn check_the_past(take plan: Plan, seed: u32) {
  var rng = random.new(seed)
  past = past_of(plan)
  for _ in 0..30 {
    product =
      copy plan.products.get(rng.below(plan.products.size + 1)) else snack(99, block(1, 1, 1, 1))
    shelf = Shelf {
      ..plan.shelf,
      weeks: 6 + rng.below(10),
      depth: 1 + rng.below(9),
      pull_limit: rng.below(30),
    }

    match rng.below(12) {
      0 => plan.remove(product.id) catch _ { continue }
      1 => plan.set_shelf(shelf) catch _ { continue }
      2 => clear_collisions(edit plan)
      else => plan.put(tampered(product, rng.below(11), 1 + rng.below(50))) catch _ { continue }
    }

    expect past_of(plan) == past
  }

  expect json.try_decode<Plan>(json.encode(plan)) == plan
}

// The page wrote this before weeks could be closed.
const older_plan = `{"shelf":{"start":"2027-03-02","weeks":12,"facings":6,"depth":5},"products":[`
  + `{"id":1,"name":"A","flavor":"matcha","block":{"launch":1,"last_order":4,"first_facing":1,`
  + `"last_facing":2},"case_size":12,"launch_sales":40,"fade":25,"shelf_life":6,"price":200,`
  + `"cost":120,"lift":40,"markdown":0}]}`

expect json.try_decode<Plan>(older_plan) == plan_of([lettered(1, 1, 4)])

// The page wrote this before leftovers could be pulled.
const plan_without_limit = `{"shelf":{"start":"2027-03-02","weeks":12,"facings":6,"depth":5},`
  + `"products":[{"id":1,"name":"A","flavor":"matcha","block":{"launch":1,"last_order":4,`
  + `"first_facing":1,"last_facing":2},"case_size":12,"launch_sales":40,"fade":25,"shelf_life":6,`
  + `"price":200,"cost":120,"lift":40,"markdown":0,"actuals":[{"cases":5,"sold":40,"markdown":0},`
  + `{"cases":2,"sold":30,"markdown":0},{"cases":2,"sold":15,"markdown":0},`
  + `{"cases":1,"sold":10,"markdown":0},{"cases":0,"sold":7,"markdown":0},`
  + `{"cases":0,"sold":3,"markdown":0},{"cases":0,"sold":2,"markdown":0}]},{"id":2,"name":"B",`
  + `"flavor":"matcha","block":{"launch":7,"last_order":9,"first_facing":1,"last_facing":2},`
  + `"case_size":12,"launch_sales":40,"fade":25,"shelf_life":6,"price":200,"cost":120,"lift":40,`
  + `"markdown":0,"actuals":[{"cases":0,"sold":0,"markdown":0}]}],"closed":7}`

expect json.try_decode<Plan>(plan_without_limit) == closed_with(pair(), slowing[..7])
