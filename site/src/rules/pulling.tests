// A and B are those of `waiting_pair`. With a limit of 0, A ends weeks 5 to 8 with 21, 12, 5 and 0
// units.
import json
import ./endings { Ending, compare, with_ending }
import ./fixtures {
  block, closed_as_forecast, closed_with, lettered, plan_of, pulling_plan, run_of, waiting_pair,
  with_limit,
}
import ./plan { Plan }
import ./product { Block, Product }
import ./resolution { resolve }
import ./season { Run, play }

// Each week in which some of A is pulled, with the number of units.
fn pulls(plan: Plan) -> List<(Int, Int)> {
  run_of(plan, 1).ledger.entries.filter(it => it.pulled > 0).map(it => (it.week, it.pulled))
}

// The week of B's first delivery, with its cases.
fn first_delivery(plan: Plan) -> (Int, Int)? {
  entry = try run_of(plan, 2).ledger.entries.first_where(it => it.cases > 0)
  (entry.week, entry.cases)
}

fn collision_weeks(plan: Plan) -> List<(Int, Int)> {
  play(plan).collisions().map(it => (it.first_week(), it.last_week()))
}

fn changed(take plan: Plan, product: Product) -> Plan {
  plan.put(product) catch _ { panic("that change is allowed") }
  plan
}

test "leftovers over the limit stay, and the launch waits for them" {
  for plan in [waiting_pair(0), waiting_pair(4)] {
    expect run_of(plan, 1).ledger.entries[4..].map(it => it.closing) == [21, 12, 5, 0]
    expect pulls(plan) == [] and first_delivery(plan)?.0 == 9 and play(plan).profit() == 14_400
  }
}

test "leftovers within the limit are pulled in the week before the launch, and no sooner" {
  for plan in [waiting_pair(12), waiting_pair(30), waiting_pair(999)] {
    expect pulls(plan) == [(6, 12)] and collision_weeks(plan) == []
    expect first_delivery(plan) == (7, 5)
    tally = play(plan).tally(12)
    expect (tally.delivered, tally.sold, tally.written_off, tally.on_hand) == (252, 240, 12, 0)
    expect tally.profit == 17_760
  }
}

test "leftovers that are too many before the launch are pulled once they're few enough" {
  for plan in [waiting_pair(11), waiting_pair(5)] {
    expect pulls(plan) == [(7, 5)] and collision_weeks(plan) == [(7, 7)]
    expect first_delivery(plan) == (8, 4) and play(plan).profit() == 16_280
  }
}

test "the pull follows the next launch, and there's none without one" {
  sooner = changed(waiting_pair(30), lettered(2, 6, 8))
  expect pulls(sooner) == [(5, 21)] and play(sooner).profit() == 15_960

  aside = changed(sooner, Product { ..lettered(2, 6, 8), block: block(6, 8, 3, 4) })
  expect pulls(aside) == [] and play(aside).profit() == 20_160
}

test "what goes out of date isn't counted against the limit" {
  plan = plan_of([Product { ..lettered(1, 1, 4), fade: 50, shelf_life: 4 }, lettered(2, 5, 7)])
  enough = with_limit(plan, 12)
  week = run_of(enough, 1).ledger.entries[5]
  expect (week.opening - week.sold, week.written_off) == (17, 17) and pulls(enough) == [(6, 12)]
  expect first_delivery(enough) == (7, 3) and play(enough).profit() == 7160

  too_low = with_limit(plan, 11)
  expect pulls(too_low) == [] and first_delivery(too_low) is none and play(too_low).profit() == 4480
}

test "the advice counts pulled units as cleared" {
  expect compare(waiting_pair(0), run_of(waiting_pair(0), 1))?.suggested_last_order == 4

  plan = waiting_pair(12)
  comparison = compare(plan, run_of(plan, 1)) else panic("B follows A")
  expect comparison.suggested_last_order == 6
  star = Ending { last_order: 5, markdown: 30 }
  expect comparison.best().map(it => (it.ending, it.gain)) == (star, 1140)
  expect pulls(changed(plan, with_ending(lettered(1, 1, 5), star))) == []
  expect resolve(plan).after == plan
}

test "the limit reads back, unless it's out of range" {
  saved = json.encode(waiting_pair(12))
  expect json.try_decode<Plan>(saved) == waiting_pair(12)
  for bad in ["-1", "1.5", "1000"] {
    expect json.try_decode<Plan>(saved.replace(`"pull_limit":12`, `"pull_limit":` + bad)) is none
  }
}

// Weeks 1 to 5 go as forecast, and leave A with 21 units for week 6.
fn after_week_6(limit: Int, sold: Int) -> Plan {
  closed_with(closed_as_forecast(waiting_pair(limit), 5), [(0, sold)])
}

fn profits(plan: Plan) -> (Int, Int) { (play(plan).profit(), play(plan).tally(plan.closed).profit) }

test "the stock that real sales leave is pulled in the same way" {
  expect pulls(after_week_6(12, 11)) == [(6, 10)]
    and profits(after_week_6(12, 11)) == (18_160, 9520)
  expect pulls(after_week_6(12, 8)) == [(7, 6)] and profits(after_week_6(12, 8)) == (16_080, 10_480)
  expect run_of(after_week_6(12, 11), 1).is_finished()
}

test "closing each week as forecast pulls just what was forecast" (seed: u32) {
  var plan = pulling_plan(seed)
  for week in 1..=12 {
    forecast = play(plan).tally(week)
    plan = closed_as_forecast(plan, 1)
    expect play(plan).tally(week) == forecast
  }
}

test "a closed week keeps its pull, whatever becomes of the limit or the next launch" {
  plan = after_week_6(12, 11)
  var alone = copy plan
  alone.remove(2)
  for later in [with_limit(plan, 0), changed(plan, lettered(2, 10, 12)), alone] {
    expect pulls(later) == [(6, 10)] and profits(later).1 == 9520
    expect json.try_decode<Plan>(json.encode(later)) == later
  }
}

test "a higher limit or an earlier launch pulls only in open weeks, until one is reopened" {
  var raised = with_limit(after_week_6(0, 9), 12)
  expect pulls(raised) == [(7, 5)]
  raised.reopen_week()
  expect pulls(raised) == [(6, 12)]

  sooner = changed(closed_as_forecast(waiting_pair(30), 5), lettered(2, 6, 8))
  expect pulls(sooner) == [(6, 12)]
}

test "a product pulled in the last closed week can be ordered for longer, and pulled again" {
  var plan = closed_as_forecast(changed(waiting_pair(30), lettered(2, 6, 8)), 5)
  plan.put(lettered(2, 7, 9))
  a = run_of(plan, 1).product
  plan.put(Product { ..a, block: Block { ..a.block, last_order: 6 } })

  // Week 6 starts with nothing, and needs 9 + 10 units, which is 2 cases.
  expect pulls(plan) == [(5, 21), (6, 15)] and collision_weeks(plan) == []
  expect json.try_decode<Plan>(json.encode(plan)) == plan
}

test "a plan with figures for stock that was pulled is unreadable" {
  saved = json.encode(closed_with(after_week_6(0, 9), [(0, 7)]))
  good = `"sold":9,"markdown":0,"pull_limit":0`
  for (limit, is_readable) in [(11, true), (12, false), (-1, false)] {
    edited = saved.replace(good, `"sold":9,"markdown":0,"pull_limit":` + "{limit}")
    expect (json.try_decode<Plan>(edited) is not none) == is_readable
  }
}
