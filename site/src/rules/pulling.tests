// A and B are those of `waiting_pair`. With no limit, A ends weeks 5 to 8 with 21, 12, 5 and 0
// units.
import json
import ./endings { Ending, compare, with_ending }
import ./fixtures { block, lettered, plan_of, waiting_pair, with_limit }
import ./plan { Plan }
import ./product { Product }
import ./resolution { resolve }
import ./season { Run, play }

fn run_of(plan: Plan, id: Int) -> Run { play(plan).run_of(id) else panic("that's in the plan") }

// Each week in which some of A is pulled, with the number of units.
fn pulls(plan: Plan) -> List<(Int, Int)> {
  run_of(plan, 1).ledger.entries.filter(it => it.pulled > 0).map(it => (it.week, it.pulled))
}

// The week of B's first delivery, with its cases.
fn first_delivery(plan: Plan) -> (Int, Int)? {
  entry = try run_of(plan, 2).ledger.entries.first_where(it => it.cases > 0)
  (entry.week, entry.cases)
}

fn collision_weeks(plan: Plan) -> List<(Int, Int)> {
  play(plan).collisions().map(it => (it.first_week(), it.last_week()))
}

fn changed(take plan: Plan, product: Product) -> Plan {
  plan.put(product) catch _ { panic("that change is allowed") }
  plan
}

test "leftovers over the limit stay, and the launch waits for them" {
  for plan in [waiting_pair(0), waiting_pair(4)] {
    expect run_of(plan, 1).ledger.entries[4..].map(it => it.closing) == [21, 12, 5, 0]
    expect pulls(plan) == [] and first_delivery(plan)?.0 == 9 and play(plan).profit() == 14_400
  }
}

test "leftovers within the limit are pulled in the week before the launch, and no sooner" {
  for plan in [waiting_pair(12), waiting_pair(30), waiting_pair(999)] {
    expect pulls(plan) == [(6, 12)] and collision_weeks(plan) == []
    expect first_delivery(plan) == (7, 5)
    tally = play(plan).tally(12)
    expect (tally.delivered, tally.sold, tally.written_off, tally.on_hand) == (252, 240, 12, 0)
    expect tally.profit == 17_760
  }
}

test "those that are too many then are pulled once they're few enough" {
  for plan in [waiting_pair(11), waiting_pair(5)] {
    expect pulls(plan) == [(7, 5)] and collision_weeks(plan) == [(7, 7)]
    expect first_delivery(plan) == (8, 4) and play(plan).profit() == 16_280
  }
}

test "the pull follows the next launch, and there's none without one" {
  sooner = changed(waiting_pair(30), lettered(2, 6, 8))
  expect pulls(sooner) == [(5, 21)] and play(sooner).profit() == 15_960

  aside = changed(sooner, Product { ..lettered(2, 6, 8), block: block(6, 8, 3, 4) })
  expect pulls(aside) == [] and play(aside).profit() == 20_160
}

test "what goes out of date isn't counted against the limit" {
  plan = plan_of([Product { ..lettered(1, 1, 4), fade: 50, shelf_life: 4 }, lettered(2, 5, 7)])
  enough = with_limit(plan, 12)
  week = run_of(enough, 1).ledger.entries[5]
  expect (week.opening - week.sold, week.written_off) == (17, 17) and pulls(enough) == [(6, 12)]
  expect first_delivery(enough) == (7, 3) and play(enough).profit() == 7160

  too_low = with_limit(plan, 11)
  expect pulls(too_low) == [] and first_delivery(too_low) is none and play(too_low).profit() == 4480
}

test "the advice counts pulled units as cleared" {
  expect compare(waiting_pair(0), run_of(waiting_pair(0), 1))?.suggested_last_order == 4

  plan = waiting_pair(12)
  comparison = compare(plan, run_of(plan, 1)) else panic("B follows A")
  expect comparison.suggested_last_order == 6
  star = Ending { last_order: 5, markdown: 30 }
  expect comparison.best().map(it => (it.ending, it.gain)) == (star, 1140)
  expect pulls(changed(plan, with_ending(lettered(1, 1, 5), star))) == []
  expect resolve(plan).after == plan
}

test "the limit reads back, unless it's out of range" {
  saved = json.encode(waiting_pair(12))
  expect json.try_decode<Plan>(saved) == waiting_pair(12)
  for bad in ["-1", "1.5", "1000"] {
    expect json.try_decode<Plan>(saved.replace(`"pull_limit":12`, `"pull_limit":` + bad)) is none
  }
}
