import ./fixtures { Small, Typical, block, lettered, snack }

const two_free_facings = Room { free_from: [1, 1], depth: 5, last_week: 12 }

// Each week's cases, units sold, units written off and closing stock.
fn movements(ledger: Ledger) -> List<(Int, Int, Int, Int)> {
  ledger.entries.map(entry => (entry.cases, entry.sold, entry.written_off, entry.closing))
}

test "orders cover the sales and the display, and the leftovers make a tail" {
  // Week 1 needs 40 + 10 units, which is 5 cases. Week 2 needs 20 + 10, and has 20.
  ledger = forecast(snack(1, block(1, 2, 1, 2)), two_free_facings)
  expect movements(ledger) == [(5, 40, 0, 20), (1, 20, 0, 12), (0, 10, 0, 2), (0, 2, 0, 0)]
}

test "what's left at the end of its shelf life is written off" {
  product = Product { ..snack(1, block(1, 3, 1, 2)), shelf_life: 3 }
  ledger = forecast(product, two_free_facings)
  expect movements(ledger)[2..] == [(1, 10, 0, 14), (0, 5, 0, 9), (0, 3, 6, 0)]
  expect ledger.tally(3, 120) == Tally { delivered: 84, sold: 70, on_hand: 14, profit: 70 * 80 }
  expect ledger.tally(12, 120)
    == Tally { delivered: 84, sold: 78, written_off: 6, profit: 78 * 80 - 6 * 120 }
}

test "a markdown sells the leftovers sooner, for less" {
  product = Product { ..snack(1, block(1, 2, 1, 2)), markdown: 10 }
  ledger = forecast(product, two_free_facings)
  expect movements(ledger)[2..] == [(0, 12, 0, 0)]
  expect ledger.tally(12, 120).profit == 60 * 80 + 12 * 60
}

test "a launch that waits for its facings misses sales, and orders less" {
  ledger = forecast(snack(1, block(1, 3, 1, 2)), Room { ..two_free_facings, free_from: [2, 3] })
  expect ledger.entries[..3].map(entry => (entry.facings, entry.cases, entry.sold, entry.missed))
    == [(0, 0, 0, 40), (1, 2, 10, 10), (2, 1, 10, 0)]
}

test "a launch that waits has its shelf life counted from the delivery" {
  // Nothing sells, and the one case comes in week 3, so it lasts until the end of week 5.
  dud = Product { ..snack(1, block(1, 3, 1, 2)), launch_sales: 0, shelf_life: 3 }
  ledger = forecast(dud, Room { ..two_free_facings, free_from: [3, 3] })
  expect movements(ledger)
    == [(0, 0, 0, 0), (0, 0, 0, 0), (1, 0, 0, 12), (0, 0, 0, 12), (0, 0, 12, 0)]
}

test "stock that outlasts the season is still on hand" {
  ledger = forecast(snack(1, block(11, 12, 1, 2)), two_free_facings)
  expect ledger.tally(12, 120) == Tally { delivered: 72, sold: 60, on_hand: 12, profit: 60 * 80 }
}

// Each pair is a closed week's cases and units sold.
fn ledger_after(product: Product, weeks: [(Int, Int)]) -> Ledger {
  actuals = weeks.map(((cases, sold)) => Actual { cases, sold, markdown: 0 })
  forecast(Product { ..product, actuals }, Room { ..two_free_facings, closed: weeks.size })
}

test "a closed week has its real figures, and the open ones follow its pace and its stock" {
  ledger = ledger_after(lettered(1, 1, 4), [(5, 20)])
  expect ledger.pace() == 50
  expect movements(ledger)[..6]
    == [(5, 20, 0, 40), (0, 15, 0, 25), (0, 11, 0, 14), (1, 8, 0, 18), (0, 6, 0, 12), (0, 5, 0, 7)]
  expect ledger.entries[..2].map(entry => entry.expected) == [some(40), none]
}

test "a closed week writes off what's out of date" {
  ledger = ledger_after(Product { ..lettered(1, 1, 4), shelf_life: 2 }, [(5, 20), (1, 5)])
  expect movements(ledger)[..2] == [(5, 20, 0, 40), (1, 5, 35, 12)]
}

// A is expected to sell 40, 30, 23 and 17.
fn pace_of(weeks: [(Int, Int)]) -> Int { ledger_after(lettered(1, 1, 4), weeks).pace() }

test "the pace is that of the last two weeks together, with halves up, from 25% to 400%" {
  expect pace_of([]) == 100
  expect pace_of([(5, 40), (2, 30), (2, 15), (1, 10)]) == 63
  expect pace_of([(5, 20), (0, 30)]) == 71
  expect (pace_of([(5, 0)]), pace_of([(20, 200)])) == (25, 400)
}

test "the pace ignores a week that ran short, but not one that sold out as expected or better" {
  expect pace_of([(2, 24)]) == 100 and pace_of([(0, 0)]) == 100
  expect pace_of([(5, 60)]) == 150
  expect pace_of([(5, 30), (0, 30)]) == 86

  // Weeks 2 and 3 ran short, so the pace is that of weeks 1 and 4.
  expect pace_of([(3, 20), (0, 16), (1, 12), (2, 17)]) == 65
}

test "the pace ignores a week in which nothing was expected, and counts one that ends in waste" {
  expect ledger_after(Product { ..lettered(1, 1, 4), fade: 100 }, [(5, 20), (0, 9)]).pace() == 50
  expect ledger_after(Product { ..lettered(1, 1, 4), shelf_life: 1 }, [(5, 20)]).pace() == 50
}

// This model keeps each delivery apart, with its date, and orders a case at a time.
fn movements_by_batches(product: Product, room: Room) -> List<(Int, Int, Int, Int)> {
  var weeks = List<(Int, Int, Int, Int)>(), batches = List<Int>()
  for week in product.block.launch..=room.last_week {
    is_ordering = week <= product.block.last_order
    if not is_ordering and batches.sum() == 0 { break }
    facings = room.free_from.filter(from => week >= from).size
    demand = product.demand(week, facings)
    var cases = 0, sold = 0, written_off = 0
    wanted = demand + facings * room.depth - batches.sum()
    while is_ordering and cases * product.case_size < wanted { cases += 1 }
    batches.push(cases * product.case_size)

    for edit batch in batches {
      taken = min(batch, demand - sold)
      batch -= taken
      sold += taken
    }

    if batches.size == product.shelf_life { written_off = batches.remove(0) }
    weeks.push((cases, sold, written_off, batches.sum()))
  }

  weeks
}

test "the ledger agrees with a model that tracks each delivery" (drawn: Product, depth: u8) {
  product = Product { ..drawn, actuals: [] }
  room = Room { free_from: List.filled(product.block.width(), 1), depth, last_week: 26 }
  expect movements(forecast(product, room)) == movements_by_batches(product, room)
}

test "the ledger of a launch that waits agrees with a model that tracks each delivery" (
  numbers: Typical,
  weeks: Small,
  free_from: [Small; 3],
) {
  product = numbers.product(1, block(2, 1 + weeks, 1, 3))
  room = Room { free_from: free_from.map(week => week + 1), depth: 5, last_week: 12 }
  expect movements(forecast(product, room)) == movements_by_batches(product, room)
}
