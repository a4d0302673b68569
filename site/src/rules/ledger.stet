// A product's stock, week by week, from its launch until the last unit has gone.
import ./product {
  Actual, CaseSize, Closed, Pace, Product, Week, cases_in_date, max_weeks, sales_in, stock_left,
}
import ./pulling { PullLimit, limit_in, units_pulled }

part specs/ledger
part lemmas/ledger

// No product's numbers can call for more stock than this, so no sum of it overflows.
const most_in_a_week = 5_000_000
const most_stock = most_in_a_week * max_weeks

// One week of a product's stock.
pub type Entry {
  pub readonly week: Week,
  // It has this many of its facings. Any others are still held by an earlier product.
  pub readonly facings: Size,
  pub readonly opening: Size,
  pub readonly cases: Size,
  pub readonly delivered: Size,
  pub readonly sold: Size,
  pub readonly written_off: Size,
  // This many of those written off were pulled. The others went out of date.
  pub readonly pulled: Size,
  pub readonly closing: Size,
  pub readonly price: Size,
  // Shoppers would have bought this many more if it had all of its facings.
  pub readonly missed: Size,
  // Only a closed week has this. It's the demand by the product's present numbers, with no pace.
  pub readonly expected: Size?,
}
  claim @opening + @delivered == @sold + @written_off + @closing
  claim @opening + @delivered <= most_stock and (@expected else 0) <= most_in_a_week

// What a product is given by the shelf and by the other products on its facings.
pub data Room {
  // For each of its facings, the first week in which that facing is its own.
  free_from: List<Int>,
  // A full facing holds this many units.
  depth: u8,
  last_week: Week,
  closed: Closed = 0,
  next_launch: Week? = none,
  pull_limit: PullLimit = 0,
}

fn Room.facings_in(self, week: Int) -> Size { @free_from.count(from => from <= week) }

// The product has figures for the closed weeks, and had a facing for each delivery in them.
pub fn Room.bears_out(self, product: Product) -> Bool {
  @closed <= @last_week
    and product.is_recorded_through(@closed)
    and every age, actual in product.actuals {
      actual.cases == 0 or @free_from.any(from => from <= product.block.launch + age)
    }
}

pub type Ledger { pub readonly entries: List<Entry> }
  // The stock starts from nothing, and nothing appears or vanishes between two weeks.
  claim every i, entry in @entries { entry.opening == on_hand_after(@entries[..i]) }
  claim every i, entry in @entries { entry.week == @entries[0].week + i }

fn on_hand_after(entries: [Entry]) -> Size { entries.last()?.closing else 0 }

pub fn Ledger.on_hand(self) -> Size {
  claim result == units_delivered(@entries) - units_gone(@entries)

  on_hand_after(@entries)
}

// A launch has none if it's still waiting for its first facing when its orders stop.
pub fn Ledger.has_delivery(self) -> Bool {
  claim result == (units_delivered(@entries) > 0)

  @entries.any(entry => entry.delivered > 0)
}

pub fn Ledger.entry_for(self, week: Int) -> Entry? {
  claim every entry in @entries { (entry.week == week) == (result == entry) }
  claim if result is some(entry) { @entries.has(entry) }

  @entries.first_where(entry => entry.week == week)
}

pub fn Ledger.pace(self) -> Pace {
  claim result == pace_from(@entries)

  pace_after(@entries)
}

fn pace_after(entries: [Entry]) -> Pace {
  claim never panics
  claim result == pace_from(entries)

  telling = entries.filter(entry => {
    expected = entry.expected else 0
    expected > 0 and not (entry.sold == entry.opening + entry.delivered and entry.sold < expected)
  })

  if telling.is_empty() { return 100 }

  recent = telling[max(telling.size - 2, 0)..]
  (sold, expected) = (recent.sum(entry => entry.sold), recent.sum(entry => entry.expected else 0))
  ((sold * 200 + expected) / (expected * 2)).clamp(25, 400)
}

// Follows a product until its orders are over and its stock is gone, or else the season ends. It
// takes the closed weeks as they really went.
pub fn forecast(product: Product, room: Room) -> Ledger {
  require product.block.last_order <= room.last_week
  require room.free_from.size == product.block.width()
  proved require room.bears_out(product)
  claim never panics
  claim terminates
  claim is_forecast(result, product, room)

  var entries_so_far = List<Entry>()
  for week in product.block.launch..=room.last_week {
    invariant every entry in entries_so_far {
      entry.week <= product.block.last_order or entry.opening > 0
    }

    invariant is_history(product, room, entries_so_far, week)
    invariant week <= product.unrecorded_week() or product.unrecorded_week() > room.closed
    invariant every i, entry in entries_so_far {
      follows_the_rules(product, room, entries_so_far[..i], entry)
    }

    if week > product.block.last_order and on_hand_after(entries_so_far) == 0 {
      prove week >= product.unrecorded_week() by {
        if week < product.unrecorded_week() {
          prove product.could_have(entries_so_far.size, product.actuals[entries_so_far.size])
        }
      }

      break
    }

    prove week < product.unrecorded_week() or product.unrecorded_week() > room.closed
    entries_so_far.push(trade(product, room, week, entries_so_far))
  }

  Ledger { entries: entries_so_far }
}

// In each week the delivery comes first, then shoppers buy, then old stock is written off, and then
// the last few units may be pulled.
fn trade(product: Product, room: Room, week: Week, earlier: [Entry]) -> Entry {
  proved require is_history(product, room, earlier, week)
  proved require room.free_from.size == product.block.width() and room.bears_out(product)
  claim never panics
  claim follows_the_rules(product, room, earlier, result)
  claim is_history(product, room, earlier + [result], week + 1)

  actual = product.actual_in(week)
  facings = room.facings_in(week)
  pace = if actual is none { pace_after(earlier) } else { 100 }
  demand = product.demand(week, facings, pace)
  opening = on_hand_after(earlier)

  // An order has to meet the week's sales and still leave the facings full.
  shortfall = if week <= product.block.last_order {
    demand + facings * room.depth - opening
  } else {
    0
  }

  cases = actual?.cases else cases_to_cover(shortfall, product.case_size)
  delivered = cases * product.case_size
  sold = actual?.sold else min(demand, opening + delivered)
  unsold = opening + delivered - sold

  // The oldest units sell first, so whatever the newer deliveries can't account for is out of date.
  left = min(unsold, still_in_date(product, week, delivered, earlier))
  limit = actual?.pull_limit else limit_in(week, room.next_launch, room.pull_limit)
  pulled = units_pulled(left, limit)
  closing = left - pulled
  proof keeps_to_the_record(product, earlier)

  // In a closed week, the ledger's stock is the one that the figures were checked against.
  prove if actual is not none { opening == stock_recorded(product, earlier.size) }
  prove if actual is not none { closing == stock_recorded(product, earlier.size + 1) }

  Entry {
    week,
    facings,
    opening,
    cases,
    delivered,
    sold,
    written_off: unsold - closing,
    pulled,
    closing,
    price: product.price_in(week),
    missed: product.demand(week, product.block.width(), pace) - demand,
    expected: if actual is none { none } else { demand },
  }
}

// The fewest whole cases that hold this many units.
fn cases_to_cover(units: Int, case_size: CaseSize) -> Size {
  claim result * case_size >= units
  claim result == 0 or (result - 1) * case_size < units

  max(units, 0).ceil_div(case_size)
}

// How many of the units delivered so far could still be sold next week.
fn still_in_date(product: Product, week: Week, delivered: Size, earlier: [Entry]) -> Size {
  proved require every i, entry in earlier { entry.week == week - earlier.size + i }
  proved require earlier.size < week and delivered <= most_stock
  claim never panics
  spec first_in_date = max(earlier.size + 2 - product.shelf_life, 0)
  claim if product.shelf_life == 1 {
    result == 0
  } else {
    result == delivered + units_delivered(earlier) - units_delivered(earlier[..first_in_date])
  }

  if product.shelf_life == 1 { return 0 }
  recent = earlier.filter(entry => entry.week + product.shelf_life > week + 1)
  prove recent == earlier[first_in_date..] by {
    spec (stale, fresh) = (earlier[..first_in_date], earlier[first_in_date..])
    prove earlier == stale + fresh
  }

  delivered + recent.sum(entry => entry.delivered)
}

// The totals of one or more ledgers, up to some week.
pub type Tally {
  pub readonly delivered: Size = 0,
  pub readonly sold: Size = 0,
  pub readonly written_off: Size = 0,
  pub readonly on_hand: Size = 0,
  pub readonly missed: Size = 0,
  // This is the takings, less the cost of what was sold or written off. Stock that's on hand is
  // neither a gain nor a loss yet.
  pub readonly profit: Int = 0,
}
  // Every unit is sold, written off or still on hand.
  claim @delivered == @sold + @written_off + @on_hand

pub fn Tally.new() -> Tally { Tally {} }

pub fn Tally.plus(self, other: Tally) -> Tally {
  Tally {
    delivered: @delivered + other.delivered,
    sold: @sold + other.sold,
    written_off: @written_off + other.written_off,
    on_hand: @on_hand + other.on_hand,
    missed: @missed + other.missed,
    profit: @profit + other.profit,
  }
}

// The totals at the end of a week, for a product whose units each cost `unit_cost`.
pub fn Ledger.tally(self, through_week: Int, unit_cost: Size) -> Tally {
  spec weeks = @through(through_week)
  claim adds_up(result, weeks, unit_cost)
  claim result.on_hand == (weeks.last()?.closing else 0)

  var tally = Tally {}
  for done, entry in @entries {
    invariant adds_up(tally, @entries[..done], unit_cost)
    invariant tally.on_hand == on_hand_after(@entries[..done])

    if entry.week > through_week { break }
    tally = Tally {
      delivered: tally.delivered + entry.delivered,
      sold: tally.sold + entry.sold,
      written_off: tally.written_off + entry.written_off,
      on_hand: entry.closing,
      missed: tally.missed + entry.missed,
      profit: tally.profit
        + entry.sold * entry.price
        - (entry.sold + entry.written_off) * unit_cost,
    }
  }

  tally
}
