// A product's stock, week by week, from its launch until the last unit has gone.
import ./product { CaseSize, Product, Week }

// One week of a product's stock.
pub type Entry {
  pub readonly week: Week,
  // It has this many of its facings. Any others are still held by an earlier product.
  pub readonly facings: Size,
  pub readonly opening: Size,
  pub readonly cases: Size,
  pub readonly delivered: Size,
  pub readonly sold: Size,
  pub readonly written_off: Size,
  pub readonly closing: Size,
  pub readonly price: Size,
  // Shoppers would have bought this many more if it had all of its facings.
  pub readonly missed: Size,
}
  claim @opening + @delivered == @sold + @written_off + @closing

// What a product is given by the shelf and by the products that came before it.
pub data Room {
  // For each of its facings, the first week in which that facing is its own.
  free_from: List<Int>,
  // A full facing holds this many units.
  depth: Size,
  last_week: Week,
}

pub fn Room.facings_in(self, week: Int) -> Size { @free_from.count(from => from <= week) }

pub type Ledger { pub readonly entries: List<Entry> }
  // The stock starts from nothing, and nothing appears or vanishes between two weeks.
  claim every i, entry in @entries { entry.opening == on_hand_after(@entries[..i]) }

fn on_hand_after(entries: [Entry]) -> Size { entries.last()?.closing else 0 }

pub fn Ledger.on_hand(self) -> Size { on_hand_after(@entries) }

pub fn Ledger.entry_for(self, week: Int) -> Entry? {
  @entries.first_where(entry => entry.week == week)
}

// Follows a product until its orders are over and its stock is gone, or else the season ends.
pub fn forecast(product: Product, room: Room) -> Ledger {
  require product.block.last_order <= room.last_week
  spec entries = result.entries
  spec gone = product.block.launch + entries.size
  claim every i, entry in entries { entry.week == product.block.launch + i }

  // Deliveries come in whole cases, and none comes after the last order.
  claim every entry in entries { entry.delivered == entry.cases * product.case_size }
  claim every entry in entries {
    entry.week <= product.block.last_order or entry.delivered == 0
  }

  // The ledger goes on for as long as there's stock, and no longer.
  claim product.block.last_order < gone <= room.last_week + 1
  claim result.on_hand() == 0 or gone == room.last_week + 1
  claim every entry in entries { entry.week <= product.block.last_order or entry.opening > 0 }

  // No unit is sold that nobody wanted, and no shopper is turned away while there's stock.
  claim every entry in entries {
    entry.sold == min(product.demand(entry.week, entry.facings), entry.opening + entry.delivered)
  }

  var entries_so_far = List<Entry>()
  for week in product.block.launch..=room.last_week {
    if week > product.block.last_order and on_hand_after(entries_so_far) == 0 { break }
    entries_so_far.push(trade(product, room, week, entries_so_far))
  }

  Ledger { entries: entries_so_far }
}

// In each week the delivery comes first, then shoppers buy, and then old stock is written off.
fn trade(product: Product, room: Room, week: Week, earlier: [Entry]) -> Entry {
  facings = room.facings_in(week)
  demand = product.demand(week, facings)
  opening = on_hand_after(earlier)

  // An order has to meet the week's sales and still leave the facings full.
  shortfall = if week <= product.block.last_order {
    demand + facings * room.depth - opening
  } else {
    0
  }

  cases = cases_to_cover(shortfall, product.case_size)
  delivered = cases * product.case_size
  sold = min(demand, opening + delivered)
  unsold = opening + delivered - sold

  // The oldest units sell first, so whatever the newer deliveries can't account for is out of date.
  closing = min(unsold, still_in_date(product, week, delivered, earlier))

  Entry {
    week,
    facings,
    opening,
    cases,
    delivered,
    sold,
    written_off: unsold - closing,
    closing,
    price: product.price_in(week),
    missed: product.demand(week, product.block.width()) - demand,
  }
}

// The fewest whole cases that hold this many units.
fn cases_to_cover(units: Int, case_size: CaseSize) -> Size {
  claim result * case_size >= units
  claim result == 0 or (result - 1) * case_size < units

  max(units, 0).ceil_div(case_size)
}

// How many of the units delivered so far could still be sold next week.
fn still_in_date(product: Product, week: Week, delivered: Size, earlier: [Entry]) -> Size {
  if product.shelf_life == 1 { return 0 }
  recent = earlier.filter(entry => entry.week + product.shelf_life > week + 1)
  delivered + recent.sum(entry => entry.delivered)
}

// The totals of one or more ledgers, up to some week.
pub type Tally {
  pub readonly delivered: Size = 0,
  pub readonly sold: Size = 0,
  pub readonly written_off: Size = 0,
  pub readonly on_hand: Size = 0,
  pub readonly missed: Size = 0,
  // This is the takings, less the cost of what was sold or written off. Stock that's on hand is
  // neither a gain nor a loss yet.
  pub readonly profit: Int = 0,
}
  // Every unit is sold, written off or still on hand.
  claim @delivered == @sold + @written_off + @on_hand

pub fn Tally.new() -> Tally { Tally {} }

pub fn Tally.plus(self, other: Tally) -> Tally {
  Tally {
    delivered: @delivered + other.delivered,
    sold: @sold + other.sold,
    written_off: @written_off + other.written_off,
    on_hand: @on_hand + other.on_hand,
    missed: @missed + other.missed,
    profit: @profit + other.profit,
  }
}

// The totals at the end of a week, for a product whose units each cost `unit_cost`.
pub fn Ledger.tally(self, through_week: Int, unit_cost: Size) -> Tally {
  var tally = Tally {}
  for entry in @entries {
    if entry.week > through_week { break }
    tally = Tally {
      delivered: tally.delivered + entry.delivered,
      sold: tally.sold + entry.sold,
      written_off: tally.written_off + entry.written_off,
      on_hand: entry.closing,
      missed: tally.missed + entry.missed,
      profit: tally.profit
        + entry.sold * entry.price
        - (entry.sold + entry.written_off) * unit_cost,
    }
  }

  tally
}
