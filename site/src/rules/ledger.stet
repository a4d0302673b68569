// A product's stock, week by week, from its launch until the last unit has gone.
import ./product { CaseSize, Product, Week, sales_in }

// No product's numbers can call for more stock than this, so no sum of it overflows.
const most_stock = 2_000_000

// One week of a product's stock.
pub type Entry {
  pub readonly week: Week,
  // It has this many of its facings. Any others are still held by an earlier product.
  pub readonly facings: Size,
  pub readonly opening: Size,
  pub readonly cases: Size,
  pub readonly delivered: Size,
  pub readonly sold: Size,
  pub readonly written_off: Size,
  pub readonly closing: Size,
  pub readonly price: Size,
  // Shoppers would have bought this many more if it had all of its facings.
  pub readonly missed: Size,
}
  claim @opening + @delivered == @sold + @written_off + @closing
  claim @opening + @delivered <= most_stock

// What a product is given by the shelf and by the products that came before it.
pub data Room {
  // For each of its facings, the first week in which that facing is its own.
  free_from: List<Int>,
  // A full facing holds this many units.
  depth: u8,
  last_week: Week,
}

fn Room.facings_in(self, week: Int) -> Size { @free_from.count(from => from <= week) }

pub type Ledger { pub readonly entries: List<Entry> }
  // The stock starts from nothing, and nothing appears or vanishes between two weeks.
  claim every i, entry in @entries { entry.opening == on_hand_after(@entries[..i]) }
  claim every i, entry in @entries { entry.week == @entries[0].week + i }

fn on_hand_after(entries: [Entry]) -> Size { entries.last()?.closing else 0 }

pub fn Ledger.on_hand(self) -> Size {
  claim result == units_delivered(@entries) - units_gone(@entries)

  on_hand_after(@entries)
}

pub fn Ledger.entry_for(self, week: Int) -> Entry? {
  claim every entry in @entries { (entry.week == week) == (result == entry) }
  claim if result is some(entry) { @entries.has(entry) }

  @entries.first_where(entry => entry.week == week)
}

// Follows a product until its orders are over and its stock is gone, or else the season ends.
pub fn forecast(product: Product, room: Room) -> Ledger {
  require product.block.last_order <= room.last_week
  require room.free_from.size == product.block.width()
  claim never panics
  claim terminates
  claim is_forecast(result, product, room)

  var entries_so_far = List<Entry>()
  for week in product.block.launch..=room.last_week {
    invariant every entry in entries_so_far {
      entry.week <= product.block.last_order or entry.opening > 0
    }

    invariant is_history(product, room, entries_so_far, week)
    invariant every i, entry in entries_so_far {
      follows_the_rules(product, room, entries_so_far[..i], entry)
    }

    if week > product.block.last_order and on_hand_after(entries_so_far) == 0 { break }
    entries_so_far.push(trade(product, room, week, entries_so_far))
  }

  Ledger { entries: entries_so_far }
}

// The ledger goes on for as long as there are orders or stock, and no longer.
pub spec fn is_forecast(ledger: Ledger, product: Product, room: Room) -> Bool {
  entries = ledger.entries
  gone = product.block.launch + entries.size
  product.block.last_order < gone <= room.last_week + 1
    and (ledger.on_hand() == 0 or gone == room.last_week + 1)
    and (every entry in entries { entry.week <= product.block.last_order or entry.opening > 0 })
    and (every i, entry in entries { entry.week == product.block.launch + i })
    and (every i, entry in entries { follows_the_rules(product, room, entries[..i], entry) })
}

// The rules leave nothing open, so a forecast that differs in any figure breaks one of them.
pub proof fn has_one_forecast(product: Product, room: Room, a: Ledger, b: Ledger) {
  require is_forecast(a, product, room) and is_forecast(b, product, room)
  claim a == b

  agree_until(product, room, a, b, min(a.entries.size, b.entries.size))
}

proof fn agree_until(product: Product, room: Room, a: Ledger, b: Ledger, weeks: Int) {
  require is_forecast(a, product, room) and is_forecast(b, product, room)
  require 0 <= weeks <= min(a.entries.size, b.entries.size)
  claim a.entries[..weeks] == b.entries[..weeks]

  if weeks > 0 {
    agree_until(product, room, a, b, weeks - 1)
    has_one_entry(product, room, a.entries[..weeks - 1], a.entries[weeks - 1], b.entries[weeks - 1])
  }
}

proof fn has_one_entry(product: Product, room: Room, earlier: [Entry], a: Entry, b: Entry) {
  require follows_the_rules(product, room, earlier, a)
    and follows_the_rules(product, room, earlier, b)
  require a.week == b.week and a.opening == b.opening
  claim a == b
}

spec fn follows_the_rules(product: Product, room: Room, earlier: [Entry], entry: Entry) -> Bool {
  opaque

  has_its_free_facings(room, entry)
    and comes_in_whole_cases(product, entry)
    and orders_just_enough(product, room, entry)
    and sells_what_is_wanted(product, entry)
    and writes_off_what_expires(product, entry, earlier)
    and wastes_nothing_in_date(product, entry, earlier)
}

// A product has each facing from the week in which that one is free, and no stock before the first.
spec fn has_its_free_facings(room: Room, entry: Entry) -> Bool {
  entry.facings == room.free_from.count(from => from <= entry.week)
    and (entry.facings > 0 or entry.opening + entry.delivered == 0)
}

// Deliveries come in whole cases, and none comes after the last order.
spec fn comes_in_whole_cases(product: Product, entry: Entry) -> Bool {
  entry.delivered == entry.cases * product.case_size
    and (entry.week <= product.block.last_order or entry.delivered == 0)
}

// An order is the fewest cases that meet the week's sales and leave the facings full.
spec fn orders_just_enough(product: Product, room: Room, entry: Entry) -> Bool {
  needed = sales_in(product, entry.week, entry.facings) + entry.facings * room.depth
  spare = entry.opening + entry.delivered - needed
  entry.week > product.block.last_order
    or (spare >= 0 and (entry.cases == 0 or spare < product.case_size))
}

// No unit is sold that nobody wanted, and no shopper is turned away while there's stock.
spec fn sells_what_is_wanted(product: Product, entry: Entry) -> Bool {
  wanted = sales_in(product, entry.week, entry.facings)
  entry.sold == min(wanted, entry.opening + entry.delivered)
    and entry.missed == sales_in(product, entry.week, product.block.width()) - wanted
    and entry.price == product.price_in(entry.week)
}

// Units leave in the order that they came. So of all those whose time is up by the end of a week,
// the ones to write off are those that haven't left yet.
spec fn writes_off_what_expires(product: Product, entry: Entry, earlier: [Entry]) -> Bool {
  expired = units_expired(product, earlier + [entry])
  entry.written_off == max(expired - units_gone(earlier) - entry.sold, 0)
}

// Nothing is thrown away but what's left of the delivery whose shelf life ends in this very week.
spec fn wastes_nothing_in_date(product: Product, entry: Entry, earlier: [Entry]) -> Bool {
  expiring = (earlier + [entry]).get(earlier.size + 1 - product.shelf_life)
  entry.written_off <= (expiring?.delivered else 0)
}

// A delivery's time is up once it has had `shelf_life` weeks, counting the one in which it came.
spec fn units_expired(product: Product, entries: [Entry]) -> Int {
  units_delivered(entries[..max(entries.size + 1 - product.shelf_life, 0)])
}

spec fn units_delivered(entries: [Entry]) -> Int { entries.sum(entry => entry.delivered) }

spec fn units_gone(entries: [Entry]) -> Int { entries.sum(entry => entry.sold + entry.written_off) }

// What a week can rely on, about the weeks before it.
spec fn is_history(product: Product, room: Room, earlier: [Entry], week: Int) -> Bool {
  week == product.block.launch + earlier.size
    and (every i, entry in earlier { entry.week == product.block.launch + i })
    and on_hand_after(earlier) == units_delivered(earlier) - units_gone(earlier)
    and units_gone(earlier) >= units_expired(product, earlier)
    and (on_hand_after(earlier) == 0 or any from in room.free_from { from < week })
}

// In each week the delivery comes first, then shoppers buy, and then old stock is written off.
fn trade(product: Product, room: Room, week: Week, earlier: [Entry]) -> Entry {
  proved require is_history(product, room, earlier, week)
  proved require room.free_from.size == product.block.width()
  claim never panics
  claim follows_the_rules(product, room, earlier, result)
  claim is_history(product, room, earlier + [result], week + 1)

  facings = room.facings_in(week)
  demand = product.demand(week, facings)
  opening = on_hand_after(earlier)

  // An order has to meet the week's sales and still leave the facings full.
  shortfall = if week <= product.block.last_order {
    demand + facings * room.depth - opening
  } else {
    0
  }

  cases = cases_to_cover(shortfall, product.case_size)
  delivered = cases * product.case_size
  sold = min(demand, opening + delivered)
  unsold = opening + delivered - sold

  // The oldest units sell first, so whatever the newer deliveries can't account for is out of date.
  closing = min(unsold, still_in_date(product, week, delivered, earlier))

  Entry {
    week,
    facings,
    opening,
    cases,
    delivered,
    sold,
    written_off: unsold - closing,
    closing,
    price: product.price_in(week),
    missed: product.demand(week, product.block.width()) - demand,
  }
}

// The fewest whole cases that hold this many units.
fn cases_to_cover(units: Int, case_size: CaseSize) -> Size {
  claim result * case_size >= units
  claim result == 0 or (result - 1) * case_size < units

  max(units, 0).ceil_div(case_size)
}

// How many of the units delivered so far could still be sold next week.
fn still_in_date(product: Product, week: Week, delivered: Size, earlier: [Entry]) -> Size {
  proved require every i, entry in earlier { entry.week == week - earlier.size + i }
  proved require earlier.size < week and delivered <= most_stock
  claim never panics
  spec first_in_date = max(earlier.size + 2 - product.shelf_life, 0)
  claim if product.shelf_life == 1 {
    result == 0
  } else {
    result == delivered + units_delivered(earlier) - units_delivered(earlier[..first_in_date])
  }

  if product.shelf_life == 1 { return 0 }
  recent = earlier.filter(entry => entry.week + product.shelf_life > week + 1)
  prove recent == earlier[first_in_date..] by {
    spec (stale, fresh) = (earlier[..first_in_date], earlier[first_in_date..])
    prove earlier == stale + fresh
  }

  delivered + recent.sum(entry => entry.delivered)
}

// The totals of one or more ledgers, up to some week.
pub type Tally {
  pub readonly delivered: Size = 0,
  pub readonly sold: Size = 0,
  pub readonly written_off: Size = 0,
  pub readonly on_hand: Size = 0,
  pub readonly missed: Size = 0,
  // This is the takings, less the cost of what was sold or written off. Stock that's on hand is
  // neither a gain nor a loss yet.
  pub readonly profit: Int = 0,
}
  // Every unit is sold, written off or still on hand.
  claim @delivered == @sold + @written_off + @on_hand

pub fn Tally.new() -> Tally { Tally {} }

pub fn Tally.plus(self, other: Tally) -> Tally {
  Tally {
    delivered: @delivered + other.delivered,
    sold: @sold + other.sold,
    written_off: @written_off + other.written_off,
    on_hand: @on_hand + other.on_hand,
    missed: @missed + other.missed,
    profit: @profit + other.profit,
  }
}

// The totals at the end of a week, for a product whose units each cost `unit_cost`.
pub fn Ledger.tally(self, through_week: Int, unit_cost: Size) -> Tally {
  spec weeks = @through(through_week)
  claim adds_up(result, weeks, unit_cost)
  claim result.on_hand == (weeks.last()?.closing else 0)

  var tally = Tally {}
  for done, entry in @entries {
    invariant adds_up(tally, @entries[..done], unit_cost)
    invariant tally.on_hand == on_hand_after(@entries[..done])
    invariant done <= @through(through_week).size

    if entry.week > through_week { break }
    tally = Tally {
      delivered: tally.delivered + entry.delivered,
      sold: tally.sold + entry.sold,
      written_off: tally.written_off + entry.written_off,
      on_hand: entry.closing,
      missed: tally.missed + entry.missed,
      profit: tally.profit
        + entry.sold * entry.price
        - (entry.sold + entry.written_off) * unit_cost,
    }
  }

  tally
}

// The entries up to the end of a week.
pub spec fn Ledger.through(self, week: Int) -> [Entry] {
  claim every entry in result { entry.week <= week }
  claim every entry in @entries[result.size..] { entry.week > week }

  first = @entries.first() else return []
  @entries[..min(max(week + 1 - first.week, 0), @entries.size)]
}

spec fn adds_up(tally: Tally, weeks: [Entry], unit_cost: Int) -> Bool {
  tally.delivered == weeks.sum(entry => entry.delivered)
    and tally.sold == weeks.sum(entry => entry.sold)
    and tally.written_off == weeks.sum(entry => entry.written_off)
    and tally.missed == weeks.sum(entry => entry.missed)
    and tally.profit == profit_of(weeks, unit_cost)
}

// Each unit that's sold earns its margin, and each that's written off loses its cost.
pub spec fn profit_of(weeks: [Entry], unit_cost: Int) -> Int {
  weeks.sum(entry => entry.sold * (entry.price - unit_cost) - entry.written_off * unit_cost)
}
