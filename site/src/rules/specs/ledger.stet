// What the claims in ledger.stet mean: the rules of the forecast, stated apart from the code.
part of ledger

// The ledger goes on for as long as there are orders or stock, and no longer.
pub spec fn is_forecast(ledger: Ledger, product: Product, room: Room) -> Bool {
  entries = ledger.entries
  gone = product.block.launch + entries.size
  product.block.last_order < gone <= room.last_week + 1
    and min(gone, room.closed + 1) == min(product.unrecorded_week(), room.closed + 1)
    and (ledger.on_hand() == 0 or gone == room.last_week + 1)
    and (every entry in entries { entry.week <= product.block.last_order or entry.opening > 0 })
    and (every i, entry in entries { entry.week == product.block.launch + i })
    and (every i, entry in entries { follows_the_rules(product, room, entries[..i], entry) })
}

// The rules leave nothing open, so a forecast that differs in any figure breaks one of them.
pub proof fn has_one_forecast(product: Product, room: Room, a: Ledger, b: Ledger) {
  require is_forecast(a, product, room) and is_forecast(b, product, room)
  claim a == b

  agree_until(product, room, a, b, min(a.entries.size, b.entries.size))
}

// With no week closed, every week is a plain forecast, at the numbers that were entered.
pub proof fn is_plain_until_closed(product: Product, room: Room, ledger: Ledger, age: Size) {
  require room.closed == 0 and room.bears_out(product) and is_forecast(ledger, product, room)
  require age < ledger.entries.size

  spec entry = ledger.entries[age]
  claim orders_just_enough(product, room, 100, entry) and sells_what_is_wanted(product, 100, entry)

  prove every i, it in ledger.entries { it.expected is none } by {
    prove follows_the_rules(product, room, ledger.entries[..i], it)
  }

  prove pace_from(ledger.entries[..age]) == 100
}

// Every limit is 0 in a plan that was saved without one, and then only old stock is written off.
pub proof fn pulls_nothing_without_a_limit(
  product: Product,
  room: Room,
  ledger: Ledger,
  age: Size,
) {
  require room.pull_limit == 0 and every actual in product.actuals { actual.pull_limit == 0 }
  require is_forecast(ledger, product, room) and age < ledger.entries.size

  claim ledger.entries[age].pulled == 0
}

spec fn follows_the_rules(product: Product, room: Room, earlier: [Entry], entry: Entry) -> Bool {
  opaque

  has_its_free_facings(room, entry)
    and comes_in_whole_cases(product, entry)
    and entry.price == product.price_in(entry.week)
    and match product.actuals.get(earlier.size) {
      some(actual) => is_as_entered(product, actual, entry)
        and entry.closing == stock_recorded(product, earlier.size + 1)
        and is_pulled_as_recorded(product, entry, earlier.size + 1)
      none => orders_just_enough(product, room, pace_from(earlier), entry)
        and sells_what_is_wanted(product, pace_from(earlier), entry)
    }
    and writes_off_what_expires(product, entry, earlier)
    and wastes_nothing_in_date(product, entry, earlier)
    and pulls_the_last_few(product, room, entry, earlier)
}

// A product has each facing from the week in which that one is free, and no stock before the first.
spec fn has_its_free_facings(room: Room, entry: Entry) -> Bool {
  entry.facings == room.free_from.count(from => from <= entry.week)
    and (entry.facings > 0 or entry.opening + entry.delivered == 0)
}

// Deliveries come in whole cases, and none comes after the last order.
spec fn comes_in_whole_cases(product: Product, entry: Entry) -> Bool {
  entry.delivered == entry.cases * product.case_size
    and (entry.week <= product.block.last_order or entry.delivered == 0)
}

// A closed week has the real figures. What it expected and missed are worked out with no pace.
spec fn is_as_entered(product: Product, actual: Actual, entry: Entry) -> Bool {
  wanted = sales_in(product, entry.week, entry.facings, 100)
  entry.cases == actual.cases
    and entry.sold == actual.sold
    and entry.expected == wanted
    and entry.missed == sales_in(product, entry.week, product.block.width(), 100) - wanted
}

// The stock that a product's own figures leave after its first so many weeks.
spec fn stock_recorded(product: Product, weeks: Int) -> Int {
  stock_left(product.actuals[..weeks], product.case_size, product.shelf_life)
}

// What a closed week could pull is the unsold stock that its own figures show to be in date.
spec fn is_pulled_as_recorded(product: Product, entry: Entry, weeks: Int) -> Bool {
  in_date = cases_in_date(product.actuals[..weeks], product.shelf_life) * product.case_size
  entry.pulled + entry.closing == min(entry.opening + entry.delivered - entry.sold, in_date)
}

// Sales as a percentage of what was expected, over the last two closed weeks that tell anything.
// It's to the nearest percent, with halves up.
spec fn pace_from(entries: [Entry]) -> Int {
  telling = entries.filter(tells_the_pace)
  recent = telling[max(telling.size - 2, 0)..]
  if recent.is_empty() { return 100 }
  (sold, expected) = (recent.sum(entry => entry.sold), recent.sum(entry => entry.expected else 0))
  percent = sold * 100 / expected + if sold * 100 % expected * 2 >= expected { 1 } else { 0 }
  min(max(percent, 25), 400)
}

// A week that sold all of its stock, and still less than expected, might have sold more.
spec fn tells_the_pace(entry: Entry) -> Bool {
  expected = entry.expected else 0
  expected > 0 and (entry.sold >= expected or entry.written_off + entry.closing > 0)
}

// An order is the fewest cases that meet the week's sales and leave the facings full.
spec fn orders_just_enough(product: Product, room: Room, pace: Int, entry: Entry) -> Bool {
  needed = sales_in(product, entry.week, entry.facings, pace) + entry.facings * room.depth
  spare = entry.opening + entry.delivered - needed
  entry.week > product.block.last_order
    or (spare >= 0 and (entry.cases == 0 or spare < product.case_size))
}

// No unit is sold that nobody wanted, and no shopper is turned away while there's stock.
spec fn sells_what_is_wanted(product: Product, pace: Int, entry: Entry) -> Bool {
  wanted = sales_in(product, entry.week, entry.facings, pace)
  entry.sold == min(wanted, entry.opening + entry.delivered)
    and entry.missed == sales_in(product, entry.week, product.block.width(), pace) - wanted
    and entry.expected is none
}

// Units leave in the order that they came. So of all those whose time is up by the end of a week,
// the ones to write off are those that haven't left yet.
spec fn writes_off_what_expires(product: Product, entry: Entry, earlier: [Entry]) -> Bool {
  expired = units_expired(product, earlier + [entry])
  entry.written_off - entry.pulled == max(expired - units_gone(earlier) - entry.sold, 0)
}

// Unless it's pulled, nothing is thrown away but what's left of the delivery whose shelf life ends
// in this very week.
spec fn wastes_nothing_in_date(product: Product, entry: Entry, earlier: [Entry]) -> Bool {
  expiring = (earlier + [entry]).get(earlier.size + 1 - product.shelf_life)
  entry.written_off - entry.pulled <= (expiring?.delivered else 0)
}

// From the week before the next launch, what's left after sales and expiry is all pulled if it's no
// more than the limit. Otherwise none is. A closed week goes by the limit that was saved for it.
spec fn pulls_the_last_few(product: Product, room: Room, entry: Entry, earlier: [Entry]) -> Bool {
  left = entry.pulled + entry.closing
  is_due = match product.actuals.get(earlier.size) {
    some(actual) => left <= actual.pull_limit
    none =>
      room.next_launch is some(launch) and entry.week >= launch - 1 and left <= room.pull_limit
  }

  entry.pulled == if is_due { left } else { 0 }
}

// A delivery's time is up once it has had `shelf_life` weeks, counting the one in which it came.
spec fn units_expired(product: Product, entries: [Entry]) -> Int {
  units_delivered(entries[..max(entries.size + 1 - product.shelf_life, 0)])
}

spec fn units_delivered(entries: [Entry]) -> Int { entries.sum(entry => entry.delivered) }

spec fn units_gone(entries: [Entry]) -> Int { entries.sum(entry => entry.sold + entry.written_off) }

// The entries up to the end of a week.
pub spec fn Ledger.through(self, week: Int) -> [Entry] {
  claim every entry in result { entry.week <= week }
  claim every entry in @entries[result.size..] { entry.week > week }

  first = @entries.first() else return []
  @entries[..min(max(week + 1 - first.week, 0), @entries.size)]
}

spec fn adds_up(tally: Tally, weeks: [Entry], unit_cost: Int) -> Bool {
  tally.delivered == weeks.sum(entry => entry.delivered)
    and tally.sold == weeks.sum(entry => entry.sold)
    and tally.written_off == weeks.sum(entry => entry.written_off)
    and tally.missed == weeks.sum(entry => entry.missed)
    and tally.profit == profit_of(weeks, unit_cost)
}

// Each unit that's sold earns its margin, and each that's written off loses its cost.
pub spec fn profit_of(weeks: [Entry], unit_cost: Int) -> Int {
  weeks.sum(entry => entry.sold * (entry.price - unit_cost) - entry.written_off * unit_cost)
}
