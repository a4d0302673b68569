// Steps toward the proofs in ledger.stet. They state no rule of their own.
part of ledger

proof fn agree_until(product: Product, room: Room, a: Ledger, b: Ledger, weeks: Int) {
  require is_forecast(a, product, room) and is_forecast(b, product, room)
  require 0 <= weeks <= min(a.entries.size, b.entries.size)
  claim a.entries[..weeks] == b.entries[..weeks]

  if weeks > 0 {
    agree_until(product, room, a, b, weeks - 1)
    has_one_entry(product, room, a.entries[..weeks - 1], a.entries[weeks - 1], b.entries[weeks - 1])
  }
}

proof fn has_one_entry(product: Product, room: Room, earlier: [Entry], a: Entry, b: Entry) {
  require follows_the_rules(product, room, earlier, a)
    and follows_the_rules(product, room, earlier, b)
  require a.week == b.week and a.opening == b.opening
  claim a == b
}

// What a week can rely on, about the weeks before it.
spec fn is_history(product: Product, room: Room, earlier: [Entry], week: Int) -> Bool {
  week == product.block.launch + earlier.size
    and (every i, entry in earlier { entry.week == product.block.launch + i })
    and on_hand_after(earlier) == units_delivered(earlier) - units_gone(earlier)
    and units_gone(earlier) >= units_expired(product, earlier)
    and (on_hand_after(earlier) == 0 or any from in room.free_from { from < week })
    and on_hand_after(earlier) <= most_in_a_week * earlier.size
    and (earlier.size > product.actuals.size or is_on_record(product, earlier))
}

spec fn is_on_record(product: Product, earlier: [Entry]) -> Bool {
  on_hand_after(earlier) == stock_recorded(product, earlier.size) and every i, entry in earlier {
    entry.delivered == product.actuals[i].cases * product.case_size
  }
}

// The ledger and the figures agree on what was delivered in any of the latest closed weeks.
proof fn keeps_to_the_record(product: Product, earlier: [Entry]) {
  spec first = min(max(earlier.size + 2 - product.shelf_life, 0), earlier.size)
  claim if earlier.size <= product.actuals.size and is_on_record(product, earlier) {
    units_delivered(earlier) - units_delivered(earlier[..first])
      == product.actuals[first..earlier.size].sum(it => it.cases) * product.case_size
  }

  if earlier.size <= product.actuals.size and is_on_record(product, earlier) {
    delivers_its_cases(earlier[first..], product.actuals[first..earlier.size], product.case_size)
  }
}

proof fn delivers_its_cases(entries: [Entry], weeks: [Actual], case_size: Int) {
  require entries.size == weeks.size
  require every i, entry in entries { entry.delivered == weeks[i].cases * case_size }
  claim units_delivered(entries) == weeks.sum(it => it.cases) * case_size

  if entries.size > 0 { delivers_its_cases(entries[1..], weeks[1..], case_size) }
}

// A closed week's entry follows from the figures and the locked numbers.
pub proof fn shows_its_figures(product: Product, room: Room, ledger: Ledger, age: Int) {
  spec (entry, actual) = (ledger.entries[age], product.actuals[age])

  require is_forecast(ledger, product, room)
    and 0 <= age < min(product.actuals.size, ledger.entries.size)

  claim entry.facings == room.free_from.count(from => from <= product.block.launch + age)
  claim entry.delivered == actual.cases * product.case_size and entry.sold == actual.sold
  claim entry.price == product.price * (100 - actual.markdown) / 100
  claim entry.opening == stock_left(product.actuals[..age], product.case_size, product.shelf_life)
  claim entry.closing
    == stock_left(product.actuals[..age + 1], product.case_size, product.shelf_life)
  claim is_pulled_as_recorded(product, entry, age + 1)

  if age > 0 {
    prove follows_the_rules(product, room, ledger.entries[..age - 1], ledger.entries[age - 1])
  }
}

pub proof fn pulls_all_or_nothing(product: Product, room: Room, ledger: Ledger, age: Size) {
  spec entry = ledger.entries[age]

  require is_forecast(ledger, product, room) and age < ledger.entries.size and entry.pulled > 0

  claim entry.closing == 0
  claim entry.week < product.block.last_order or ledger.entries.size == age + 1
}
