// Steps toward the proofs in ledger.stet. They state no rule of their own.
part of ledger

proof fn agree_until(product: Product, room: Room, a: Ledger, b: Ledger, weeks: Int) {
  require is_forecast(a, product, room) and is_forecast(b, product, room)
  require 0 <= weeks <= min(a.entries.size, b.entries.size)
  claim a.entries[..weeks] == b.entries[..weeks]

  if weeks > 0 {
    agree_until(product, room, a, b, weeks - 1)
    has_one_entry(product, room, a.entries[..weeks - 1], a.entries[weeks - 1], b.entries[weeks - 1])
  }
}

proof fn has_one_entry(product: Product, room: Room, earlier: [Entry], a: Entry, b: Entry) {
  require follows_the_rules(product, room, earlier, a)
    and follows_the_rules(product, room, earlier, b)
  require a.week == b.week and a.opening == b.opening
  claim a == b
}

// What a week can rely on, about the weeks before it.
spec fn is_history(product: Product, room: Room, earlier: [Entry], week: Int) -> Bool {
  week == product.block.launch + earlier.size
    and (every i, entry in earlier { entry.week == product.block.launch + i })
    and on_hand_after(earlier) == units_delivered(earlier) - units_gone(earlier)
    and units_gone(earlier) >= units_expired(product, earlier)
    and (on_hand_after(earlier) == 0 or any from in room.free_from { from < week })
}
