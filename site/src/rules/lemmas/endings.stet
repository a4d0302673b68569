// Steps toward the proofs in endings.stet. They state no rule of their own.
part of endings

proof fn one_forecast_decides(run: Run, changed: Product, ledger: Ledger, next_launch: Int) {
  spec last_order = changed.block.last_order

  require is_ended(changed, run.product, last_order, changed.markdown) and may_set(run, last_order)
  require is_forecast(ledger, changed, run.room)

  claim would_clear(run, last_order, changed.markdown, next_launch)
    == (ledger.has_delivery() and is_gone_by(ledger, next_launch))

  prove every other: Ledger {
    if is_forecast(other, changed, run.room) { other == ledger }
  } by {
    has_one_forecast(changed, run.room, other, ledger)
  }
}

proof fn stays_within_endings(first: Plan, before: Plan, after: Plan, product: Product) {
  require differs_only_in_endings(before, first) and first.products.has(product)
  require any it in after.products {
    has_other_ending(it, product) and replaces(it, before, after)
  }

  claim differs_only_in_endings(after, first)
}
