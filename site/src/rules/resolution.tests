import ./fixtures { lettered, plan_of }
import ./product { Product }

test "lower profit is a harm, even if every collision goes" {
  found = resolve(plan_of([lettered(1, 1, 3), Product { ..lettered(2, 4, 5), launch_sales: 20 }]))
  expect found.gain == -960 and found.does_harm()
  expect found.new_collisions.is_empty() and found.undelivered.is_empty()
}

test "a launch that's freed can run into the next, and keep it from being delivered" {
  dearer = Product { ..lettered(2, 3, 3), price: 300 }
  found = resolve(plan_of([lettered(1, 1, 2), dearer, lettered(3, 4, 4)]))
  expect found.gain == 4080 and found.does_harm()
  expect found.new_collisions.map(ids) == [(2, 3)]
  expect found.undelivered.map(run => run.product.id) == [3]
}

test "a collision or a missed delivery that was already there is no harm" {
  bulky = Product { ..lettered(1, 1, 1), case_size: 200 }
  found = resolve(plan_of([bulky, lettered(2, 2, 2), lettered(3, 6, 6)]))
  expect play(found.after).collisions().map(ids) == [(1, 2)]
  expect play(found.after).run_of(2)?.ledger.has_delivery() == false
  expect found.gain == 8800 and not found.does_harm()
}

expect not resolve(plan_of([])).does_harm()
