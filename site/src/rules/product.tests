import ./fixtures { block, snack }

test "sales fade from the launch, to the nearest unit" {
  product = snack(1, block(3, 4, 1, 2))
  expect List.filled_by(8, age => product.demand(3 + age, 2)) == [40, 20, 10, 5, 3, 1, 1, 0]
}

test "sales shrink with the facings that a product has" {
  product = snack(1, block(1, 2, 1, 3))
  expect List.filled_by(4, facings => product.demand(1, facings)) == [0, 13, 27, 40]
}

test "a markdown starts in the week after the last order" {
  product = Product { ..snack(1, block(1, 2, 1, 2)), price: 199, markdown: 30 }
  expect (product.price_in(2), product.demand(2, 2)) == (199, 20)
  expect (product.price_in(3), product.demand(3, 2)) == (139, 25)
}

test "a marked-down price is rounded down, however near the next yen is" {
  for (price, markdown, expected) in [(198, 20, 158), (198, 30, 138), (199, 50, 99), (1, 10, 0)] {
    expect Product { ..snack(1, block(1, 1, 1, 1)), price, markdown }.price_in(2) == expected
  }
}

test "demand is the exact figure, to the nearest unit" (drawn: Product, week: Week, has: Facing) {
  product = Product { ..drawn, actuals: [] }
  facings = min(has, product.block.width())
  var exact = F64(product.launch_sales) * F64(facings) / F64(product.block.width())
  for _ in product.block.launch..week { exact -= exact * F64(product.fade) / 100.0 }
  if week > product.block.last_order {
    exact += exact * F64(product.lift) / 100.0 * F64(product.markdown) / 10.0
  }

  // Each of up to 25 weeks may drop a millionth, which a markdown multiplies by up to 11.
  expect (F64(product.demand(week, facings)) - exact).abs() < 0.5003
}

test "demand is multiplied by the pace before it's rounded" {
  // Week 5 wants 2.5 units, and a third of the facings want 13⅓ in week 1.
  product = snack(1, block(1, 2, 1, 3))
  expect [25, 50, 100, 400].map(pace => product.demand(5, 3, pace: pace)) == [1, 1, 3, 10]
  expect product.demand(1, 1, pace: 300) == 40
}

test "a closed week keeps the markdown that it had" {
  actuals = [0, 20].map(markdown => Actual { cases: 0, sold: 0, markdown })
  product = Product { ..snack(1, block(1, 1, 1, 2)), markdown: 50, actuals }
  expect [1, 2, 3].map(week => (product.price_in(week), product.demand(week, 2)))
    == [(200, 40), (160, 40), (100, 35)]
}

test "blocks that only touch don't overlap" {
  expect block(1, 3, 1, 2).overlaps(block(3, 4, 2, 5))
  expect not block(1, 3, 1, 2).overlaps(block(4, 4, 1, 2))
  expect not block(1, 3, 1, 2).overlaps(block(1, 3, 3, 4))
}

test "a block can't be inside out or off the calendar" {
  expect Block.between(3, 2, 1, 1) is none and Block.between(1, 1, 2, 1) is none
  expect Block.between(0, 2, 1, 1) is none and Block.between(1, 1, 1, 25) is none
}

test "a block that's shrunk too far keeps one week and one facing" {
  expect block(3, 4, 5, 6).grown(-2, 0) == block(3, 3, 5, 6)
  expect block(3, 4, 5, 6).grown(0, -2) == block(3, 4, 5, 5)
}
