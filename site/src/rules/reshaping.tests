import ./fixtures { block, plan_of, snack }

fn drag(grip: Grip, weeks: Int, facings: Int) -> Block {
  held = snack(1, block(3, 4, 3, 4))
  dragged(plan_of([held, snack(2, block(8, 8, 4, 5))]), held, grip, weeks, facings)
}

test "a block that's dragged too far stays on the shelf" {
  expect drag(:body, 99, -99) == block(11, 12, 1, 2)
  expect drag(:body, -99, 99) == block(1, 2, 5, 6)
}

test "an edge stops at another block, at the shelf's end and at the opposite edge" {
  expect drag(:right, 99, 1) == block(3, 7, 3, 4)
  expect drag(:right, -99, 0) == block(3, 3, 3, 4)
  expect drag(:left, -99, 0) == block(1, 4, 3, 4)
  expect drag(:top, 1, -1) == block(3, 4, 2, 4)
  expect drag(:bottom, 0, 99) == block(3, 4, 3, 6)
}

test "each edge moves both ways, and leaves the others alone" {
  expect (drag(:left, -1, 9), drag(:left, 1, 9)) == (block(2, 4, 3, 4), block(4, 4, 3, 4))
  expect (drag(:right, -1, 9), drag(:right, 1, 9)) == (block(3, 3, 3, 4), block(3, 5, 3, 4))
  expect (drag(:top, 9, -1), drag(:top, 9, 1)) == (block(3, 4, 2, 4), block(3, 4, 4, 4))
  expect (drag(:bottom, 9, -1), drag(:bottom, 9, 1)) == (block(3, 4, 3, 3), block(3, 4, 3, 5))
}
