import ./fixtures { block, plan_of, small_shelf, snack }

test "a block can't be put on another, or off the shelf" {
  var plan = plan_of([snack(1, block(1, 3, 1, 2))])
  expect plan.put(snack(2, block(3, 4, 2, 3))) fails Refusal.taken_by("Snack 1")
  expect plan.put(snack(2, block(12, 13, 1, 1))) fails Refusal.off_shelf("Snack 2")
  expect plan.put(snack(2, block(1, 1, 6, 7))) fails Refusal.off_shelf("Snack 2")
  expect plan.products.size == 1
}

test "a product can be moved over the place where it was" {
  var plan = plan_of([snack(1, block(1, 3, 1, 2))])
  plan.put(snack(1, block(2, 4, 1, 2)))
  expect plan.products == [snack(1, block(2, 4, 1, 2))]
}

test "the shelf can't shrink from under a product" {
  var plan = plan_of([snack(1, block(1, 3, 4, 5))])
  expect plan.set_shelf(Shelf { ..small_shelf(), facings: 4 }) fails Refusal.off_shelf("Snack 1")
  plan.set_shelf(Shelf { ..small_shelf(), facings: 5, weeks: 3 })
  expect plan.shelf.facings == 5
}

test "the next launch is the first on any shared facing, in whatever order they were added" {
  first = block(2, 3, 2, 3)
  plan = plan_of([
    snack(1, block(9, 9, 1, 2)),
    snack(2, first),
    snack(3, block(6, 6, 3, 4)),
    snack(4, block(4, 4, 4, 6)),
    snack(5, block(1, 1, 2, 2)),
  ])
  expect plan.next_launch(first) == 6
  expect plan.next_launch(block(9, 9, 1, 2)) is none
}

test "a saved plan reads back, unless it has been edited to break a rule" {
  plan = plan_of([snack(1, block(1, 3, 1, 2)), snack(2, block(4, 5, 1, 2))])
  saved = json.encode(plan)
  expect json.try_decode<Plan>(saved) == plan
  expect json.try_decode<Plan>(saved.replace(`"launch":4`, `"launch":3`)) is none
  expect json.try_decode<Plan>(saved.replace(`"id":2`, `"id":1`)) is none
  expect json.try_decode<Plan>(saved.replace(`"case_size":12`, `"case_size":0`)) is none
}

test "the longest season's weeks are dated across a new year and a leap day" {
  shelf = Shelf { ..small_shelf(), start: time.Date.of(2027, 12, 28) else panic("that's a date") }
  expect [1, 10, 26].map(week => "{shelf.first_day_of(week)}")
    == ["2027-12-28", "2028-02-29", "2028-06-20"]
}
