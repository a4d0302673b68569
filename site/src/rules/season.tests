import ./fixtures { Placing, block, crowded_plan, plan_of, snack }

// Snack 1 has 12 units left after week 2, and 2 after week 3.
fn season_with_launch_in(week: Int) -> Season {
  play(plan_of([snack(2, block(week, week + 1, 2, 3)), snack(1, block(1, 2, 1, 2))]))
}

test "a tail collides with a launch on the facings that they share" {
  [collision] = season_with_launch_in(3).collisions() else panic("there should be just one")
  expect (collision.tail.product.id, collision.launch.product.id) == (1, 2)
  expect (collision.first_week(), collision.last_week(), collision.leftovers()) == (3, 4, 12)
  expect (collision.first_facing(), collision.last_facing()) == (2, 2)
}

test "stock that sells out in the week before a launch doesn't collide with it" {
  expect season_with_launch_in(4).collisions().size == 1
  expect season_with_launch_in(5).collisions().is_empty()
}

test "a launch sells from its free facings until the leftovers have gone" {
  season = season_with_launch_in(3)
  expect season.runs[1].ledger.entries[..3].map(entry => (entry.facings, entry.sold, entry.missed))
    == [(1, 20, 20), (1, 10, 10), (2, 6, 0)]
  expect season.tally(12).missed == 30
  expect season.profit() == (72 + 36) * 80
}

test "a long tail collides with every launch that it reaches" {
  dud = Product { ..snack(1, block(1, 1, 1, 2)), launch_sales: 0 }
  season = play(plan_of([dud, snack(2, block(2, 2, 1, 2)), snack(3, block(6, 7, 2, 2))]))
  expect season.collisions().map(it => (it.tail.product.id, it.launch.product.id))
    == [(1, 2), (1, 3)]
  expect season.runs[1].tally(12).delivered == 0

  // The first collision ends with the launch that it hits, though the tail goes on.
  expect season.collisions().map(it => (it.first_week(), it.last_week())) == [(2, 2), (6, 6)]
}

test "an empty plan has an empty season" {
  season = play(plan_of([]))
  expect season.collisions().is_empty() and season.tally(12) == Tally()
}

test "stock always has a facing, and each facing is counted once" (placings: List<Placing>) {
  season = play(crowded_plan(placings))
  for week in 1..=12 {
    for facing in 1..=6 {
      expect season.runs.count(run => run.holds(facing, week)) <= 1
    }

    for run in season.runs {
      entry = run.ledger.entry_for(week) else continue
      expect entry.facings == [1, 2, 3, 4, 5, 6].count(facing => run.holds(facing, week))
      expect entry.facings > 0 or entry.opening + entry.delivered == 0
    }
  }
}
