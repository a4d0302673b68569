import ./fixtures { block, plan_of, snack }
import ./season { play }

fn bays_of(season: Season, week: Int) -> List<(Int, List<Int>)> {
  bays_in(season, week).map(bay => (bay.holder?.product.id else 0, bay.units))
}

test "leftovers hold all of their facings, even those that they no longer fill" {
  season = play(plan_of([snack(1, block(1, 3, 1, 2)), snack(2, block(5, 6, 2, 5))]))
  expect bays_of(season, 5) == [(1, [5, 4]), (2, [5, 5, 5]), (0, [0])]
  expect bays_of(season, 7)[0] == (1, [5, 0])
  expect waiting_in(season, 5).map(((run, lacking)) => (run.product.id, lacking)) == [(2, 1)]
  expect waiting_in(season, 4).is_empty()
}

test "a launch can be split in two by a tail" {
  season = play(plan_of([snack(1, block(1, 1, 3, 3)), snack(2, block(2, 2, 1, 6))]))
  expect bays_of(season, 2) == [(2, [5, 5]), (1, [5]), (2, [5, 5, 5])]
}
