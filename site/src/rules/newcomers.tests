import ./fixtures { block, closed_with, pair, plan_of, slowing, snack }
import ./season { play }

test "a new product goes after the tails that are in its way" {
  plan = plan_of([snack(1, block(1, 2, 1, 2)), snack(2, block(1, 12, 4, 6))])
  expect free_block(play(plan)) == block(5, 7, 1, 3)
}

test "a new product goes under a tail only as a last resort, and nowhere on a full shelf" {
  expect free_block(play(plan_of([snack(1, block(1, 11, 1, 6))]))) == block(12, 12, 1, 1)
  expect free_block(play(plan_of([snack(1, block(1, 12, 1, 6))]))) is none
}

test "a new product goes in open weeks only" {
  expect free_block(play(closed_with(pair(), slowing[..2]))) == block(3, 5, 3, 5)

  var plan = plan_of([])
  for _ in 1..=11 { plan.close_week([]) }
  expect free_block(play(plan)) == block(12, 12, 1, 3)
  plan.close_week([])
  expect free_block(play(plan)) is none
}

test "the shelf's last free cell is found, wherever it is" {
  for week in 1..=12 {
    for facing in 1..=6 {
      around = [
        Block.between(1, 12, 1, facing - 1),
        Block.between(1, 12, facing + 1, 6),
        Block.between(1, week - 1, facing, facing),
        Block.between(week + 1, 12, facing, facing),
      ].filter_map(it => it)
      plan = plan_of(List.filled_by(around.size, id => snack(id, around[id])))
      expect free_block(play(plan)) == block(week, week, facing, facing)
    }
  }
}
