// Steps toward the proofs in season.stet. They state no rule of their own.
part of season

// A run's room depends only on what launched before it, so nothing that's changed later can move
// it.
pub proof fn keeps_its_room(
  shelf: Shelf,
  closed: Closed,
  ours: [Run],
  theirs: [Run],
  our: Run,
  their: Run,
) {
  spec block = our.product.block

  require ours.has(our) and theirs.has(their)
  require their.product.block.launch == block.launch
  require their.product.block.first_facing == block.first_facing
  require their.product.block.last_facing == block.last_facing
  require every run in ours { has_its_room(run, ours, shelf, closed) }
  require every run in theirs { has_its_room(run, theirs, shelf, closed) }
  require launches_again(ours, theirs, block.launch) and launches_again(theirs, ours, block.launch)

  claim our.room == their.room

  decreases block.launch

  prove every a in ours {
    every b in theirs {
      if a.product == b.product and a.product.block.launch < block.launch { a.gone() == b.gone() }
    }
  } by {
    keeps_its_room(shelf, closed, ours, theirs, a, b)
    has_one_forecast(a.product, a.room, a.ledger, b.ledger)
  }

  prove every i, week in our.room.free_from { week == their.room.free_from[i] }
}

spec fn launches_again(runs: [Run], others: [Run], before: Int) -> Bool {
  every run in runs {
    run.product.block.launch >= before or any other in others { other.product == run.product }
  }
}
