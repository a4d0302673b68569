// Where a new product goes, and what it starts with.
import ./plan { Plan }
import ./product { Block, Flavor, Product }
import ./season { Season }

// It takes a flavor that's least in use, and numbers that are typical for its width.
pub fn newcomer(plan: Plan, block: Block) -> Product {
  // Putting it in the plan can't replace a product that's there.
  claim every other in plan.products { other.id != result.id }
  claim result.block == block

  flavor = Flavor.all.min_by(it => plan.products.count(product => product.flavor == it))
    else panic("there are flavors")
  Product {
    id: plan.unused_id(),
    name: "{flavor.label} Special",
    flavor,
    block,
    case_size: 12,
    launch_sales: 24 * block.width(),
    fade: 25,
    shelf_life: 6,
    price: 168,
    cost: 98,
    lift: 40,
  }
}

// The first of the largest gaps in open weeks that nothing holds. Failing that, it's a cell under a
// tail.
pub fn free_block(season: Season) -> Block? {
  claim if result is some(block) {
    season.shelf.fits(block)
      and block.launch > season.closed
      and every run in season.runs { not run.product.block.overlaps(block) }
  }

  // The shelf is said to be full only if no block would go on it.
  claim if result is none {
    every place: Block {
      not season.shelf.fits(place)
        or place.launch <= season.closed
        or any run in season.runs { run.product.block.overlaps(place) }
    }
  }

  for (weeks, width) in [(3, 3), (2, 3), (3, 2), (2, 2), (1, 3), (1, 2), (2, 1), (1, 1)] {
    if first_gap(season, weeks, width, avoids_tails: true) is some(block) { return block }
  }

  first_gap(season, 1, 1, avoids_tails: false)
}

fn first_gap(season: Season, weeks: Int, width: Int, avoids_tails: Bool) -> Block? {
  taken = season.runs.map(run => {
    block = run.product.block
    if avoids_tails { Block { ..block, last_order: run.gone() - 1 } } else { block }
  })

  for launch in season.closed + 1..=season.shelf.weeks - weeks + 1 {
    invariant if weeks == 1 and width == 1 {
      every place: Block {
        if season.shelf.fits(place) and season.closed < place.launch < launch {
          any other in taken { other.overlaps(place) }
        }
      }
    }

    for facing in 1..=season.shelf.facings - width + 1 {
      invariant if weeks == 1 and width == 1 {
        every place: Block {
          if place.launch == launch and place.first_facing < facing {
            any other in taken { other.overlaps(place) }
          }
        }
      }

      block = try Block.between(launch, launch + weeks - 1, facing, facing + width - 1)
      if not taken.any(other => other.overlaps(block)) { return block }
    }
  }

  none
}
