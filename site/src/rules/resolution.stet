// What Resolve all would make of a plan, and the harm that this would do.
import ./endings { clear_collisions, differs_only_in_endings }
import ./plan { Plan, follows }
import ./season { Collision, Run, Season, collides, play }

part specs/resolution

// Only `resolve` makes one, so its harms are always those of its own two plans.
pub type Resolution {
  pub readonly before: Plan,
  pub readonly after: Plan,
  pub readonly gain: Int,
  pub readonly new_collisions: List<Collision>,
  // These were delivered before, and now never are.
  pub readonly undelivered: List<Run>,
}
  claim differs_only_in_endings(@after, @before)
  claim @gain == play(@after).profit() - play(@before).profit()
  claim are_the_new_collisions(@new_collisions, play(@before), play(@after))
  claim are_the_lost_launches(@undelivered, play(@before), play(@after))

pub fn resolve(before: Plan) -> Resolution {
  claim result.before == before

  var after = copy before
  clear_collisions(edit after)

  (was, now) = (play(before), play(after))
  Resolution {
    before,
    after,
    gain: now.profit() - was.profit(),
    new_collisions: new_collisions(was, now),
    undelivered: lost_launches(was, now),
  }
}

fn new_collisions(was: Season, now: Season) -> List<Collision> {
  claim are_the_new_collisions(result, was, now)

  known = was.collisions().map(ids)
  now.collisions().filter(collision => not known.has(ids(collision)))
}

// No launch has moved, so the same one of any two products is the tail.
fn ids(collision: Collision) -> (Int, Int) {
  (collision.tail.product.id, collision.launch.product.id)
}

fn lost_launches(was: Season, now: Season) -> List<Run> {
  claim are_the_lost_launches(result, was, now)

  delivered = was.runs.filter(run => run.ledger.has_delivery()).map(run => run.product.id)
  now.runs.filter(run => not run.ledger.has_delivery() and delivered.has(run.product.id))
}

pub fn Resolution.does_harm(self) -> Bool {
  claim result == not is_no_worse(play(@before), play(@after))

  @gain < 0 or not @new_collisions.is_empty() or not @undelivered.is_empty()
}

// Whether it may be said that every tail now clears in time.
pub fn Resolution.clears_every_tail(self) -> Bool {
  spec runs = play(@after).runs
  claim result == every tail in runs {
    every launch in runs { not collides(tail, launch) }
  }

  // Then nothing is still on the shelf on the morning of a later launch that needs its facings.
  claim if result {
    every tail in runs {
      every next in @after.products {
        not follows(next.block, tail.product.block) or tail.stock_in(next.block.launch) == 0
      }
    }
  }

  play(@after).collisions().is_empty()
}
