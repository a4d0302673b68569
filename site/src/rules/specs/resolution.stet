// What the claims in resolution.stet mean: the three harms, stated apart from the code.
part of resolution

// It earns as much, only products that collided still do, and all that was delivered still is.
spec fn is_no_worse(was: Season, now: Season) -> Bool {
  now.profit() >= was.profit()
    and (every tail in now.runs {
      every launch in now.runs { not collides(tail, launch) or collided_in(was, tail, launch) }
    })
    and every run in now.runs { run.ledger.has_delivery() or not was_delivered_in(was, run) }
}

spec fn are_the_new_collisions(found: [Collision], was: Season, now: Season) -> Bool {
  (every it in found { now.runs.has(it.tail) and now.runs.has(it.launch) })
    and every tail in now.runs {
      every launch in now.runs {
        found.has(Collision { tail, launch })
          == (collides(tail, launch) and not collided_in(was, tail, launch))
      }
    }
}

spec fn are_the_lost_launches(found: [Run], was: Season, now: Season) -> Bool {
  (every run in found { now.runs.has(run) }) and every run in now.runs {
    found.has(run) == (was_delivered_in(was, run) and not run.ledger.has_delivery())
  }
}

spec fn collided_in(season: Season, tail: Run, launch: Run) -> Bool {
  any first in season.runs {
    any second in season.runs {
      first.product.id == tail.product.id
        and second.product.id == launch.product.id
        and collides(first, second)
    }
  }
}

spec fn was_delivered_in(season: Season, run: Run) -> Bool {
  any it in season.runs { it.product.id == run.product.id and it.ledger.has_delivery() }
}
