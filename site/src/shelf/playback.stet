// The week that the picture of the shelf shows, and the playing of the season from week to week.
import ../rules/plan { Plan }
import ../rules/product { Week }
import ../store

const time_per_week = 900ms

// The sample's first collision is in this week.
const usual_week = 6

var chosen = opening_week(store.plan)

// The calendar scrolls whenever this goes up.
pub var openings = 0
pub var is_playing = false
pub live week: Week = min(@chosen, store.plan.shelf.weeks)

fn opening_week(plan: Plan) -> Week {
  if plan.closed == 0 { usual_week } else { plan.this_week() else plan.shelf.weeks }
}

pub fn go_to(wanted: Week) { (@chosen, @is_playing) = (wanted, false) }

// Shows the week that the page would open on.
pub fn start_over() {
  go_to(opening_week(store.plan))
  @openings += 1
}

pub fn play_or_pause() {
  if not @is_playing and @week == store.plan.shelf.weeks { @chosen = 1 }
  @is_playing = not @is_playing
}

task advance {
  run while @is_playing

  while @week < store.plan.shelf.weeks {
    await sleep(time_per_week)
    @chosen = min(@week + 1, store.plan.shelf.weeks)
  }

  @is_playing = false
}
