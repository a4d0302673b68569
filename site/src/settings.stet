// The dialog that sets the size of the shelf, the dates of the season and the limit for pulling.
import time
import widgets/dialog
import ./refusals
import ./rules/plan { Depth, Plan, Refusal, Shelf, StartDate }
import ./rules/product { Facing, Week, max_facings, max_weeks }
import ./rules/pulling { PullLimit, max_pull_limit }
import ./store
import ./words { allowed }

const weeks_label = "Weeks in the season"
const facings_label = "Shelf width, in facings"
const depth_label = "Units in a full facing"
const pull_label = "Pull leftovers of up to"

fn start_date(typed: Str) -> StartDate? { StartDate.of(try time.Date.parse(typed)) }

pub view Settings(shelf: Shelf, on.close) {
  // The fields hold text, since Stet would refuse a bad number by itself, and not give the range.
  var start = "{shelf.start}"
  var weeks = "{shelf.weeks}"
  var facings = "{shelf.facings}"
  var depth = "{shelf.depth}"
  var pull_limit = "{shelf.pull_limit}"
  var problem: Text? = none
  var last_seen = copy shelf

  // Save writes all five settings, so it would undo one that wasn't kept up to date.
  task follow_other_tabs {
    restart on shelf

    if shelf.start != @last_seen.start { @start = "{shelf.start}" }
    if shelf.weeks != @last_seen.weeks { @weeks = "{shelf.weeks}" }
    if shelf.facings != @last_seen.facings { @facings = "{shelf.facings}" }
    if shelf.depth != @last_seen.depth { @depth = "{shelf.depth}" }
    if shelf.pull_limit != @last_seen.pull_limit { @pull_limit = "{shelf.pull_limit}" }
    @last_seen = shelf
  }

  fn entered() -> Shelf? {
    Shelf {
      start: try start_date(@start),
      weeks: try Week.of(try @weeks.to_int()),
      facings: try Facing.of(try @facings.to_int()),
      depth: try Depth.of(try @depth.to_int()),
      pull_limit: try PullLimit.of(try @pull_limit.to_int()),
    }
  }

  // Gives the range of each field that's outside it. The shelf has to hold the blocks that it has,
  // and the closed weeks.
  fn refuse(reason: Str) {
    var message = Text(reason)
    if store.plan.closed > 0 and start_date(@start) != store.plan.shelf.start {
      message.add(" {refusals.explain(:start_locked)}")
    } else if start_date(@start) is none {
      message.add(" “First day of week 1” takes a date from 2000 to 2999.")
    }

    blocks = store.plan.products.map(product => product.block)
    least_weeks = max(blocks.map(it => it.last_order).max() else 1, store.plan.closed)
    for (label, typed, least, most) in [
      (weeks_label, @weeks, least_weeks, max_weeks),
      (facings_label, @facings, blocks.map(it => it.last_facing).max() else 1, max_facings),
      (depth_label, @depth, 1, 99),
      (pull_label, @pull_limit, 0, max_pull_limit),
    ] {
      if typed.to_int() is some(number) and least <= number <= most { continue }
      message.add(" {allowed(label, [(least, most)])}")
    }

    @problem = message.trim()
  }

  fn save() {
    if [@start, @weeks, @facings, @depth, @pull_limit].has("") {
      return refuse("Fill in all five fields.")
    }

    wanted = entered() else return refuse("")

    is_saved = store.change(plan => plan.set_shelf(wanted)) catch refusal {
      return refuse(reason_for(refusal, store.plan, wanted))
    }

    if is_saved { on.close() }
  }

  <dialog.Dialog aria-label="Shelf and season" on.close={on.close()}>
    <h2>"Shelf and season"</h2>
    <form novalidate on.submit={save()}>
      <label>"First day of week 1" <input type="date" value={edit @start}/></label>
      <label>{weeks_label} <input type="number" step="any" value={edit @weeks}/></label>
      <label>{facings_label} <input type="number" step="any" value={edit @facings}/></label>
      <label>{depth_label} <input type="number" step="any" value={edit @depth}/></label>
      <small class="muted">
        "A facing is the width of one packet. Orders keep every facing full, so a deeper shelf leaves longer tails."
      </small>
      <label>{pull_label} <input type="number" step="any" value={edit @pull_limit}/></label>
      <small class="muted">
        "This is in units. From the week before a product's next launch, leftovers that are this few are taken off the shelf and written off. Closed weeks stay as they were."
      </small>
      if @problem is some(message) { <p class="alert danger" role="alert">{message}</p> }
      <footer>
        <button type="button" on.click={on.close()}>"Cancel"</button>
        <button class="primary">"Save"</button>
      </footer>
    </form>
  </dialog.Dialog>
}

fn reason_for(refusal: Refusal, plan: Plan, wanted: Shelf) -> Text {
  // This one is told with the first day's other problems.
  if refusal is :start_locked { return "" }
  is_fixed = plan.products.any(it => plan.has_launched(it) and not wanted.fits(it.block))
  advice = if refusal is :off_shelf(_) and not is_fixed { " Move or remove it first." } else { "" }
  "{refusals.explain(refusal)}{advice}"
}
