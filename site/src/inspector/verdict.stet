// Says whether the selected product clears before the next launch, and when to stop ordering it.
import locale
import ../rules/endings { Comparison, Ending, Outcome }
import ../rules/plan { follows }
import ../rules/season { Run, still_collides }
import ../store
import ../words { units, yen }

pub view Verdict(run: Run, comparison: Comparison?) {
  if comparison is some(found) {
    clears = found.outcome_of(found.as_planned).clears
    <div
      class="verdict"
      class.clears={clears}
      class.collides={not clears}
      class.may-pull={run.room.pull_limit > 0}
      role="status"
    >
      <p>
        {if clears { clearing(run, found) } else { problem(run, found) }}
      </p>
      <div class="advice"><p><b>{suggestion(run, found)}</b></p><Pace run={run}/></div>
      if found.suggested_last_order is some(last_order) {
        outcome = found.outcome_of(Ending { ..found.as_planned, last_order })
        if caveat(outcome) is some(text) { <small>{text}</small> }
        if outcome.gain < 0 {
          <small class="loss">
            "That earns {yen(-outcome.gain)} less than the plan as it stands."
          </small>
        }
      }
      <Pulls run={run}/>
    </div>
  } else {
    <div class="verdict" role="status">
      if run.is_finished() {
        <p>"It's finished, since it has no stock and its last order can't move."</p>
      } else {
        <p>"Nothing launches on these facings after it, so there's no date to clear by."</p>
      }
      <div class="advice"><p><b>{open_ending(run)}</b></p><Pace run={run}/></div>
      <Pulls run={run}/>
    </div>
  }
  <Wait run={run}/>
}

view Pace(run: Run) {
  <span
    id="pace"
    class="badge"
    data-tip="Real sales against expected, in its last two closed weeks"
  >
    "Pace {run.ledger.pace()}%"
  </span>
}

// There can be more than one, if its orders were made to go on after a pull in a closed week.
view Pulls(run: Run) {
  for entry in run.ledger.entries.filter(it => it.pulled > 0) key entry.week {
    has = if entry.week <= run.room.closed { "It had" } else { "As planned, it has" }
    <small class="pull">"{has} {units(entry.pulled)} pulled in week {entry.week}."</small>
  }
}

fn undelivered(run: Run) -> Text {
  if run.ledger.entries.any(entry => entry.facings > 0) {
    "It's never delivered, since no case came while it had a facing."
  } else {
    "It's never delivered, since its orders stop before it gets a facing."
  }
}

fn clearing(run: Run, comparison: Comparison) -> Text {
  "Its stock is gone by the end of week {run.gone() - 1}, in time for {launch(run, comparison)}."
}

fn problem(run: Run, comparison: Comparison) -> Text {
  if not run.ledger.has_delivery() { return undelivered(run) }
  leftovers = run.tally(comparison.next_launch - 1).on_hand
  has = if comparison.next_launch <= run.room.closed { "had" } else { "has" }
  "It still {has} {units(leftovers)} on the shelf at {launch(run, comparison)}."
}

fn launch(run: Run, comparison: Comparison) -> Text {
  names = store.plan.products
    .filter(
      next => follows(next.block, run.product.block) and next.block.launch == comparison.next_launch
    )
    .map(next => Text(next.name))
  "the launch of {locale.list(names)} in week {comparison.next_launch}"
}

fn suggestion(run: Run, comparison: Comparison) -> Text {
  markdown = run.product.markdown
  price = if markdown == 0 { "at full price" } else { "with {markdown}% off" }
  week = comparison.suggested_last_order else return "No last order clears in time {price}."
  "Suggested last order: week {week}, {price}."
}

// The latest order isn't always a good one, since stock also clears by going out of date.
fn caveat(suggested: Outcome) -> Text? {
  run = suggested.run
  written_off = run.totals().written_off
  if written_off > 0 { return "That means writing off {units(written_off)}." }

  last_delivery = (try run.ledger.entries.last_where(entry => entry.cases > 0)).week
  if last_delivery < suggested.ending.last_order {
    "It needs no more cases after week {last_delivery}."
  } else {
    none
  }
}

fn open_ending(run: Run) -> Text {
  if not run.ledger.has_delivery() { return undelivered(run) }
  on_hand = run.ledger.on_hand()
  if on_hand > 0 { return "It ends the season with {units(on_hand)} on hand." }
  "Its stock is gone by the end of week {run.gone() - 1}."
}

// If an earlier product holds up this one's launch, that's the one to change.
view Wait(run: Run) {
  blockers = store.season.collisions().filter(it => it.launch.product.id == run.product.id)

  if blockers.is_empty() { return }

  missed = run.totals().missed
  is_over = not blockers.any(it => still_collides(it.tail, it.launch))
  (misses, waits) = if is_over { ("missed", "waited") } else { ("misses", "waits") }

  <p class="wait">
    "It {misses} {missed.with_noun("sale", "sales")} while it {waits} for "
    for i, blocker in blockers key i {
      if i > 0 { " and " }
      <button class="link" on.click={store.select(blocker.tail.product.id)}>
        {blocker.tail.product.name}
      </button>
    }
    " to clear."
  </p>
}
