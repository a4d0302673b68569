// The dialog that sets the size of the shelf, the dates of the season and the limit for pulling.
import time
import widgets/dialog
import ./refusals
import ./rules/plan { Plan, Refusal, Shelf, StartDate, depth_range, year_range }
import ./rules/product { facing_range, week_range }
import ./rules/pulling { pull_limit_range }
import ./rules/range { Range }
import ./store
import ./typed_numbers { read_number }

const depth_note = "A facing is the width of one packet. Orders keep every facing full, so a deeper shelf leaves longer tails."
const pull_note = "This is in units. From the week before a product's next launch, leftovers that are this few are taken off the shelf and written off. Closed weeks stay as they were."

// The first day's range is that of its year.
table Setting | label: Str                | range: Range     | note: Str {
  start       | "First day of week 1"     | year_range       | ""
  weeks       | "Weeks in the season"     | week_range       | ""
  facings     | "Shelf width, in facings" | facing_range     | ""
  depth       | "Units in a full facing"  | depth_range      | depth_note
  pull_limit  | "Pull leftovers of up to" | pull_limit_range | pull_note
}

fn Setting.text_in(self, shelf: Shelf) -> Text {
  match self {
    :start => "{shelf.start}"
    :weeks => "{shelf.weeks}"
    :facings => "{shelf.facings}"
    :depth => "{shelf.depth}"
    :pull_limit => "{shelf.pull_limit}"
  }
}

// The shelf has to hold the blocks that it has, and the closed weeks.
fn Setting.range_in(self, plan: Plan) -> Range {
  needed = match self {
    :weeks => max(plan.products.map(it => it.block.last_order).max() else 0, plan.closed)
    :facings => plan.products.map(it => it.block.last_facing).max() else 0
    else => 0
  }

  Range { ..@range, least: max(@range.least, needed) }
}

// What's in the fields, in the order of the table.
data Form { texts: List<Text> }

fn Form.start(self) -> StartDate? {
  StartDate.of(try time.Date.parse(@texts[Int(Setting.start)]))
}

fn Form.number(self, setting: Setting) -> Int? {
  read_number(setting.label, @texts[Int(setting)], setting.range) catch _ { return none }
}

fn Form.shelf(self) -> Shelf? {
  Shelf {
    start: try @start(),
    weeks: try @number(:weeks),
    facings: try @number(:facings),
    depth: try @number(:depth),
    pull_limit: try @number(:pull_limit),
  }
}

// Says what a field takes, if this plan can't have what's in it.
fn Form.problem_with(self, setting: Setting, plan: Plan) -> Text? {
  range = setting.range_in(plan)
  if setting != :start {
    _ = read_number(setting.label, @texts[Int(setting)], range) catch bad { return bad.message }
  } else if plan.closed > 0 and @start() != plan.shelf.start {
    return refusals.explain(:start_locked)
  } else if @start() is none {
    return "“{setting.label}” takes a date from {range.least} to {range.most}."
  }

  none
}

fn reason_for(refusal: Refusal, plan: Plan, wanted: Shelf) -> Text {
  // `problem_with` tells this one.
  if refusal is :start_locked { return "" }
  is_fixed = plan.products.any(it => plan.has_launched(it) and not wanted.fits(it.block))
  advice = if refusal is :off_shelf(_) and not is_fixed { " Move or remove it first." } else { "" }
  "{refusals.explain(refusal)}{advice}"
}

pub view Settings(shelf: Shelf, on.close) {
  var form = Form { texts: Setting.all.map(setting => setting.text_in(shelf)) }
  var problem: Text? = none
  var last_seen = copy shelf

  // Save writes every setting, so it would undo one that wasn't kept up to date.
  task follow_other_tabs {
    restart on shelf

    for i, setting in Setting.all {
      text = setting.text_in(shelf)
      if text != setting.text_in(@last_seen) { @form.texts[i] = text }
    }

    @last_seen = shelf
  }

  fn refuse(reason: Str) {
    problems = Setting.all.filter_map(setting => @form.problem_with(setting, store.plan))
    @problem = "{reason} {problems.join(" ")}".trim()
  }

  fn save() {
    if @form.texts.has("") { return refuse("Fill in all five fields.") }
    wanted = @form.shelf() else return refuse("")
    is_saved = store.change(plan => plan.set_shelf(wanted)) catch refusal {
      return refuse(reason_for(refusal, store.plan, wanted))
    }

    if is_saved { on.close() }
  }

  <dialog.Dialog aria-label="Shelf and season" on.close={on.close()}>
    <h2>"Shelf and season"</h2>
    <form novalidate on.submit={save()}>
      for i, setting in Setting.all key i {
        <label>
          {setting.label}
          if setting == :start {
            <input type="date" value={edit @form.texts[i]}/>
          } else {
            <input type="number" step="any" value={edit @form.texts[i]}/>
          }
        </label>
        if not setting.note.is_empty() { <small class="muted">{setting.note}</small> }
      }
      if @problem is some(message) { <p class="alert danger" role="alert">{message}</p> }
      <footer>
        <button type="button" on.click={on.close()}>"Cancel"</button>
        <button class="primary">"Save"</button>
      </footer>
    </form>
  </dialog.Dialog>
}
