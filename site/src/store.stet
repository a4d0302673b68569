// The plan, which is saved in the browser, and the product that's selected.
import json
import storage
import extra/undo
import widgets/toasts
import ./rules/endings { compare }
import ./rules/plan { Plan, Refusal }
import ./rules/product { Block, Product }
import ./rules/season { play }
import ./sample { sample_plan }

live saved = storage.slot("plan", sample_plan(), on.outside_change: forget_history())

var history = undo.History<Plan>.new(200)
var selected_id: Int? = 1

// A change that's being pointed at or dragged. The calendar shows it, but it isn't in the plan.
var trial: Product? = none

pub live plan = @saved.value
pub live is_unreadable = @saved.is_unreadable
pub live season = play(@plan)
pub live selected = @season.runs.first_where(run => run.product.id == @selected_id)
pub live comparison = if @selected is some(run) { compare(@plan, run) } else { none }

pub live shown_season = if plan_with(@plan, @trial) is some(tried) { play(tried) } else { @season }
pub live is_previewing = @trial is some(product) and not @plan.products.has(product)

pub live can_undo = @history.can_undo()
pub live can_redo = @history.can_redo()

fn plan_with(take changed: Plan, product: read Product?) -> Plan? {
  changed.put(try product) catch _ { return none }
  changed
}

pub fn accepts(product: Product) -> Bool { plan_with(@plan, product) is not none }

pub fn select(id: Int?) { (@selected_id, @trial) = (id, none) }

pub fn preview(product: Product?) { @trial = product }

// Makes this the plan, as one step that can be undone. Returns false if `save` turns it down.
pub fn adopt(next: Plan) -> Bool {
  @trial = none
  before = copy @plan
  if next == before { return true }
  if not save(next) { return false }
  @history.record(before)
  true
}

// This tab may not have heard of another's change yet. Then it takes that tab's plan, tells the
// person and returns false.
fn save(next: Plan) -> ignorable Bool {
  known = copy @plan
  stored = Storage.get(:local, "plan") else ""
  is_saved = @saved.change(newest => {
    // The sample stands in when no plan is saved, and then it's nobody's work.
    is_safe = newest == known or not is_plan(stored)
    if is_safe { newest = copy next }
    is_safe
  })

  if not is_saved {
    forget_history()
    toasts.show("Another tab has changed the plan, so check it and try again.", kind: :warning)
  }

  is_saved
}

fn is_plan(text: Str) -> Bool { json.try_decode<Plan>(text) is not none }

// The texts that couldn't be read, oldest first. One stays in the plan's place until the next save,
// which moves it to "plan.unread", or to "plan.unread.2" and so on if that's taken.
pub fn unreadable_plans() -> List<Text> {
  var texts = Storage.keys(:local)
    .filter(key => key.starts_with("plan.unread"))
    .sorted_by(key => key.size)
    .filter_map(key => Storage.get(:local, key))
  if Storage.get(:local, "plan") is some(text) and not is_plan(text) and not texts.has(text) {
    texts.push(text)
  }

  texts
}

// Adds or changes a product. If it can't, this tells the person why and returns false.
pub fn put(product: Product) -> ignorable Bool {
  var next = copy @plan
  next.put(product) catch refusal {
    toasts.show(explain(refusal), kind: :warning)
    return false
  }

  adopt(next)
}

// A block of none is one that would be beyond the edge of any calendar.
pub fn place(product: Product, block: Block?) {
  match block {
    some(wanted) => put(Product { ..product, block: wanted })
    none => toasts.show(explain(:off_shelf(product.name)), kind: :warning)
  }
}

pub fn explain(refusal: Refusal) -> Text {
  match refusal {
    :off_shelf(name) => "That would put {name} off the calendar."
    :taken_by(name) => "{name} is already being ordered for that space."
    :locked(name) => "{name} launched in a closed week, so its launch, facings, case size, shelf life, price and cost are locked."
    :launched(name) => "{name} launched in a closed week, so it can't be removed."
    :orders_over(name) => "A week has closed since {name}'s last order, so that can't move."
    :early_launch(closed) =>
      "Nothing can launch before week {closed + 1}, since {closed_weeks(closed)}."
    :early_last_order(closed) =>
      "A last order can't move to before week {closed}, since {closed_weeks(closed)}."
    :start_locked => "The first day is locked while any week is closed."
    :short_season(closed) => "The season can't drop week {closed}, which is closed."
  }
}

fn closed_weeks(closed: Int) -> Text {
  if closed == 1 { "week 1 is closed" } else { "weeks 1–{closed} are closed" }
}

pub fn undo_step() {
  var restored = copy @plan
  if @history.undo(edit restored) { save(restored) }
  @trial = none
}

pub fn redo_step() {
  var restored = copy @plan
  if @history.redo(edit restored) { save(restored) }
  @trial = none
}

// Undo would erase what another tab has done, so that tab's change ends the history.
fn forget_history() {
  @history.clear()
  @trial = none
}
