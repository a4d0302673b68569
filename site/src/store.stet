// The plan, with its saving and its Undo, and the product that's selected.
import json
import storage
import extra/undo
import widgets/toasts
import ./refusals
import ./rules/endings { compare }
import ./rules/plan { Plan, Refusal }
import ./rules/product { Product }
import ./rules/season { play }
import ./sample { sample_plan }

pub const plan_key = "plan"

live saved = storage.slot(plan_key, sample_plan(), on.outside_change: forget_history())

var history = undo.History<Plan>.new(200)
var selected_id: Int? = 1

// A change that's being pointed at or dragged. The calendar shows it, but it isn't in the plan.
var trial: Product? = none

pub live plan = @saved.value
pub live is_unreadable = @saved.is_unreadable
pub live season = play(@plan)
pub live selected = @season.runs.first_where(run => run.product.id == @selected_id)
pub live comparison = if @selected is some(run) { compare(@plan, run) } else { none }

pub live shown_season = if plan_with(@plan, @trial) is some(tried) { play(tried) } else { @season }
pub live is_previewing = @trial is some(product) and not @plan.products.has(product)

pub live can_undo = @history.can_undo()
pub live can_redo = @history.can_redo()

fn plan_with(take changed: Plan, product: read Product?) -> Plan? {
  changed.put(try product) catch _ { return none }
  changed
}

pub fn accepts(product: Product) -> Bool { plan_with(@plan, product) is not none }

pub fn select(id: Int?) { (@selected_id, @trial) = (id, none) }

pub fn preview(product: Product?) { @trial = product }

// Makes a change to a copy of the plan, and adopts that. A refusal is left to the caller.
pub fn change<E>(make_change: fn(edit Plan) fails E) -> ignorable Bool fails E {
  var next = copy @plan
  make_change(edit next)
  adopt(next)
}

// Makes a change, or else tells the person why it's refused and returns false.
pub fn change_or_tell(make_change: fn(edit Plan) fails Refusal) -> Bool {
  change(make_change) catch refusal {
    refusals.tell(refusal)
    false
  }
}

// Adds or changes a product.
pub fn put(product: Product) -> ignorable Bool { change_or_tell(next => next.put(product)) }

// Makes this the plan, as one step that can be undone. Returns false if `save` turns it down.
pub fn adopt(next: Plan) -> Bool {
  @trial = none
  before = copy @plan
  if next == before { return true }
  if not save(next) { return false }
  @history.record(before)
  true
}

// This tab may not have heard of another's change yet. Then it takes that tab's plan, tells the
// person and returns false.
fn save(next: Plan) -> ignorable Bool {
  known = copy @plan
  stored = Storage.get(:local, plan_key) else ""
  is_saved = @saved.change(newest => {
    // The sample stands in when no plan is saved, and then it's nobody's work.
    is_safe = newest == known or not is_plan(stored)
    if is_safe { newest = copy next }
    is_safe
  })

  if not is_saved {
    forget_history()
    toasts.show("Another tab has changed the plan, so check it and try again.", kind: :warning)
  }

  is_saved
}

pub fn is_plan(text: Str) -> Bool { json.try_decode<Plan>(text) is not none }

pub fn undo_step() {
  var restored = copy @plan
  if @history.undo(edit restored) { save(restored) }
  @trial = none
}

pub fn redo_step() {
  var restored = copy @plan
  if @history.redo(edit restored) { save(restored) }
  @trial = none
}

// Undo would erase what another tab has done, so that tab's change ends the history.
fn forget_history() {
  @history.clear()
  @trial = none
}
