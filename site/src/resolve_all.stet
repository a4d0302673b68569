// Resolve all, which asks before it makes things worse.
import widgets/dialog
import widgets/toasts
import ./rules/resolution { Resolution, resolve }
import ./rules/season { Collision }
import ./store
import ./words { signed_yen }

pub action start() {
  skip if running

  resolution = resolve(store.plan)
  if resolution.does_harm() and not await is_wanted(resolution) { return }
  apply(resolution)
}

task withdraw_old_question {
  restart on store.plan

  if start.running {
    start.stop()
    report_outdated()
  }
}

fn is_wanted(resolution: Resolution) -> Bool {
  claim if result { dialog.confirm returned true }

  await dialog.confirm(
    "Resolve all would make some things worse",
    detail: describe(resolution),
    accept: "Apply",
    decline: "Cancel",
    is_destructive: true,
  )
}

// The totals come first, since a long list has to be scrolled.
fn describe(resolution: Resolution) -> Text {
  (collisions, undelivered) = (resolution.new_collisions, resolution.undelivered)
  var text = "Change in profit: {signed_yen(resolution.gain)}.\n"
  if not collisions.is_empty() { text.add("New collisions: {collisions.size}.\n") }
  if not undelivered.is_empty() { text.add("Products left undelivered: {undelivered.size}.\n") }

  for collision in collisions {
    (tail, launch) = (collision.tail.product, collision.launch.product)
    text.add("\n{tail.name} would run into {launch.name} in week {launch.block.launch}.")
  }

  for run in undelivered { text.add("\n{run.product.name} would never be delivered.") }
  text
}

fn apply(resolution: Resolution) {
  if store.plan != resolution.before { return report_outdated() }
  if store.adopt(resolution.after) { report(resolution) }
}

fn report_outdated() {
  toasts.show(
    "The plan has changed, so nothing was applied. Check it and try again.",
    kind: :warning,
  )
}

fn report(resolution: Resolution) {
  profit = "Profit: {signed_yen(resolution.gain)}."
  if resolution.clears_every_tail() {
    return toasts.show("Every tail now clears in time. {profit}", kind: :success)
  }

  changed = resolution.after.products.count(product => not resolution.before.products.has(product))
  done = if changed > 0 {
    "Changed {changed.with_noun("ending", "endings")}. {profit} "
  } else {
    ""
  }

  left = store.season.open_collisions()
  if left.is_empty() {
    return toasts.show("{done}No collisions are left in open weeks.", kind: :success)
  }

  remaining = left.size.with_noun("collision is", "collisions are")
  toasts.show("{done}{remaining} left.{what_to_try(left)}", kind: :warning)
}

// A product's case size and its launch are locked once its launch week is closed.
fn what_to_try(left: [Collision]) -> Text {
  if left.any(it => not store.plan.has_launched(it.tail.product)) {
    " Try a smaller case, or a later launch."
  } else if left.any(it => not store.plan.has_launched(it.launch.product)) {
    " Try a later launch."
  } else {
    ""
  }
}
