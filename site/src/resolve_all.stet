// Resolve all, which asks before it makes things worse.
import widgets/dialog
import widgets/toasts
import ./rules/resolution { Resolution, resolve }
import ./store
import ./words { signed_yen }

pub action start() {
  skip if running

  resolution = resolve(store.plan)
  if resolution.does_harm() and not await is_wanted(resolution) { return }
  apply(resolution)
}

task withdraw_old_question {
  restart on store.plan

  if start.running {
    start.stop()
    report_outdated()
  }
}

fn is_wanted(resolution: Resolution) -> Bool {
  claim if result { dialog.confirm returned true }

  lines = ["Change in profit: {signed_yen(resolution.gain)}."]
    + resolution.new_collisions.map(
      it => "{it.tail.product.name} would run into {it.launch.product.name} in week {it.first_week()}."
    )
    + resolution.undelivered.map(run => "{run.product.name} would never be delivered.")

  await dialog.confirm(
    "Resolve all would make some things worse",
    detail: lines.join("\n"),
    accept: "Apply",
    decline: "Cancel",
    is_destructive: true,
  )
}

fn apply(resolution: Resolution) {
  if store.plan != resolution.before { return report_outdated() }
  if store.adopt(resolution.after) { report(resolution) }
}

fn report_outdated() {
  toasts.show(
    "The plan has changed, so nothing was applied. Check it and try again.",
    kind: :warning,
  )
}

fn report(resolution: Resolution) {
  left = store.season.collisions().size
  profit = "Profit: {signed_yen(resolution.gain)}."
  if left == 0 {
    return toasts.show("Every tail now clears in time. {profit}", kind: :success)
  }

  changed = resolution.after.products.count(product => not resolution.before.products.has(product))
  done = if changed > 0 {
    "Changed {changed.with_noun("ending", "endings")}. {profit} "
  } else {
    ""
  }

  remaining = left.with_noun("collision is", "collisions are")
  toasts.show("{done}{remaining} left. Try a smaller case, or a later launch.", kind: :warning)
}
