// How the page words a change that the plan refuses.
import widgets/toasts
import ./rules/plan { Refusal }

pub fn tell(refusal: Refusal) { toasts.show(explain(refusal), kind: :warning) }

pub fn explain(refusal: Refusal) -> Text {
  match refusal {
    :off_shelf(name) => "That would put {name} off the calendar."
    :taken_by(name) => "{name} is already being ordered for that space."
    :locked(name) => "{name} launched in a closed week, so its launch, facings, case size, shelf life, price and cost are locked."
    :launched(name) => "{name} launched in a closed week, so it can't be removed."
    :orders_over(name) => "A week has closed since {name}'s last order, so that can't move."
    :early_launch(closed) =>
      "Nothing can launch before week {closed + 1}, since {closed_weeks(closed)}."
    :early_last_order(closed) =>
      "A last order can't move to before week {closed}, since {closed_weeks(closed)}."
    :start_locked => "The first day is locked while any week is closed."
    :short_season(closed) => "The season can't drop week {closed}, which is closed."
  }
}

fn closed_weeks(closed: Int) -> Text {
  if closed == 1 { "week 1 is closed" } else { "weeks 1–{closed} are closed" }
}
