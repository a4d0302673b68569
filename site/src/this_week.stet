// The line above the calendar that names this week, with the buttons that close and reopen one.
import icons { Icon }
import locale
import widgets/toasts
import ./closing_form { ClosingForm }
import ./rules/product { Week }
import ./store

pub view ThisWeek() {
  // The form stays with the week that it was opened for, even if another tab closes that.
  var closing: Week? = none

  <div class="this-week" tabindex="-1">
    if store.plan.this_week() is some(week) {
      day = locale.date(store.plan.shelf.first_day_of(week), :month_and_day)
      <p><b>"This week is week {week}"</b><span class="muted wide-only">", from {day}"</span></p>
    } else {
      <p><b>"Every week is closed"</b></p>
    }
    if store.plan.closed > 0 {
      <button class="small ghost" on.click={reopen()}>
        <Icon name={icons.lock_open}/>"Reopen week {store.plan.closed}"
      </button>
    }
    if store.plan.this_week() is some(week) {
      <button class="small" on.click={@closing = week}>
        <Icon name={icons.lock}/>"Close week {week}"
      </button>
    }
  </div>
  if @closing is some(week) { <ClosingForm week={week} on.close={@closing = none}/> }
}

fn reopen() {
  week = store.plan.closed
  if not store.change(plan => plan.reopen_week()) { return }
  toasts.show("Reopened week {week}. Undo brings its figures back.")
}
