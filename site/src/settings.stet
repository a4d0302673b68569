// The dialog that sets the size of the shelf and the dates of the season.
import widgets/dialog
import ./rules/plan { Depth, Shelf, StartDate }
import ./rules/product { Facing, Week }
import ./store

pub view Settings(shelf: Shelf, on.close) {
  var start: StartDate? = shelf.start
  var weeks: Week? = shelf.weeks
  var facings: Facing? = shelf.facings
  var depth: Depth? = shelf.depth
  var problem: Text? = none
  var last_seen = copy shelf

  // Save writes all four settings, so it would undo one that wasn't kept up to date.
  task follow_other_tabs {
    restart on shelf

    if shelf.start != @last_seen.start { @start = shelf.start }
    if shelf.weeks != @last_seen.weeks { @weeks = shelf.weeks }
    if shelf.facings != @last_seen.facings { @facings = shelf.facings }
    if shelf.depth != @last_seen.depth { @depth = shelf.depth }
    @last_seen = shelf
  }

  fn entered() -> Shelf? {
    Shelf { start: try @start, weeks: try @weeks, facings: try @facings, depth: try @depth }
  }

  fn save() {
    wanted = entered() else {
      @problem = "Fill in all four fields."
      return
    }

    var next = copy store.plan
    next.set_shelf(wanted) catch refusal {
      @problem = "{store.explain(refusal)} Move or remove it first."
      return
    }

    if store.adopt(next) { on.close() }
  }

  <dialog.Dialog aria-label="Shelf and season" on.close={on.close()}>
    <h2>"Shelf and season"</h2>
    <form on.submit={save()}>
      <label>"First day of week 1" <input type="date" value={edit @start}/></label>
      <label>"Weeks in the season" <input type="number" value={edit @weeks}/></label>
      <label>"Shelf width, in facings" <input type="number" value={edit @facings}/></label>
      <label>"Units in a full facing" <input type="number" value={edit @depth}/></label>
      <small class="muted">
        "A facing is the width of one packet. Orders keep every facing full, so a deeper shelf leaves longer tails."
      </small>
      if @problem is some(message) { <p class="alert danger" role="alert">{message}</p> }
      <footer>
        <button type="button" on.click={on.close()}>"Cancel"</button>
        <button class="primary">"Save"</button>
      </footer>
    </form>
  </dialog.Dialog>
}
