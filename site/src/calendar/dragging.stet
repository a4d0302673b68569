// The pointer on the calendar. A drag only previews its change until it's let go.
import page
import ../commands
import ../rules/newcomers { newcomer }
import ../rules/product { Product }
import ../rules/reshaping { Grip, dragged, spanning }
import ../steady
import ../store

// A press on a block that slips no more than this many pixels is a click.
const most_slip = 4.0

// A press has to move this many pixels to draw a block, so that a shaky click doesn't add one.
const least_stroke = 8.0

// A point, from the board's top left corner, or a move. Both are measured in weeks and facings.
data Point { weeks: F64, facings: F64 }

type Subject = held(id: Int, grip: Grip) | empty_space

data Drag {
  press: PointerEvent,
  from: Point,
  // How far the calendar was scrolled sideways at the press, in pixels.
  scrolled: F64,
  subject: Subject,
  result: Product? = none,
}

var drag: Drag? = none

// This is where the dragged block would be, if another is in its way.
pub live refused_block = if @drag?.result is some(product) and not store.accepts(product) {
  some(product.block)
} else {
  none
}

// The press itself selects nothing, since that would take away a field before its entry was saved.
pub fn hold(id: Int, grip: Grip, event: PointerEvent) {
  // A finger scrolls the calendar, unless it's on the block that's already selected.
  if not event.touch or store.selected?.product.id == id { begin(:held(id, grip), event) }
}

pub fn press_empty_space(event: PointerEvent) { begin(:empty_space, event) }

fn begin(subject: Subject, event: PointerEvent) {
  if event.button != 0 or (@drag is some(other) and other.press.id != event.id) { return }
  from = point_of(event) else return
  scrolled = sideways_scroll() else return
  @drag = Drag { press: event, from, scrolled, subject }
  steady.keep_scroll()
}

pub fn follow(event: PointerEvent) {
  current = drag_of(event) else return
  result = result_of(current, event)
  if result == current.result { return }
  if current.subject is :held(id, _) {
    if result is none { return cancel() }
    store.select(id)
  }

  @drag = Drag { ..current, result }
  store.preview(result)
}

pub fn release(event: PointerEvent) {
  finished = drag_of(event) else return
  cancel()
  match (finished.subject, result_of(finished, event)) {
    (:held(_, _), some(product)) => store.put(product)
    // A press that slips off an edge, or whose block shifts away, makes no click on the block.
    (:held(id, _), none) => store.select(id)
    (:empty_space, some(product)) => commands.add_product_at(product.block)
    (:empty_space, none) => select_tail_at(cell_at(finished.from))
  }
}

pub fn cancel() {
  @drag = none
  store.preview(none)
}

fn drag_of(event: PointerEvent) -> Drag? {
  if @drag?.press.id == event.id { @drag } else { none }
}

// This reads the plan afresh, since a key or another tab may have changed it during the drag.
fn result_of(current: Drag, event: PointerEvent) -> Product? {
  if current.result is none and not is_drag(current, event) { return none }
  moved = try travel(current, event)
  match current.subject {
    :held(id, grip) => {
      product = try store.plan.find(id)
      weeks = moved.weeks.round().to_int_clamped(-99, 99)
      facings = moved.facings.round().to_int_clamped(-99, 99)
      Product { ..product, block: dragged(store.plan, product, grip, weeks, facings) }
    }
    :empty_space => {
      from = current.from
      to = Point { weeks: from.weeks + moved.weeks, facings: from.facings + moved.facings }
      newcomer(store.plan, try spanning(cell_at(from), cell_at(to)))
    }
  }
}

fn is_drag(current: Drag, event: PointerEvent) -> Bool {
  across = (event.client_x - current.press.client_x).abs()
  down = (event.client_y - current.press.client_y).abs()
  match current.subject {
    :held(_, _) => max(across, down) > most_slip
    :empty_space => not event.touch and max(across, down) >= least_stroke
  }
}

// How far the hand has moved since the press. It's measured in the window, since the board can
// shift as the page changes. Scrolling the calendar sideways counts, as only the person does that.
fn travel(current: Drag, event: PointerEvent) -> Point? {
  scrolled = (try sideways_scroll()) - current.scrolled
  in_cells(
    event.client_x - current.press.client_x + scrolled,
    event.client_y - current.press.client_y,
  )
}

action select_tail_at(cell: (Int, Int)) {
  restart if running

  // A finger hasn't moved the focus yet, and a field has to be left before it's taken away.
  Window.focus("board")
  await next_draw()

  (week, facing) = cell
  run = store.season.runs.first_where(it => it.holds(facing, week)) else return
  store.select(run.product.id)
}

fn point_of(event: PointerEvent) -> Point? {
  board = try page.rect("#board")
  in_cells(event.client_x - board.x, event.client_y - board.y)
}

fn in_cells(across: F64, down: F64) -> Point? {
  board = try page.rect("#board")
  shelf = store.plan.shelf
  Point {
    weeks: across / board.width * F64(shelf.weeks),
    facings: down / board.height * F64(shelf.facings),
  }
}

fn sideways_scroll() -> F64? {
  (try page.rect("#calendar")).x - (try page.rect(".calendar")).x
}

fn cell_at(point: Point) -> (Int, Int) {
  shelf = store.plan.shelf
  (
    point.weeks.floor().to_int_clamped(0, shelf.weeks - 1) + 1,
    point.facings.floor().to_int_clamped(0, shelf.facings - 1) + 1,
  )
}
