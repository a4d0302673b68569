// What the page tests share. Their shelf has 12 weeks and 6 facings, as in rules/fixtures.tests.
import json
import test_tabs { BrowserTab, css, open_blank_tab }
import ./rules/fixtures { block, plan_of, snack }
import ./rules/plan { Plan }
import ./rules/product { Product }

// The messages that pop up at the window's edge. The toasts widget marks each with its kind.
pub const messages = css("[data-kind]")

pub fn open_with(products: [Product]) -> BrowserTab { open_plan(plan_of(products)) }

pub fn open_plan(plan: Plan) -> BrowserTab { open_stored(json.encode(plan)) }

// The sample, under the warning that the saved plan couldn't be read. The first change removes it.
pub fn open_under_warning() -> BrowserTab { open_stored("not a plan") }

fn open_stored(text: Str) -> BrowserTab {
  tab = open_blank_tab()
  tab.store(:local, "plan", text)
  tab.visit("/")
  tab
}

// Starts the page afresh on another plan, which is much quicker than opening another tab.
pub fn reload_with(tab: BrowserTab, plan: Plan) {
  tab.store(:local, "plan", json.encode(plan))
  tab.reload()
}

// Another tab saves this plan, and this one doesn't hear of it, as happens while it's frozen.
pub fn save_unheard(tab: BrowserTab, theirs: Plan) {
  tab.store(:local, "plan", json.encode(theirs), is_heard: false)
}

pub fn open_file(tab: BrowserTab, text: Str) {
  tab.add_file("plan.json", "application/json", text.bytes)
  tab.type(css("input[type=file]"), "plan.json")
}

pub fn choose_from_menu(tab: BrowserTab, item: Str) {
  tab.click("Plan")
  tab.click(item)
}

pub fn download(tab: BrowserTab, item: Str) -> Text {
  choose_from_menu(tab, item)
  (tab.downloads().last() else panic("nothing was downloaded")).text()
}

pub fn open_settings(tab: BrowserTab) { choose_from_menu(tab, "Shelf and season…") }

// A field under Details is saved only once it's entered or left.
pub fn enter(tab: BrowserTab, field: Str, text: Str) {
  tab.type(field, text)
  tab.press("enter")
}

pub fn saved_plan(tab: BrowserTab) -> Plan {
  json.try_decode<Plan>(tab.stored(:local, "plan") else "") else panic("no plan is saved")
}

pub fn profit(tab: BrowserTab) -> Text { only_text(tab, "#profit") }

// The season's profit, and then the profit so far if that's shown.
pub fn profits(tab: BrowserTab) -> List<Text> { tab.texts(css("#profit, #so-far")) }

pub fn pace(tab: BrowserTab) -> Text { only_text(tab, "#pace") }

fn only_text(tab: BrowserTab, selector: Str) -> Text {
  [text] = tab.texts(css(selector)) else panic("the page should show just one of these")
  text
}

// The rows of figures in the table that's on show. A row with only one cell has none.
pub fn table_rows(tab: BrowserTab) -> List<Text> { tab.texts(css("tbody tr:has(td + td)")) }

// Enters A's figures, and leaves any other product's as they're filled in.
pub fn close_week(tab: BrowserTab, week: Int, cases: Int, sold: Int) {
  tab.click("Close week {week}")
  tab.type("A, cases delivered", "{cases}")
  tab.type("A, units sold", "{sold}")
  tab.click("Save")
}

// Snack 1 is ordered 5, 1 and 1 cases, and has 14 units left. It sells 5, 3, 1 and 1 of them, and
// the other 4 are written off in week 8. Until then, Snack 2 has only one of its two facings.
pub fn open_with_collision() -> BrowserTab {
  open_with([snack(1, block(1, 3, 1, 2)), snack(2, block(5, 6, 2, 3))])
}

// Snack 2 holds the facings until the end of week 2. Snack 1 is meant to launch in that week.
pub fn open_with_wait(last_order: Int, next_launch: Int) -> BrowserTab {
  open_with([
    snack(1, block(2, last_order, 1, 2)),
    snack(2, block(1, 1, 1, 2)),
    snack(3, block(next_launch, next_launch, 1, 2)),
  ])
}

pub fn scroll_to_foot(tab: BrowserTab) { scroll_page(tab, 10_000.0) }

// The wheel is turned in the window's margin, where the pointer previews nothing.
pub fn scroll_page(tab: BrowserTab, down: F64) {
  point_in_window(tab, 2.0, 2.0)
  tab.scroll_by(css("html"), 0.0, down)
}

// A hand moves the pointer in the window, and doesn't follow an element that shifts under it.
pub fn point_in_window(tab: BrowserTab, x: F64, y: F64) {
  page = tab.bounding_box(css("html"))
  tab.point_at(css("html"), x - page.x, y - page.y)
}

pub fn middle_of(tab: BrowserTab, target: Str) -> (F64, F64) {
  box = tab.bounding_box(target)
  (box.x + box.width / 2.0, box.y + box.height / 2.0)
}

// The first and last weeks, and the first and last facings, that an element covers on the screen.
pub fn cells_under(tab: BrowserTab, target: Str) -> (Int, Int, Int, Int) {
  board = tab.bounding_box(css("#board"))
  box = tab.bounding_box(target)
  (week, facing) = (board.width / 12.0, board.height / 6.0)
  (
    nearest((box.x - board.x) / week) + 1,
    nearest((box.x + box.width - board.x) / week),
    nearest((box.y - board.y) / facing) + 1,
    nearest((box.y + box.height - board.y) / facing),
  )
}

fn nearest(number: F64) -> Int { number.round().to_int() else panic("that isn't a number") }
