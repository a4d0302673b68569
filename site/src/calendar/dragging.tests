import random
import test_tabs { BrowserTab, css }
import ../helpers {
  cells_under, messages, middle_of, open_plan, open_under_warning, open_with_collision,
  point_in_window, profit, reload_with, saved_plan, scroll_to_foot,
}
import ../rules/fixtures { closed_with, pair, slowing, small_shelf }
import ../rules/plan { Plan, Shelf }
import ../rules/product { Block }
import ../sample { sample_plan }

with test_tabs

// A point is in weeks and facings from the board's corner, so (0.5, 0.5) is in the first cell.
fn pixels(tab: BrowserTab, weeks: F64, facings: F64, shelf: Shelf = small_shelf()) -> (F64, F64) {
  board = tab.bounding_box(css("#board"))
  (weeks * board.width / F64(shelf.weeks), facings * board.height / F64(shelf.facings))
}

fn move_to(tab: BrowserTab, weeks: F64, facings: F64) {
  (x, y) = pixels(tab, weeks, facings)
  tab.point_at(css("#board"), x, y)
}

fn start_drag(tab: BrowserTab, from: (F64, F64), to: (F64, F64)) {
  move_to(tab, from.0, from.1)
  tab.pointer_down()
  move_to(tab, to.0, to.1)
}

test "a dragged block's tail follows it, and the whole drag is one step" {
  tab = open_with_collision()
  start_drag(tab, (1.5, 0.5), (1.5, 2.5))
  move_to(tab, 2.5, 3.5)
  expect cells_under(tab, css("#tail-1")) == (5, 9, 4, 5) and tab.count(css(".collision")) == 0
  tab.pointer_up()
  expect tab.name_of(css("#block-1")) == "Snack 1, weeks 2–4, facings 4–5"
  tab.click("Undo")
  expect cells_under(tab, css("#block-1")) == (1, 3, 1, 2) and tab.is_disabled("Undo")
}

test "the right edge sets the last order, and the bottom edge the width" {
  tab = open_with_collision()
  start_drag(tab, (2.95, 1.0), (1.95, 1.0))
  tab.pointer_up()
  expect tab.count(css(".collision")) == 0
  start_drag(tab, (1.0, 1.92), (1.0, 3.9))
  tab.pointer_up()
  expect tab.name_of(css("#block-1")) == "Snack 1, weeks 1–2, facings 1–4"
}

test "a block that's dropped on another goes back, with the reason" {
  tab = open_with_collision()
  start_drag(tab, (1.5, 0.5), (4.5, 0.5))
  expect cells_under(tab, css(".refused")) == (4, 6, 1, 2)
  tab.pointer_up()
  expect tab.is_visible("Snack 2 is already being ordered for that space.")
  expect tab.count(css(".refused")) == 0 and tab.is_disabled("Undo")
}

test "Escape gives a drag up" {
  tab = open_with_collision()
  start_drag(tab, (1.5, 0.5), (1.5, 4.5))
  tab.press("escape")
  move_to(tab, 2.5, 4.5)
  tab.pointer_up()
  expect cells_under(tab, css("#block-1")) == (1, 3, 1, 2) and tab.is_disabled("Undo")
}

test "a product that's removed in the middle of a drag stays removed" {
  tab = open_with_collision()
  start_drag(tab, (1.5, 0.5), (1.5, 4.5))
  tab.press("delete")
  move_to(tab, 2.5, 4.5)
  tab.pointer_up()
  expect tab.count(css(".block")) == 1
}

test "a drag across empty space draws a product, in any direction" {
  tab = open_with_collision()
  start_drag(tab, (3.5, 5.5), (1.5, 4.5))
  tab.pointer_up()
  expect tab.name_of(css("#block-3")) == "Sakura Special, weeks 2–4, facings 5–6"
  expect tab.is_focused("Name")
}

test "a click selects a block or its tail, and adds nothing" {
  tab = open_with_collision()
  tab.click(css("#block-2"))
  expect tab.texts(css(".inspector h2")) == ["Snack 2"]
  for at in [(10.5, 5.5), (3.5, 0.5)] {
    start_drag(tab, at, (at.0 + 0.03, at.1))
    tab.pointer_up()
  }

  expect tab.texts(css(".inspector h2")) == ["Snack 1"] and tab.is_disabled("Undo")
}

test "a finger moves the selected block, unless it's interrupted" {
  tab = open_with_collision()
  (from, to) = (pixels(tab, 1.5, 0.5), pixels(tab, 1.5, 4.5))
  for is_interrupted in [true, false] {
    expect cells_under(tab, css("#block-1")) == (1, 3, 1, 2)
    tab.finger_down(css("#board"), from.0, from.1)
    tab.finger_move(css("#board"), to.0, to.1)
    if is_interrupted { tab.cancel_touch() } else { tab.finger_up() }
  }

  expect cells_under(tab, css("#block-1")) == (1, 3, 5, 6)
  tab.tap(css("#block-2"))
  expect tab.texts(css(".inspector h2")) == ["Snack 2"]
}

test "a drag that begins with an entry half made keeps both" {
  tab = open_with_collision()
  tab.click("Details")
  tab.type("Units in a case", "10")
  start_drag(tab, (1.5, 0.5), (1.5, 4.5))
  tab.pointer_up()
  expect cells_under(tab, css("#block-1")) == (1, 3, 5, 6)
  expect tab.texts(css("#tail-1 .leftovers")) == ["10 left"]
}

fn tap_at(tab: BrowserTab, weeks: F64, facings: F64) {
  (x, y) = pixels(tab, weeks, facings)
  tab.finger_down(css("#board"), x, y)
  tab.finger_up()
}

test "a tap on another product's tail keeps what's been typed" {
  tab = open_with_collision()
  tab.click(css("#block-2"))
  tab.click("Details")
  tab.type("Name", "Plum Chips")
  tap_at(tab, 3.5, 0.5)
  expect tab.texts(css(".inspector h2")) == ["Snack 1"]
  expect saved_plan(tab).find(2)?.name == "Plum Chips"
}

// The page uses raw pointer events only on the board, so only there can it get ahead of a field.
test "an entry is kept, whatever a finger or the mouse presses on the board" {
  set_time_limit(3m)
  is_finger = each(true, false)
  tab = open_with_collision()
  before = saved_plan(tab)

  // These are another block, its edge and its tail, this block, a collision and empty space.
  for at in [(1.5, 0.5), (2.95, 1.0), (3.5, 0.5), (4.5, 2.5), (6.5, 1.5), (10.5, 5.5)] {
    reload_with(tab, before)
    tab.press_in(css("#block-2"), "enter")
    tab.click("Details")
    tab.type("Units in a case", "7")
    if is_finger {
      tap_at(tab, at.0, at.1)
    } else {
      start_drag(tab, at, at)
      tab.pointer_up()
    }

    tab.click(css("h1"))
    expect saved_plan(tab).products.map(product => product.case_size) == [12, 7]
  }
}

test "a drag that would change a closed week goes back, with the reason" {
  start = closed_with(pair(), slowing[..3])
  tab = open_plan(start)
  for (from, to, reason) in [
    ((1.5, 0.5), (1.5, 3.5), "A launched in a closed week"),
    ((1.0, 1.92), (1.0, 3.9), "A launched in a closed week"),
    ((3.95, 1.0), (1.95, 1.0), "A last order can't move to before week 3"),
    ((7.5, 0.5), (3.5, 3.5), "Nothing can launch before week 4"),
    ((0.5, 2.5), (0.5, 3.5), "Nothing can launch before week 4"),
  ] {
    start_drag(tab, from, to)
    expect tab.count(css(".refused")) == 1
    tab.pointer_up()
    expect tab.has_text(messages, reason) and saved_plan(tab) == start
    tab.click("Dismiss")
  }

  start_drag(tab, (3.95, 1.0), (2.95, 1.0))
  tab.pointer_up()
  expect tab.name_of(css("#block-1")) == "A, weeks 1–3, facings 1–2"
}

// Presses a point in the window, moves the hand by this many pixels, and lets go.
fn stroke(tab: BrowserTab, from: (F64, F64), across: F64, down: F64) {
  (x, y) = from
  point_in_window(tab, x, y)
  tab.pointer_down()
  for part in [0.5, 1.0] { point_in_window(tab, x + across * part, y + down * part) }
  tab.pointer_up()
}

fn is_untouched(tab: BrowserTab) -> Bool { tab.count(messages) == 0 and tab.is_disabled("Undo") }

test "at the foot of the page, a click that slips a pixel only selects a block" {
  for (width, height, id, name) in [
    (1920, 1080, 6, "Yuzu Pepper Twists, weeks 5–7, facings 5–7"),
    (1280, 900, 11, "Grilled Corn Puffs, weeks 12–14, facings 8–9"),
  ] {
    tab = open_plan(sample_plan())
    tab.resize(width, height)
    scroll_to_foot(tab)
    stroke(tab, middle_of(tab, css("#block-{id}")), 1.0, 0.0)
    expect tab.name_of(css(".block[aria-pressed=true]")) == name
    expect is_untouched(tab) and profit(tab) == "¥138,616"
    tab.close()
  }
}

test "at the foot of the page, a drag straight to the right keeps the facings" {
  tab = open_plan(sample_plan())
  tab.resize(1920, 1080)
  scroll_to_foot(tab)
  (across, down) = pixels(tab, 1.0, 0.0, shelf: sample_plan().shelf)
  stroke(tab, middle_of(tab, css("#block-6")), across, down)
  expect tab.name_of(css("#block-6")) == "Yuzu Pepper Twists, weeks 6–8, facings 5–7"
  expect profit(tab) == "¥132,376" and tab.is_visible("3 collisions")
}

test "a click that saves an entry, and so removes the warning, is still a click" {
  tab = open_under_warning()
  tab.click("Details")
  tab.type("Units in a case", "12")
  stroke(tab, middle_of(tab, css("#block-10")), 0.0, 0.0)
  expect saved_plan(tab).find(1)?.case_size == 12
  expect tab.name_of(css(".block[aria-pressed=true]")) == "Ramune Fizz, weeks 11–13, facings 1–3"
  expect tab.count(messages) == 0
}

// In each of these, a press can change the page under the pointer. At the foot, the next product's
// table may be shorter. Under the warning, the press saves an entry, and so removes the warning.
type Scene = at_foot | under_warning

// Starts afresh on the sample, with all of the board in view, and returns the plan that a press
// should leave if it moves nothing.
fn set_scene(tab: BrowserTab, scene: Scene) -> Plan {
  var plan = sample_plan()
  if scene == :at_foot {
    reload_with(tab, plan)
    scroll_to_foot(tab)
    return plan
  }

  tab.store(:local, "plan", "not a plan", is_heard: false)
  tab.reload()
  tab.click("Details")
  tab.type("Units in a case", "12")
  plan.put(Product { ..plan.products[0], case_size: 12 }) catch _ { panic("the case is free") }
  plan
}

fn grip_of(tab: BrowserTab, id: Int, grip: Grip) -> (F64, F64) {
  middle_of(tab, css(if grip == :body { "#block-{id}" } else { "#block-{id} .edge-{grip.name}" }))
}

test "whatever the page does, a slip of up to 4 pixels on any part of a block only selects it" {
  set_time_limit(3m)
  scene = each(Scene.all)
  tab = open_plan(sample_plan())
  tab.resize(1920, 1080)
  var rng = random.new(1)
  for product in sample_plan().products {
    plan = set_scene(tab, scene)
    grip = Grip.all[rng.below(Grip.all.size)]
    stroke(tab, grip_of(tab, product.id, grip), F64(rng.below(9) - 4), F64(rng.below(9) - 4))
    expect saved_plan(tab) == plan and tab.count(messages) == 0
    expect tab.texts(css(".inspector h2")) == [product.name]
    expect tab.is_disabled("Undo") == (scene == :at_foot)
  }
}

test "whatever the page does, a block or an edge moves as far as the hand did" {
  set_time_limit(3m)
  scene = each(Scene.all)
  tab = open_plan(sample_plan())
  tab.resize(1920, 1080)
  var rng = random.new(2), moves = 0
  while moves < 12 {
    (id, grip) = (1 + rng.below(12), Grip.all[rng.below(Grip.all.size)])
    (weeks, facings) = (rng.below(3) - 1, rng.below(3) - 1)
    var moved = sample_plan()
    product = moved.find(id) else panic("the sample has 12 products")
    block = dragged(moved, product, grip, weeks, facings)
    moved.put(Product { ..product, block }) catch _ { continue }
    if block == product.block { continue }

    _ = set_scene(tab, scene)
    (across, down) = pixels(tab, F64(weeks), F64(facings), shelf: sample_plan().shelf)
    stroke(tab, grip_of(tab, id, grip), across, down)
    expect saved_plan(tab).products.map(it => it.block) == moved.products.map(it => it.block)
    moves += 1
  }
}

test "whatever the page does, a block that's drawn is as large as the hand's stroke" {
  scene = each(Scene.all)
  tab = open_plan(sample_plan())
  tab.resize(1920, 1080)
  _ = set_scene(tab, scene)
  board = tab.bounding_box(css("#board"))
  (x, y) = pixels(tab, 12.5, 3.5, shelf: sample_plan().shelf)
  (across, down) = pixels(tab, 1.0, 1.0, shelf: sample_plan().shelf)
  stroke(tab, (board.x + x, board.y + y), across, down)
  expect saved_plan(tab).find(13)?.block == Block.between(13, 14, 4, 5)
}

test "a held block goes along when the calendar is scrolled sideways, unless it's only clicked" {
  var plan = pair()
  plan.set_shelf(Shelf { ..plan.shelf, weeks: 26 })
  tab = open_plan(plan)
  for (down, name) in [(0.0, "B, weeks 7–9, facings 1–2"), (64.0, "B, weeks 10–12, facings 2–3")] {
    reload_with(tab, plan)
    (x, y) = middle_of(tab, css("#block-2"))
    point_in_window(tab, x, y)
    tab.pointer_down()
    tab.scroll_by(css("#block-2"), 3.0 * 46.0, 0.0)
    point_in_window(tab, x, y + down)
    tab.pointer_up()
    expect tab.name_of(css("#block-2")) == name
  }
}
