import random
import test_tabs { BoundingBox, BrowserTab, css, role, wait }
import ./helpers {
  middle_of, open_plan, open_under_warning, point_in_window, profit, reload_with, saved_plan,
  scroll_page, scroll_to_foot,
}
import ./rules/endings { compare, with_ending }
import ./rules/fixtures { block, lettered, plan_of, pulling_plan, snack, with_limit }
import ./rules/product { Product }
import ./rules/season { play }
import ./sample { sample_plan }
import ./words { yen }

with test_tabs

fn press(tab: BrowserTab) {
  tab.pointer_down()
  tab.pointer_up()
}

test "at the foot of the page, a second press picks what the first did" {
  set_time_limit(2m)
  for (width, height, target, earned) in [
    (1280, 900, "#ending-3-0", "¥150,112"),
    (1366, 768, ".cell.best", "¥150,880"),
    (1366, 768, "#mark-down", "¥150,880"),
  ] {
    tab = open_plan(sample_plan())
    tab.resize(width, height)
    scroll_to_foot(tab)
    (x, y) = middle_of(tab, css(target))
    point_in_window(tab, x, y)
    for _ in 0..2 {
      press(tab)
      wait(1s)
      expect profit(tab) == earned and middle_of(tab, css(target)) == (x, y)
    }

    tab.click("Undo")
    expect profit(tab) == "¥138,616" and tab.is_disabled("Undo")
    tab.close()
  }
}

// In each of these, an ending changes the height of something else.
type Scene =
  // Week by week gains and loses rows.
  | sample
  // The first press removes the warning.
  | under_warning
  // The totals lose digits, and make room for the toolbar on their line.
  | large_sums
  // The verdict above the choices has too many lines for the room that's kept for it.
  | long_names

fn open_scene(scene: Scene) -> BrowserTab {
  match scene {
    :sample => open_plan(sample_plan())
    :under_warning => open_under_warning()
    :large_sums => {
      hit = Product { ..snack(1, block(1, 11, 1, 2)), launch_sales: 99_999, fade: 0, price: 99_999 }
      open_plan(plan_of([hit, snack(2, block(12, 12, 1, 2))]))
    }
    :long_names => {
      next = Product { ..lettered(2, 7, 9), name: "桜".repeat(50) }
      open_plan(with_limit(plan_of([lettered(1, 1, 5), next]), 10))
    }
  }
}

// Points at a few of the endings and choices that are in view, and presses each.
fn check_presses(tab: BrowserTab, height: Int, edit rng: random.Rng) {
  buttons = css("button.choice, button.cell")
  for _ in 0..4 {
    boxes = tab.bounding_boxes(buttons)
    in_view = boxes.filter(it => it.y > 0.0 and it.y + it.height < F64(height))
    box = in_view[rng.below(in_view.size)]
    point_in_window(tab, box.x + box.width / 2.0, box.y + box.height / 2.0)
    id = tab.attribute(css("button:hover"), "id") else panic("every ending has an id")
    previewed = profit(tab)
    expect is_at(tab, id, box)

    press(tab)
    wait(1s)
    expect is_at(tab, id, box)
    expect profit(tab) == previewed
    expect tab.is_disabled("Undo") or previewed == yen(play(saved_plan(tab)).profit())
  }
}

// A page scrolls by whole pixels.
fn is_at(tab: BrowserTab, id: Str, box: BoundingBox) -> Bool {
  now = tab.bounding_box(css("#{id}"))
  now.x == box.x and (now.y - box.y).abs() < 1.0
}

test "whatever an ending does to the page, it stays under the pointer, and is what's shown" {
  set_time_limit(3m)
  scene = each(Scene.all)
  var rng = random.new(1)
  for (width, height, scroll) in [(1280, 1100, 0.0), (1280, 800, 10_000.0), (390, 800, 900.0)] {
    tab = open_scene(scene)
    tab.resize(width, height)
    scroll_page(tab, scroll)
    check_presses(tab, height, edit rng)
    tab.close()
  }
}

test "the page keeps no spare room once the pointer has left and it's been scrolled back" {
  tab = open_under_warning()
  tab.resize(1280, 900)
  tab.click(css("#stop-orders"))
  calendar = tab.bounding_box(role(:region, "Calendar"))
  expect tab.bounding_box(css("aside")).y > calendar.y
  tab.hover(css("h1"))
  expect tab.bounding_box(css("aside")).y == calendar.y

  length = tab.bounding_box(css(".page")).height
  tab.click("Undo")
  scroll_to_foot(tab)
  tab.click(css("#ending-3-0"))
  expect tab.bounding_box(css(".page")).height > length
  scroll_page(tab, -10_000.0)
  expect tab.bounding_box(css(".page")).height == length
}

test "at the foot of the page, the calendar stays put when a block is pressed" {
  tab = open_plan(sample_plan())
  tab.resize(1920, 1080)
  scroll_to_foot(tab)
  board = tab.bounding_box(css("#board"))
  tab.click(css("#block-11"))
  expect tab.bounding_box(css("#board")) == board
}

// With 30% off it earns most. Once its last order is in week 5, 20% is the least that clears.
test "a second press on Mark the leftovers down keeps the ending that the first picked" {
  tab = open_plan(with_limit(plan_of([lettered(1, 1, 1), lettered(2, 7, 9)]), 4))
  for _ in 0..2 {
    tab.click(css("#mark-down"))
    expect tab.texts(css("#as-planned .terms")) == ["Last order in week 5, then −30%"]
    expect tab.texts(css("#mark-down .terms")) == ["Last order in week 5, then −30%"]
  }

  tab.hover(css("h1"))
  expect tab.texts(css("#mark-down .terms")) == ["Last order in week 5, then −20%"]
}

test "on a busy shelf, pressing a choice twice saves just the ending that it offered" {
  set_time_limit(3m)
  tab = open_plan(sample_plan())
  for seed in [7, 8, 14] {
    plan = pulling_plan(u32(seed))
    for run in play(plan).runs {
      comparison = compare(plan, run) else continue
      offers = [("#stop-orders", comparison.stop_earlier), ("#mark-down", comparison.mark_down)]
      for (target, offer) in offers {
        ending = offer else continue
        reload_with(tab, plan)
        tab.press_in(css("#block-{run.product.id}"), "enter")
        tab.double_click(css(target))
        expect saved_plan(tab).find(run.product.id) == with_ending(run.product, ending)
      }
    }
  }
}
