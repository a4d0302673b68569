import test_tabs { BoundingBox, css, open_tab }
import ../helpers { cells_under, open_plan, open_with, open_with_collision, reload_with }
import ../rules/fixtures {
  block, busy_plan, closed_as_forecast, closed_with, lettered, pair, plan_of, slowing, snack,
}
import ../rules/plan { Shelf }
import ../rules/product { Product }
import ../rules/season { play }

with test_tabs

test "a first visit shows the sample season, with its three collisions" {
  tab = open_tab("/")
  expect tab.count(css(".block")) == 12 and tab.count(css(".collision")) == 3
  expect tab.texts(css(".week small"))[..2] == ["Mar 2", "Mar 9"]
}

test "blocks, tails and collisions are drawn over the right weeks and facings" {
  tab = open_with_collision()
  expect cells_under(tab, css("#block-1")) == (1, 3, 1, 2)
  expect cells_under(tab, css("#tail-1")) == (4, 8, 1, 2)
  expect cells_under(tab, css("#block-2")) == (5, 6, 2, 3)
  expect cells_under(tab, css(".collision")) == (5, 8, 2, 2)
}

test "a block shows its orders and what's written off, and its tail shows what's left" {
  tab = open_with_collision()
  expect tab.texts(css("#block-1 .orders span")) == ["5", "1", "1"]
  expect tab.texts(css("#tail-1 span")) == ["14 left"]
  expect tab.texts(css("#block-1 .waste")) == ["4"]
  expect tab.attribute(css("#block-1"), "aria-description") == "4 units written off"

  // The stock goes 14, 9, 6, 5, 4, and these are its percentages of the 14.
  points = tab.attribute(css("#tail-1 polygon"), "points") else ""
  expect points.starts_with("0,-100 1,-64 1,-64 2,-42 2,-42 3,-35 3,-35 4,-28 4,-28 5,-28 5,28")
}

test "a bin counts what's written off while the orders go on, with a tail or without" {
  for (last_order, tails, count) in [(4, 1, "69"), (2, 0, "26")] {
    tab = open_with([Product { ..lettered(1, 1, last_order), case_size: 48, shelf_life: 2 }])
    expect tab.count(css(".tail")) == tails
    expect tab.texts(css(".waste")) == [count]
  }
}

fn overlap(a: BoundingBox, b: BoundingBox) -> Bool {
  a.x < b.x + b.width and b.x < a.x + a.width and a.y < b.y + b.height and b.y < a.y + a.height
}

test "a bin isn't drawn over the name of the launch that its tail hits" {
  tab = open_with([Product { ..lettered(1, 1, 1), case_size: 200 }, lettered(2, 6, 7)])
  expect not overlap(tab.bounding_box(css(".waste")), tab.bounding_box(css("#block-2 .name")))
}

test "on a busy shelf, each product that writes anything off has a bin with its season's count" {
  set_time_limit(2m)
  tab = open_with([])
  for seed in 0..6 {
    plan = busy_plan(u32(seed))
    reload_with(tab, plan)
    counts = play(plan).runs.sorted_by(run => run.product.id).map(run => run.tally(12).written_off)
    expect tab.texts(css(".waste")) == counts.filter(count => count > 0).map(count => "{count}")
  }
}

fn encloses(outer: BoundingBox, inner: BoundingBox) -> Bool {
  outer.x <= inner.x <= outer.x + outer.width - inner.width
    and outer.y <= inner.y <= outer.y + outer.height - inner.height
}

test "even on the smallest cells, no bin lies on a name or is cut off" {
  set_time_limit(2m)
  var smallest = List<Product>()
  for (first, last) in [(1, 1), (2, 3), (4, 6)] {
    for (launch, last_order) in [(1, 1), (3, 4), (6, 8)] {
      small = snack(smallest.size + 1, block(launch, last_order, first, last))
      smallest.push(Product { ..small, name: "Sakura Mochi Bites", case_size: 999, shelf_life: 3 })
    }
  }

  tab = open_with([])
  tab.resize(800, 900)
  for start in [plan_of(smallest), busy_plan(0), busy_plan(1), busy_plan(2)] {
    var plan = copy start
    plan.set_shelf(Shelf { ..plan.shelf, weeks: 26, facings: 24 })
    reload_with(tab, plan)
    (names, areas) = (tab.bounding_boxes(css(".block .name")), tab.bounding_boxes(css(".area")))
    expect names.all(name => name.height >= 12.0 and name.width >= 36.0)
    for bin in tab.bounding_boxes(css(".waste")) {
      expect not names.any(name => overlap(bin, name))
      expect areas.any(area => encloses(area, bin))
    }
  }
}

test "closed weeks are shaded, and this week is marked apart from the week on show" {
  tab = open_plan(pair())
  expect tab.count(css(".past")) == 0 and cells_under(tab, css(".now")) == (1, 1, 1, 6)

  reload_with(tab, closed_with(pair(), slowing[..3]))
  expect cells_under(tab, css(".past")) == (1, 3, 1, 6)
  expect cells_under(tab, css(".now")) == (4, 4, 1, 6)
  expect tab.texts(css(".week.closed b")) == ["1", "2", "3"]
  tab.click("Show the shelf in week 6")
  expect tab.texts(css(".week[aria-current] b")) == ["4"]
  expect tab.texts(css(".week[aria-pressed=true] b")) == ["6"]

  reload_with(tab, closed_as_forecast(plan_of([]), 12))
  expect cells_under(tab, css(".past")) == (1, 12, 1, 6) and tab.count(css(".now")) == 0
}

test "a markdown that's set after the stock has gone isn't drawn on the tail" {
  tab = open_plan(closed_with(pair(), slowing))
  tab.click("Details")
  tab.type("Leftovers sell at", "20% off")
  expect tab.texts(css("#tail-1 span")) == ["25 left"]
}
