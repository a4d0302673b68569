import test_tabs { BoundingBox, css, open_tab }
import ../helpers { cells_under, open_with, open_with_collision }
import ../rules/fixtures { lettered }
import ../rules/product { Product }

with test_tabs

test "a first visit shows the sample season, with its three collisions" {
  tab = open_tab("/")
  expect tab.count(css(".block")) == 12 and tab.count(css(".collision")) == 3
  expect tab.texts(css(".week small"))[..2] == ["Mar 2", "Mar 9"]
}

test "blocks, tails and collisions are drawn over the right weeks and facings" {
  tab = open_with_collision()
  expect cells_under(tab, css("#block-1")) == (1, 3, 1, 2)
  expect cells_under(tab, css("#tail-1")) == (4, 8, 1, 2)
  expect cells_under(tab, css("#block-2")) == (5, 6, 2, 3)
  expect cells_under(tab, css(".collision")) == (5, 8, 2, 2)
}

test "a block shows its orders, and its tail shows what's left and what's written off" {
  tab = open_with_collision()
  expect tab.texts(css("#block-1 .orders span")) == ["5", "1", "1"]
  expect tab.texts(css("#tail-1 span")) == ["14 left", "4"]

  // The stock goes 14, 9, 6, 5, 4, and these are its percentages of the 14.
  points = tab.attribute(css("#tail-1 polygon"), "points") else ""
  expect points.starts_with("0,-100 1,-64 1,-64 2,-42 2,-42 3,-35 3,-35 4,-28 4,-28 5,-28 5,28")
}

test "a bin counts what's written off while the orders go on, with a tail or without" {
  for (last_order, tails, count) in [(4, 1, "69"), (2, 0, "26")] {
    tab = open_with([Product { ..lettered(1, 1, last_order), case_size: 48, shelf_life: 2 }])
    expect tab.count(css(".tail")) == tails
    expect tab.texts(css(".waste")) == [count]
  }
}

fn overlap(a: BoundingBox, b: BoundingBox) -> Bool {
  a.x < b.x + b.width and b.x < a.x + a.width and a.y < b.y + b.height and b.y < a.y + a.height
}

test "a bin isn't drawn over the name of the launch that its tail hits" {
  tab = open_with([Product { ..lettered(1, 1, 1), case_size: 200 }, lettered(2, 6, 7)])
  expect not overlap(tab.bounding_box(css(".waste")), tab.bounding_box(css("#block-2 .name")))
}
