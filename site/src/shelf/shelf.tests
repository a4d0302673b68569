import test_tabs { css, wait }
import ../helpers { cells_under, open_with_collision }

with test_tabs

test "the shelf shows who holds each facing in the chosen week" {
  tab = open_with_collision()
  tab.click("Show the shelf in week 5")
  expect cells_under(tab, css(".cursor")) == (5, 5, 1, 6)
  expect tab.texts(css(".shelf .tag")) == ["¥200 9 in stock", "¥200 36 in stock"]
  expect tab.texts(css(".shelf .flash")) == ["NEW"]
  expect tab.texts(css(".waiting")) == ["🍵 Snack 2 is waiting for 1 facing."]

  // Snack 1's second facing has 1 unit in week 6, which still shows as a packet.
  tab.type("Week on show", "6")
  expect tab.count(css(".bay:first-child .packet")) == 3 + 1
  tab.type("Week on show", "7")
  expect tab.count(css(".shelf .bare")) == 1
  tab.type("Week on show", "12")
  expect tab.count(css(".shelf .tag")) == 0
}

test "a markdown's price is on the shelf from the week after the last order" {
  tab = open_with_collision()
  tab.click(css("#mark-down"))
  tab.click("Show the shelf in week 3")
  expect tab.texts(css(".shelf .tag b")) == ["¥200"]
  tab.click("Show the shelf in week 4")
  expect tab.texts(css(".shelf .tag b")) == ["¥120"] and tab.texts(css(".shelf .flash")) == ["−40%"]
}

test "playing stops at the last week, and then starts again from the first" {
  tab = open_with_collision()
  tab.click("Show the shelf in week 10")
  tab.click("Play the season")
  wait(1s)
  expect tab.value("Week on show") == "11"
  wait(3s)
  expect tab.value("Week on show") == "12"
  tab.click("Play the season")
  tab.click("Pause")
  wait(3s)
  expect tab.value("Week on show") == "1"
}
