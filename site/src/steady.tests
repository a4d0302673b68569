import test_tabs { BrowserTab, css, wait }
import ./helpers { middle_of, open_plan, point_in_window, profit, scroll_to_foot }
import ./sample { sample_plan }

with test_tabs

fn press(tab: BrowserTab) {
  tab.pointer_down()
  tab.pointer_up()
}

test "at the foot of the page, a second press picks what the first did" {
  set_time_limit(2m)
  for (width, height, target, earned) in [
    (1280, 900, "#ending-3-0", "¥150,112"),
    (1366, 768, ".cell.best", "¥150,880"),
    (1366, 768, "#mark-down", "¥150,880"),
  ] {
    tab = open_plan(sample_plan())
    tab.resize(width, height)
    scroll_to_foot(tab)
    (x, y) = middle_of(tab, css(target))
    point_in_window(tab, x, y)
    for _ in 0..2 {
      press(tab)
      wait(1s)
      expect profit(tab) == earned and middle_of(tab, css(target)) == (x, y)
    }

    tab.click("Undo")
    expect profit(tab) == "¥138,616" and tab.is_disabled("Undo")
    tab.close()
  }
}
