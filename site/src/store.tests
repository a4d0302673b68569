import json
import test_tabs { BrowserTab, css }
import ./helpers { open_with_collision, saved_plan }
import ./rules/fixtures { block, snack }

with test_tabs

// Another tab adds a product, and this one doesn't hear of it, as happens while it's frozen.
fn add_unheard(tab: BrowserTab) -> Plan {
  var theirs = saved_plan(tab)
  theirs.put(snack(3, block(9, 9, 6, 6))) catch _ { panic("that place is free") }
  tab.store(:local, "plan", json.encode(theirs), is_heard: false)
  theirs
}

test "a tab that has missed another's change doesn't save over it" {
  tab = open_with_collision()
  _ = add_unheard(tab)
  tab.press_in(css("#block-1"), "down")
  expect saved_plan(tab).find(3)?.name == "Snack 3"
}
