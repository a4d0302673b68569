import test_tabs
import ./helpers { download, open_under_warning, open_with_collision }

with test_tabs

test "the page says so if the plan in the browser is damaged" {
  tab = open_under_warning()
  expect tab.is_visible("The plan saved in this browser couldn't be read, so this is the sample.")
}

const rescue = "Download the unreadable plan"

test "an unreadable plan can be downloaded, also after a change and a reload" {
  tab = open_under_warning()
  expect download(tab, rescue) == "not a plan"
  tab.click("Add product")
  expect download(tab, rescue) == "not a plan"
  tab.reload()
  expect download(tab, rescue) == "not a plan"
}

test "an unreadable plan is offered only while there is one, and comes just as it was stored" {
  tab = open_with_collision()
  good = tab.stored(:local, "plan")
  for text in ["", " \{\"shelf\": \"桜🌸\"}\r\n\t"] {
    tab.store(:local, "plan", text)
    expect download(tab, rescue) == text
  }

  for readable in [good, none] {
    tab.store(:local, "plan", readable)
    tab.click("Plan")
    expect tab.is_visible("Save the plan as a file") and not tab.is_visible(rescue)
    tab.press("escape")
  }
}

test "a later unreadable plan doesn't hide an earlier one" {
  tab = open_with_collision()
  for text in ["first", "second"] {
    tab.store(:local, "plan", text)
    tab.click("Add product")
  }

  tab.store(:local, "plan", "third")
  expect [1, 2, 3].map(n => download(tab, "{rescue} ({n} of 3)")) == ["first", "second", "third"]
}
