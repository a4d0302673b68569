import test_tabs { BrowserTab, css, open_blank_tab, open_tab }
import ./helpers {
  download, open_file, open_plan, open_with, open_with_collision, profit, saved_plan,
}
import ./rules/fixtures { block, closed_with, pair, snack, waiting_pair }
import ./rules/product { Product }

with test_tabs

test "the order sheet has each delivery, and leaves out a week that needs none" {
  sheet = download(open_with_collision(), "Download the orders as CSV")
  expect csv.rows(sheet, ',').map(row => row.join("|")) == [
    "Week|Date|Product|Cases|Units in a case|Units",
    "1|2027-03-02|Snack 1|5|12|60",
    "2|2027-03-09|Snack 1|1|12|12",
    "3|2027-03-16|Snack 1|1|12|12",
    "5|2027-03-30|Snack 2|3|12|36",
  ]
}

test "the order sheet has only open weeks" {
  sheet = download(open_plan(closed_with(pair(), [(5, 20)])), "Download the orders as CSV")
  expect csv.rows(sheet, ',')[1..].map(row => row.join("|"))
    == ["4|2027-03-23|A|1|12|12", "9|2027-04-27|B|3|12|36"]
}

test "a name can't add a column to the order sheet, or run as a formula" {
  tab = open_with([Product { ..snack(1, block(1, 1, 1, 2)), name: `=1+1,"桜"` }])
  rows = csv.rows(download(tab, "Download the orders as CSV"), ',')
  expect rows[1].join("|") == `1|2027-03-02|'=1+1,"桜"|5|12|60`
}

test "a saved plan opens in another browser" {
  saved = download(open_with_collision(), "Save the plan as a file")
  other = open_tab("/", browser: "colleague")
  open_file(other, saved)
  expect other.is_visible("Opened the file. Undo brings back the plan you had.")
  expect profit(other) == "¥8,800"
}

test "a file's closed weeks open in another browser, unless their figures are impossible" {
  saved = download(open_plan(closed_with(pair(), [(5, 20)])), "Save the plan as a file")
  other = open_tab("/", browser: "colleague")
  open_file(other, saved.replace(`"sold":20`, `"sold":61`))
  expect other.is_visible("That file isn't a shelf plan, so nothing has changed.")
  expect other.is_disabled("Undo") and other.count(css(".block")) == 12

  open_file(other, saved)
  expect other.is_visible("This week is week 2") and profit(other) == "¥8,640"
}

test "a file's limit opens with it, unless that's out of range, and an older file's is 0" {
  saved = download(open_plan(waiting_pair(12)), "Save the plan as a file")
  other = open_tab("/", browser: "colleague")
  open_file(other, saved.replace(`"pull_limit":12`, `"pull_limit":1000`))
  expect other.is_visible("That file isn't a shelf plan, so nothing has changed.")
  expect other.is_disabled("Undo")

  open_file(other, saved)
  expect saved_plan(other).shelf.pull_limit == 12 and profit(other) == "¥17,760"
  open_file(other, saved.replace(`,"pull_limit":12`, ""))
  expect saved_plan(other).shelf.pull_limit == 0 and profit(other) == "¥14,400"
}

test "a file that isn't a plan changes nothing" {
  tab = open_with_collision()
  open_file(tab, `{"products": []}`)
  expect tab.is_visible("That file isn't a shelf plan, so nothing has changed.")
  expect tab.count(css(".block")) == 2
}

test "a file whose blocks overlap or are off its shelf changes nothing" {
  tab = open_with_collision()
  saved = download(tab, "Save the plan as a file")
  for (good, bad) in [(`"launch":5`, `"launch":3`), (`"weeks":12`, `"weeks":5`)] {
    tab.reload()
    open_file(tab, saved.replace(good, bad))
    expect tab.is_visible("That file isn't a shelf plan, so nothing has changed.")
    expect tab.is_disabled("Undo")
  }
}
