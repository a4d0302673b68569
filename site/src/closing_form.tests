import random
import test_tabs { BrowserTab, css, open_tab, role }
import ./helpers {
  close_week, open_plan, pace, profit, profits, reload_with, save_unheard, saved_plan, table_rows,
}
import ./rules/fixtures {
  closed_as_forecast, closed_with, lettered, lived_plan, pair, plan_of, slowing, waiting_pair,
}
import ./rules/product { Product, markdowns }
import ./rules/season { play }
import ./words { yen }

with test_tabs

test "the form is filled in from the forecast, and Cancel or Escape changes nothing" {
  tab = open_plan(pair())
  tab.click("Close week 1")
  expect tab.texts(css("dialog b")) == ["🍵 A"]
  expect (tab.value("A, cases delivered"), tab.value("A, units sold")) == ("5", "40")
  tab.type("A, units sold", "20")
  tab.click("Cancel")
  tab.click("Close week 1")
  expect tab.value("A, units sold") == "40"
  tab.press("escape")
  expect tab.count(css("dialog")) == 0 and saved_plan(tab) == pair() and tab.is_disabled("Undo")
}

test "a refused number is told its range, nothing closes, and both ends of the range are taken" {
  set_time_limit(3m)
  tab = open_plan(pair())
  for (field, most, range) in [
    ("A, units sold", 60, "0 to 60"),
    ("A, cases delivered", 41_666, "0 to 41,666"),
  ] {
    tab.click("Close week 1")
    for text in ["-1", "{most + 1}", "1.5", "{Int.max_value()}", "9".repeat(20), ""] {
      tab.type(field, text)
      tab.click("Save")
      expect tab.texts(role(:alert)) == ["“{field}” takes a whole number: {range}."]
      expect tab.is_focused(field) and saved_plan(tab) == pair()
    }

    tab.click("Cancel")
  }

  for (cases, sold) in [(0, 0), (5, 60), (41_666, 499_992)] {
    close_week(tab, 1, cases, sold)
    expect saved_plan(tab) == closed_with(pair(), [(cases, sold)])
    tab.click("Undo")
  }
}

test "sales are limited by the stock carried in and the delivery that's entered" {
  tab = open_plan(closed_with(pair(), [(5, 20)]))
  close_week(tab, 2, 1, 53)
  expect tab.texts(role(:alert)) == ["“A, units sold” takes a whole number: 0 to 52."]
}

test "there's no delivery after the last order, and a launch with no facing isn't listed" {
  tab = open_plan(closed_with(pair(), slowing[..6]))
  close_week(tab, 7, 1, 2)
  expect tab.texts(css("dialog .line > div"))
    == ["🍵 A 15 units carried in. Its last order was in week 4."]
  expect tab.texts(role(:alert)) == ["“A, cases delivered” takes a whole number: 0."]
  tab.type("A, cases delivered", "0")
  tab.click("Save")
  expect saved_plan(tab) == closed_with(pair(), slowing[..7])
}

test "each product in the form gets its own figures" {
  tab = open_tab("/")
  tab.click("Close week 1")
  tab.type("Strawberry Sticks, units sold", "7")
  tab.type("Honey Butter Chips, cases delivered", "9")
  tab.click("Save")
  expect saved_plan(tab).products
      .flat_map(it => it.actuals.map(week => (it.id, week.cases, week.sold)))
    == [(1, 7, 120), (2, 6, 7), (3, 9, 60)]
}

test "closing every week as it's filled in leaves the profit as it was" {
  set_time_limit(2m)
  tab = open_plan(pair())
  for week in 1..=12 {
    expect tab.is_visible("This week is week {week}")
    tab.click("Close week {week}")
    if week == 6 { expect tab.count(css("dialog input")) == 0 }
    tab.click("Save")
    expect profit(tab) == "¥18,240"
  }

  expect tab.texts(css(".this-week > *")) == ["Every week is closed", "Reopen week 12"]
}

test "closing and reopening are each one step, and outlast a reload" {
  tab = open_plan(pair())
  close_week(tab, 1, 5, 20)
  tab.click("Undo")
  expect saved_plan(tab) == pair() and tab.is_disabled("Undo")
  tab.click("Redo")
  tab.reload()
  expect tab.is_visible("This week is week 2") and profit(tab) == "¥8,640"

  tab.click("Reopen week 1")
  expect saved_plan(tab) == pair() and profit(tab) == "¥18,240"
  tab.click("Undo")
  expect profit(tab) == "¥8,640" and tab.is_disabled("Undo")
  tab.click("Reopen week 1")
  tab.press_in(css("#block-1"), "down")
  expect tab.name_of(css("#block-1")) == "A, weeks 1–4, facings 2–3"
}

test "the form can't be saved once another tab has closed the week, even if that's undone" {
  (first, second) = (open_plan(pair()), open_tab("/"))
  first.click("Close week 1")
  close_week(second, 1, 5, 20)
  expect first.is_disabled("Save") and first.has_text(css("dialog"), "The plan has changed")
  first.press_in("A, units sold", "enter")
  expect saved_plan(first) == closed_with(pair(), [(5, 20)])

  second.click("Undo")
  expect first.is_disabled("Save")
}

test "the form can't be saved after a change that this tab hasn't heard of" {
  tab = open_plan(pair())
  theirs = plan_of([lettered(1, 1, 3)])
  tab.click("Close week 1")
  save_unheard(tab, theirs)
  tab.click("Save")
  expect saved_plan(tab) == theirs and tab.is_disabled("Save")
}

test "Reopen doesn't discard a week that another tab has closed unnoticed" {
  tab = open_plan(closed_with(pair(), slowing[..1]))
  theirs = closed_with(pair(), slowing[..2])
  save_unheard(tab, theirs)
  tab.click("Reopen week 1")
  expect saved_plan(tab) == theirs and tab.is_visible("Reopen week 2")
}

// A's units sold, markdown and price, as the form shows them.
fn line_of_a(tab: BrowserTab) -> (Text, List<Text>, List<Text>) {
  (tab.value("A, units sold"), markdowns_shown(tab), tab.texts(css("#price-1")))
}

fn markdowns_shown(tab: BrowserTab) -> List<Text> {
  if tab.count(css("dialog select")) == 0 { [] } else { [tab.value("A, markdown")] }
}

// The season's profit, the profit so far and the selected product's pace.
fn results(tab: BrowserTab) -> List<Text> { profits(tab) + [pace(tab)] }

// The last two rows of Week by week.
fn last_weeks(tab: BrowserTab) -> List<Text> {
  rows = table_rows(tab)
  rows[rows.size - 2..]
}

test "a week that's closed again can have its old price back, whatever the markdown is now" {
  tab = open_plan(closed_as_forecast(waiting_pair(0), 6))
  tab.click("Details")
  tab.type("Leftovers sell at", "50% off")
  tab.click("Reopen week 6")
  tab.click("Close week 6")
  expect line_of_a(tab) == ("21", ["50"], ["¥100"])
  tab.type("A, markdown", "Full price")
  expect line_of_a(tab) == ("21", ["0"], ["¥200"])
  tab.type("A, units sold", "9")
  tab.click("Save")
  expect results(tab) == ["¥16,080", "¥10,560", "Pace 100%"]
  expect last_weeks(tab) == ["6 2 ¥200 0 21 0 9 0 12 9", "7 2 ¥100 0 12 0 12 0 0"]

  // Reopening discards the choice with the week's other figures.
  tab.click("Reopen week 6")
  tab.click("Close week 6")
  expect line_of_a(tab) == ("21", ["50"], ["¥100"])
  tab.type("A, units sold", "9")
  tab.click("Save")
  expect results(tab) == ["¥15,180", "¥9,660", "Pace 54%"]
}

test "a markdown that's chosen in the form belongs to that week alone, and is one step" {
  tab = open_plan(closed_as_forecast(waiting_pair(0), 5))
  tab.click("Close week 6")
  expect line_of_a(tab) == ("9", ["0"], ["¥200"])
  tab.type("A, markdown", "20% off")
  expect line_of_a(tab) == ("9", ["20"], ["¥160"]) and tab.value("A, cases delivered") == "0"
  tab.type("A, units sold", "17")
  tab.click("Save")
  expect results(tab) == ["¥16,600", "¥10,520", "Pace 100%"]
  expect last_weeks(tab) == ["6 2 ¥160 0 21 0 17 0 4 17", "7 2 ¥200 0 4 0 4 0 0"]

  tab.click("Undo")
  expect results(tab)[..2] == ["¥14,400", "¥9,840"] and tab.is_disabled("Undo")
  tab.click("Redo")
  tab.reload()
  expect profit(tab) == "¥16,600"
}

test "a week that's closed at a markdown can end in a pull, and the whole page shows both" {
  tab = open_plan(closed_as_forecast(waiting_pair(12), 5))
  tab.click("Close week 6")
  tab.type("A, markdown", "20% off")
  tab.type("A, units sold", "17")
  tab.click("Save")
  expect profits(tab) == ["¥18,680", "¥10,040"] and tab.is_visible("No collisions")
  expect tab.has_text(css(".verdict"), "It's finished")
  expect tab.texts(css(".pull")) == ["It had 4 units pulled in week 6."]
  expect tab.texts(css("#block-1 .waste")) == ["4"]
  expect tab.texts(css("#tail-1 span")) == ["21 left", "−20%"]
  tab.click("Show the shelf in week 6")
  expect tab.texts(css(".shelf .tag b")) == ["¥160"]
}

test "a markdown that's chosen in the form rounds the price down, and leaves the sales as filled in" {
  odd_price = plan_of([Product { ..lettered(1, 1, 5), price: 199 }, lettered(2, 7, 9)])
  tab = open_plan(closed_as_forecast(odd_price, 5))
  tab.click("Close week 6")
  tab.type("A, markdown", "30% off")
  expect line_of_a(tab) == ("9", ["30"], ["¥139"])
  tab.click("Save")
  expect results(tab) == ["¥10,836", "¥9,888", "Pace 65%"]
}

test "up to the last order the price is full, and after it Cancel forgets the choice" {
  marked_down = plan_of([Product { ..lettered(1, 1, 5), markdown: 30 }, lettered(2, 7, 9)])
  tab = open_plan(closed_as_forecast(marked_down, 4))
  tab.click("Close week 5")
  expect line_of_a(tab) == ("13", [], ["¥200"])
  tab.click("Save")

  tab.click("Close week 6")
  expect line_of_a(tab) == ("21", ["30"], ["¥140"])
  tab.type("A, markdown", "50% off")
  tab.click("Cancel")
  expect profit(tab) == "¥18,900" and saved_plan(tab) == closed_as_forecast(marked_down, 5)
  tab.click("Close week 6")
  expect line_of_a(tab) == ("21", ["30"], ["¥140"])
}

test "on a busy shelf, a week is closed with just the cases, sales and prices that its form shows" {
  set_time_limit(3m)
  tab = open_plan(pair())
  var rng = random.new(1), corrected = 0
  for seed in 0..10 {
    plan = lived_plan(u32(seed))
    week = plan.this_week() else continue
    listed = play(plan).runs
      .filter(run => (run.ledger.entry_for(week)?.facings else 0) > 0)
      .map(run => run.product)
    reload_with(tab, plan)
    tab.click("Close week {week}")

    tails = listed.filter(it => week > it.block.last_order)
    expect tab.count(css("dialog select")) == tails.size
    for it in tails {
      expect tab.value("{it.name}, markdown") == "{it.markdown}"
      markdown = markdowns[rng.below(6)]
      tab.type("{it.name}, markdown", if markdown == 0 { "Full price" } else { "{markdown}% off" })
      if markdown != it.markdown { corrected += 1 }
    }

    shown = listed.map(it => {
      cases = tab.value("{it.name}, cases delivered")
      [cases, tab.value("{it.name}, units sold")] + tab.texts(css("#price-{it.id}"))
    })

    tab.click("Save")
    season = play(saved_plan(tab))
    for i, it in listed {
      run = season.run_of(it.id) else panic("closing removes no product")
      entry = run.ledger.entry_for(week) else panic("it had a facing")
      expect shown[i] == ["{entry.cases}", "{entry.sold}", yen(entry.price)]
      expect run.product.markdown == it.markdown
    }
  }

  expect corrected >= 5
}
