// The files that go in and out: a plan to keep or pass on, and the orders for a spreadsheet.
import browser
import csv
import json
import widgets/toasts
import ./commands
import ./rules/plan { Plan }
import ./rules/season { Season }
import ./store

pub fn save_plan() {
  Files.download(File([json.encode(store.plan)], "shelf-plan.json"))
}

pub action open_plan(file: File) {
  queue if running

  text = await Files.read_text(file) else ""
  match json.try_decode<Plan>(text) {
    some(plan) => commands.replace_plan(plan, "Opened the file.")
    none => toasts.show("That file isn't a shelf plan, so nothing has changed.", kind: :error)
  }
}

pub fn download_orders() {
  // Excel needs the byte-order mark to read names that aren't in ASCII.
  Files.download(File(["\u{feff}{order_sheet(store.season)}"], "orders.csv"))
}

// There's a row for each delivery in an open week, in the order that they come.
fn order_sheet(season: Season) -> Text {
  var sheet = csv.Writer.for_people(',', [:general, :general, :words])
  sheet.write_row(["Week", "Date", "Product", "Cases", "Units in a case", "Units"])
  for week in season.closed + 1..=season.shelf.weeks {
    for run in season.runs {
      entry = run.ledger.entry_for(week) else continue
      if entry.cases == 0 { continue }
      day = season.shelf.first_day_of(week)
      product = run.product
      sheet.write_row([
        "{week}",
        "{day}",
        product.name,
        "{entry.cases}",
        "{product.case_size}",
        "{entry.delivered}",
      ])
    }
  }

  sheet.take_text()
}
