// The numbers behind the calendar: the selected product's weeks, and every product's totals.
import fields
import icons { Icon }
import extra/data_table { column }
import widgets/tabs
import ./rules/ledger { Entry }
import ./rules/season { Run }
import ./store
import ./words { yen }

table Sheet | label: Str {
  weeks     | "Week by week"
  products  | "All products"
}

pub view Tables() {
  var sheet = Sheet.weeks

  <tabs.Tabs
    id="sheets"
    aria-label="Tables"
    items={Sheet.all}
    selected={@sheet}
    on.select={@sheet = value}
  >
    view label(choice) { {choice.label} }
  </tabs.Tabs>
  <tabs.Panel id="sheets" class="sheet">
    if @sheet == :products {
      <ProductTable/>
    } else if store.selected is some(run) {
      <WeekTable run={run}/>
    } else {
      <p class="empty">"Select a block to follow its stock."</p>
    }
  </tabs.Panel>
}

fn figures(
  field: Str,
  label: Str,
  width: data_table.Width,
  sortable: Bool = true,
) -> data_table.Column {
  column(field, label, sortable: sortable, width: width, numeric: true)
}

data WeekRow {
  week: Int,
  facings: Int,
  opening: Int,
  cases: Int,
  delivered: Int,
  sold: Int,
  price: Int,
  written_off: Int,
  closing: Int,
  // Only a closed week has this.
  expected: Int?,
}

WeekRow is fields.Fields

fn week_row(entry: Entry) -> WeekRow {
  WeekRow {
    week: entry.week,
    facings: entry.facings,
    opening: entry.opening,
    cases: entry.cases,
    delivered: entry.delivered,
    sold: entry.sold,
    price: entry.price,
    written_off: entry.written_off,
    closing: entry.closing,
    expected: entry.expected,
  }
}

view WeekTable(run: Run) {
  live columns = [
    figures("week", "Week", 52, sortable: false),
    figures("facings", "Facings", 70, sortable: false),
    figures("price", "Price", 80, sortable: false),
    figures("cases", "Cases", 68, sortable: false),
    figures("opening", "Carried in", 88, sortable: false),
    figures("delivered", "+ Delivered", 96, sortable: false),
    figures("sold", "− Sold", 80, sortable: false),
    figures("written_off", "− Written off", 100, sortable: false),
    figures("closing", "= On hand", 90, sortable: false),
    data_table.Column {
      ..figures("expected", "Expected", 80, sortable: false),
      hidden: run.product.actuals.is_empty(),
    },
  ]
  live table = data_table.table(
    run.ledger.entries.map(week_row),
    row => "{row.week}",
    @columns,
    is_paged: false,
  )

  <p class="caption">
    "{run.product.flavor.emoji} {run.product.name}, in cases of {run.product.case_size}"
    if not run.product.actuals.is_empty() {
      ". Shaded weeks are closed, and have their real figures beside the sales that were expected."
    }
  </p>

  // The last column takes any spare width, which would carry its figures away from the others.
  <div style.max-width="{data_table.total_width(@table.visible_columns)}px">
    <data_table.Table table={@table} label="Stock by week" cards={false} class="pin-first">
      view cell(row, field) {
        match field {
          "week" if row.expected is not none => {
            <span class="closed" role="img" aria-label="Closed"><Icon name={icons.lock}/></span>
            "{row.week}"
          }
          "price" => "{yen(row.price)}"
          else => "{@table.cell_text(row, field)}"
        }
      }
    </data_table.Table>
  </div>
}

data ProductRow {
  id: Int,
  name: Text,
  launch: Int,
  delivered: Int,
  sold: Int,
  written_off: Int,
  on_hand: Int,
  missed: Int,
  profit: Int,
}

ProductRow is fields.Fields

fn product_row(run: Run) -> ProductRow {
  tally = run.totals()
  ProductRow {
    id: run.product.id,
    name: run.product.name,
    launch: run.product.block.launch,
    delivered: tally.delivered,
    sold: tally.sold,
    written_off: tally.written_off,
    on_hand: tally.on_hand,
    missed: tally.missed,
    profit: tally.profit,
  }
}

view ProductTable() {
  // Each width has room for the heading and its arrow, and together they just fit a laptop.
  live columns = [
    column("name", "Product", width: 160),
    figures("launch", "Launch", 86),
    figures("delivered", "Delivered", 99),
    figures("sold", "Sold", 75),
    figures("written_off", "Written off", 103),
    figures("on_hand", "On hand", 94),
    figures("missed", "Missed", 85),
    figures("profit", "Profit", 100),
  ]
  live table = data_table.table(
    store.season.runs.map(product_row),
    row => "{row.id}",
    @columns,
    default_sort: "launch",
    is_paged: false,
  )

  <p class="caption">
    "Missed sales are those lost while an earlier product's leftovers held the space."
  </p>
  <data_table.Table
    table={@table}
    label="Totals by product"
    empty="There are no products yet."
    cards={false}
    class="pin-first"
  >
    view cell(row, field) {
      match field {
        "name" => <button class="link" on.click={store.select(row.id)}>{row.name}</button>
        "profit" => "{yen(row.profit)}"
        else => "{@table.cell_text(row, field)}"
      }
    }
  </data_table.Table>
}
