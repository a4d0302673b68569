// The form that closes a week with its real deliveries, sales and prices.
import widgets/dialog
import ./rules/ledger { Entry }
import ./rules/plan { Figures }
import ./rules/product { Markdown, Product, Week, markdowns }
import ./rules/range { Range }
import ./rules/season { Season }
import ./store
import ./typed_numbers { read_number }
import ./words { markdown_label, units, yen }

data Row { product: Product, forecast: Entry, cases: Text, sold: Text, markdown: Markdown }

table Column | label: Str {
  cases      | "cases delivered"
  sold       | "units sold"
}

data Problem { column: Column, message: Text }

fn rows_for(season: Season, week: Week) -> List<Row> {
  season.runs.filter_map(run => {
    figures = try run.forecast_figures(week)
    Row {
      product: run.product,
      forecast: try run.ledger.entry_for(week),
      cases: "{figures.cases}",
      sold: "{figures.sold}",
      markdown: figures.markdown,
    }
  })
}

fn Row.label(self, column: Column) -> Text { "{@product.name}, {column.label}" }

// The range of the sales follows from the delivery, so that's judged first.
fn Row.figures(self) -> Figures {
  cases = @number(:cases, @cases, @product.most_cases_in(@forecast.week))
  sold = @number(:sold, @sold, @forecast.opening + cases * @product.case_size)
  Figures { id: @product.id, cases, sold, markdown: @markdown }
}

fn Row.number(self, column: Column, typed: Str, most: Int) -> Int {
  read_number(@label(column), typed, Range { least: 0, most }) catch bad {
    fail Problem { column, message: bad.message }
  }
}

fn Row.problem(self) -> Problem? {
  _ = @figures() catch problem { return problem }
  none
}

fn Row.is_after_last_order(self) -> Bool { @forecast.week > @product.block.last_order }

fn Row.hint(self) -> Text {
  delivery = if @is_after_last_order() {
    "Its last order was in week {@product.block.last_order}."
  } else {
    "A case holds {@product.case_size}."
  }

  "{units(@forecast.opening)} carried in. {delivery}"
}

pub view ClosingForm(week: Week, on.close) {
  var opened_on = copy store.plan
  var rows = rows_for(store.season, week)
  var was_refused = false
  var is_outdated = false

  // A product that's waiting for its first facing has nothing to enter, and keeps its zeros.
  live listed = @rows.count(row => row.forecast.facings > 0)

  task watch_plan {
    restart on store.plan

    if store.plan != @opened_on { @is_outdated = true }
  }

  fn save() {
    if @is_outdated or store.plan != @opened_on { return }
    var figures = List<Figures>()
    for row in @rows {
      figures.push(row.figures() catch problem {
        @was_refused = true
        return Window.focus("{problem.column.name}-{row.product.id}")
      })
    }

    is_saved = store.change(plan => plan.close_week(figures)) catch _ {
      panic("every figure is within its range")
    }

    if is_saved { on.close() }
  }

  // A stray click outside mustn't throw a week's figures away.
  <dialog.AlertDialog class="closing" aria-label="Close week {week}" on.close={on.close()}>
    <h2>"Close week {week}"</h2>
    <form novalidate on.submit={save()}>
      if @listed == 0 {
        <small class="muted">
          "No product has a facing this week, so there's nothing to enter."
        </small>
      } else {
        <small class="muted">
          "These are filled in from the forecast. Correct them to what really happened."
        </small>
        <div class="products">
          <div class="line" aria-hidden="true">
            <small>"Cases delivered"</small><small>"Units sold"</small>
            <small class="pricing">"Markdown"</small><small class="pricing price">"Price"</small>
          </div>
          for i, row in @rows key i {
            if row.forecast.facings > 0 { <Line row={edit @rows[i]} is_judged={@was_refused}/> }
          }
        </div>
      }
      if @is_outdated {
        <div class="alert warning" role="alert">
          "The plan has changed since this form was opened, so it can't be saved. Cancel, and check the plan."
        </div>
      }
      <footer>
        <button type="button" on.click={on.close()}>"Cancel"</button>
        <button class="primary" disabled={@is_outdated}>"Save"</button>
      </footer>
    </form>
  </dialog.AlertDialog>
}

view Line(edit row: Row, is_judged: Bool) {
  live product = @row.product
  live problem = if is_judged { @row.problem() } else { none }

  <div class="line">
    <div>
      <b>"{@product.flavor.emoji} {@product.name}"</b>
      <small class="muted">{@row.hint()}</small>
    </div>
    <input
      id="cases-{@product.id}"
      type="number"
      step="any"
      aria-label={@row.label(:cases)}
      aria-invalid={@problem?.column == :cases}
      value={edit @row.cases}
    />
    <input
      id="sold-{@product.id}"
      type="number"
      step="any"
      aria-label={@row.label(:sold)}
      aria-invalid={@problem?.column == :sold}
      value={edit @row.sold}
    />
    if @row.is_after_last_order() {
      <select aria-label="{@product.name}, markdown" value={edit @row.markdown}>
        for markdown in markdowns {
          <option value="{markdown}">{markdown_label(markdown)}</option>
        }
      </select>
    } else {
      <span class="muted">{markdown_label(@row.markdown)}</span>
    }
    <output id="price-{@product.id}" class="price" aria-label="{@product.name}, price">
      {yen(@product.price_at(@row.markdown))}
    </output>
    if @problem is some(found) { <small class="danger" role="alert">{found.message}</small> }
  </div>
}
