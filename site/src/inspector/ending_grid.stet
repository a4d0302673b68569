// Every last order against every markdown, for someone who wants a mix of the two.
import ../rules/endings { Comparison, Ending, Outcome }
import ../rules/product { markdowns }
import ../rules/season { Run }
import ../words { signed_yen }
import ./ending_button { EndingButton }

table Fate    | label: Str {
  clears      | "clears"
  collides    | "collides"
  undelivered | "never delivered"
}

fn fate_of(outcome: Outcome) -> Fate {
  if outcome.clears { return :clears }
  if outcome.run.ledger.has_delivery() { :collides } else { :undelivered }
}

pub view EndingGrid(run: Run, comparison: Comparison) {
  live best = comparison.best()?.ending

  <section>
    <h3>"Every ending"</h3>
    <div class="endings" role="group" aria-label="Every ending">
      <small>"Last order"</small>
      for markdown in markdowns { <small>{markdown_name(markdown)}</small> }
      for last_order in run.product.block.launch..comparison.next_launch {
        if not run.may_stop_in(last_order) { continue }
        <small>"Week {last_order}"</small>
        for markdown in markdowns {
          outcome = comparison.outcome_of(Ending { last_order, markdown })
          <EndingButton
            id="ending-{last_order}-{markdown}"
            class="cell"
            class.collides={fate_of(outcome) == :collides}
            class.undelivered={fate_of(outcome) == :undelivered}
            class.best={outcome.ending == @best}
            aria-label={describe(outcome)}
            data-tip={describe(outcome)}
            run={run}
            ending={outcome.ending}
          >
            {thousands(outcome.gain)}
          </EndingButton>
        }
      }
    </div>
    <small>
      "Change in profit, in thousands of yen. Striped endings collide"
      if @best is none { "." } else { ", and ★ earns the most of those that clear." }
      if comparison.outcomes.any(outcome => fate_of(outcome) == :undelivered) {
        " Gray ones stop before the first delivery."
      }
    </small>
  </section>
}

fn markdown_name(markdown: Int) -> Text {
  if markdown == 0 { "Full price" } else { "−{markdown}%" }
}

fn describe(outcome: Outcome) -> Text {
  ending = outcome.ending
  price = if ending.markdown == 0 { "full price" } else { "{ending.markdown}% off" }
  "Week {ending.last_order}, {price}: {fate_of(outcome).label}, {signed_yen(outcome.gain)}"
}

// A cell has room for about six characters, so a large sum loses its tenths.
fn thousands(yen: Int) -> Text {
  if yen == 0 { return "0" }
  sign = if yen < 0 { "−" } else { "+" }
  tenths = (yen.abs() + 50) / 100
  if tenths < 1000 {
    "{sign}{tenths / 10}.{tenths % 10}"
  } else {
    "{sign}{(yen.abs() + 500) / 1000}"
  }
}

expect [0, 40, -160, 2750, 99_950].map(thousands) == ["0", "+0.0", "−0.2", "+2.8", "+100"]
