// Compares the plan as it stands with stopping orders earlier, and with marking the leftovers down.
import ../rules/endings { Comparison, Ending, Outcome }
import ../rules/season { Run }
import ../words { signed_yen }
import ./ending_button { EndingButton, HeldOffer }

pub view Choices(run: Run, comparison: Comparison) {
  <section class="choices" aria-label="Ways to clear it">
    <div id="as-planned" class="choice">
      <Summary title="As planned" comparison={comparison} ending={comparison.as_planned}/>
    </div>
    if comparison.stop_earlier is some(ending) {
      <EndingButton id="stop-orders" class="choice" run={run} ending={ending}>
        <Summary
          title={stopping_title(comparison, ending)}
          comparison={comparison}
          ending={ending}
        />
      </EndingButton>
    } else {
      <Unavailable title="Stop orders earlier" why={why_stopping_fails(run, comparison)}/>
    }
    // Taking the markdown can change which one is on offer.
    <HeldOffer id="mark-down" class="choice" run={run} offer={comparison.mark_down}>
      view offered(ending) {
        <Summary title="Mark the leftovers down" comparison={comparison} ending={ending}/>
      }
      view unavailable() {
        <Unavailable title="Mark the leftovers down" why={why_markdown_fails(run, comparison)}/>
      }
    </HeldOffer>
    <small>
      "Point at a choice to preview it, and press it to use it. Each sum is the change in the whole shelf's profit."
    </small>
  </section>
}

fn why_stopping_fails(run: Run, comparison: Comparison) -> Text {
  if run.tally(run.room.closed).delivered > 0 {
    "The stock that has already come outlasts the next launch."
  } else if comparison.outcomes.any(outcome => outcome.run.ledger.has_delivery()) {
    "Even one week's order outlasts the next launch."
  } else if run.ledger.entries.any(entry => entry.facings > 0) {
    "No order can come before the next launch."
  } else {
    "It doesn't get a facing before the next launch."
  }
}

fn why_markdown_fails(run: Run, comparison: Comparison) -> Text {
  if not run.has_stopped() {
    return "Even half price wouldn't clear any more orders in time."
  }

  if comparison.stop_earlier is none {
    "Even half price wouldn't clear its stock in time."
  } else {
    "It needs no markdown, and its last order can't move."
  }
}

fn stopping_title(comparison: Comparison, ending: Ending) -> Text {
  planned = comparison.as_planned.last_order
  if ending.last_order < planned { return "Stop orders earlier" }
  if ending.last_order > planned { "Order for longer" } else { "Sell out at full price" }
}

view Summary(title: Str, comparison: Comparison, ending: Ending) {
  outcome = comparison.outcome_of(ending)
  tally = outcome.run.totals()

  <b class="title">{title}</b>
  <b class="gain" class.success={outcome.gain > 0} class.danger={outcome.gain < 0}>
    if ending != comparison.as_planned { {signed_yen(outcome.gain)} }
  </b>
  <span class="terms">
    "Last order in week {ending.last_order}"
    if ending.markdown > 0 { ", then " <span class="sticker">"−{ending.markdown}%"</span> }
  </span>
  <span class="totals">
    "{tally.sold.with_commas()} sold, {tally.written_off.with_commas()} written off"
    if tally.on_hand > 0 { ", {tally.on_hand.with_commas()} on hand" }
  </span>
  <StockBars outcome={outcome} comparison={comparison}/>
}

// There's a bar for the stock on each week's first morning. All three choices share one scale.
view StockBars(outcome: Outcome, comparison: Comparison) {
  product = outcome.run.product
  planned = comparison.outcome_of(comparison.as_planned).run
  last_week = max(planned.gone() - 1, comparison.next_launch)
  scale = bar_scale(comparison)

  <span class="bars flavored" style.--hue={product.flavor.hue} aria-hidden="true">
    for week in product.block.launch..=last_week {
      stock = outcome.run.stock_in(week)
      <span class.late={week >= comparison.next_launch}>
        <i style.height="{(stock * 100).ceil_div(scale)}%"></i>
      </span>
    }
  </span>
}

// The most stock that any of the three choices has, or 1 if none of them is delivered.
fn bar_scale(comparison: Comparison) -> Int {
  var most = 1
  for choice in [some(comparison.as_planned), comparison.stop_earlier, comparison.mark_down] {
    ending = choice else continue
    for entry in comparison.outcome_of(ending).run.ledger.entries {
      most = max(most, entry.opening + entry.delivered)
    }
  }

  most
}

view Unavailable(title: Str, why: Str) {
  <div class="choice unavailable">
    <b class="title">{title}</b>
    <span class="why">{why}</span>
  </div>
}
