// The season's totals, over real and forecast weeks together. They follow a preview, so that its
// effect shows before it's chosen.
import ./store
import ./words { yen }

pub view Totals() {
  live tally = store.shown_season.tally(store.plan.shelf.weeks)
  live so_far = store.season.tally(store.plan.closed).profit

  <dl class="totals" aria-label="Season totals">
    <div class="balance">
      <Figure label="Delivered" count={@tally.delivered}/>
      <Figure label="Sold" count={@tally.sold} sign="="/>
      <Figure label="Written off" count={@tally.written_off} sign="+"/>
      <Figure label="On hand at end" count={@tally.on_hand} sign="+"/>
    </div>
    <div class="figure"><dt>"Season's profit"</dt><dd id="profit">{yen(@tally.profit)}</dd></div>
    if store.plan.closed > 0 {
      <div class="figure"><dt>"Profit so far"</dt><dd id="so-far">{yen(@so_far)}</dd></div>
    }
  </dl>
}

view Figure(label: Str, count: Int, sign: Str = "") {
  <div class="figure" data-sign={sign}><dt>{label}</dt><dd>{count.with_commas()}</dd></div>
}
