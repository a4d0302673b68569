// The panel beside the calendar, which is about the selected product.
import ../rules/season { Run }
import ../store
import ../words { span }
import ./choices { Choices }
import ./ending_grid { EndingGrid }
import ./verdict { Verdict }

pub view Inspector() {
  <aside class="panel inspector" aria-label="Selected product">
    if store.selected is some(run) {
      <Heading run={run}/>
      <Verdict run={run} comparison={store.comparison}/>
      if store.comparison is some(comparison) {
        <Choices run={run} comparison={comparison}/>
        <EndingGrid run={run} comparison={comparison}/>
      }
    } else {
      <p class="empty">"Select a block to see how its stock clears."</p>
    }
  </aside>
}

view Heading(run: Run) {
  product = run.product
  block = product.block
  weeks = span("week", block.launch, block.last_order)
  facings = span("facing", block.first_facing, block.last_facing)

  <header class="flavored" style.--hue={product.flavor.hue}>
    <span class="emblem" aria-hidden="true">{product.flavor.emoji}</span>
    <div>
      <h2>{product.name}</h2>
      <p>"Ordered in {weeks}, for {facings}"</p>
    </div>
  </header>
}
