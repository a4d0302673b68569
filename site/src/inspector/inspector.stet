// The panel beside the calendar, which is about the selected product.
import icons { Icon }
import widgets/tabs
import ../commands
import ../rules/season { Run }
import ../steady
import ../store
import ../words { span }
import ./choices { Choices }
import ./details { Details }
import ./ending_grid { EndingGrid }
import ./verdict { Verdict }

pub table Pane | label: Str {
  clearance    | "Clearance"
  details      | "Details"
}

var open_pane = Pane.clearance

pub fn show(pane: Pane) {
  @open_pane = pane
  store.preview(none)
}

pub view Inspector() {
  <steady.SidePanel class="panel inspector" aria-label="Selected product">
    if store.selected is some(run) {
      <Heading run={run}/>
      <tabs.Tabs
        id="panes"
        aria-label="About the product"
        items={Pane.all}
        selected={@open_pane}
        on.select={show(value)}
      >
        view label(pane) { {pane.label} }
      </tabs.Tabs>
      <tabs.Panel id="panes" class="stack">
        <Verdict run={run} comparison={store.comparison}/>
        if @open_pane == :details {
          <Details key={run.product.id} product={run.product}/>
        } else if store.comparison is some(comparison) {
          <Choices run={run} comparison={comparison}/>
          <EndingGrid run={run} comparison={comparison}/>
        }
      </tabs.Panel>
    } else {
      <p class="empty">"Select a block to see how its stock clears."</p>
    }
  </steady.SidePanel>
}

view Heading(run: Run) {
  product = run.product
  block = product.block
  weeks = span("week", block.launch, block.last_order)
  facings = span("facing", block.first_facing, block.last_facing)

  <header class="flavored" style.--hue={product.flavor.hue}>
    <span class="emblem" aria-hidden="true">{product.flavor.emoji}</span>
    <div>
      <h2>{product.name}</h2>
      <p>"Ordered in {weeks}, for {facings}"</p>
    </div>
    <button
      class="ghost icon"
      aria-label="Remove {product.name}"
      data-tip="Remove"
      on.click={commands.remove_product(product)}
    >
      <Icon name={icons.trash_2}/>
    </button>
  </header>
}
