// The selected product's numbers. Each goes into the plan as soon as its field is left.
import router
import unicode
import widgets/toasts
import ../refusals
import ../rules/product {
  Flavor, Name, Product, case_size_range, fade_range, lift_range, markdowns, max_name_length,
  price_range, sales_range, shelf_life_range,
}
import ../store
import ../words { markdown_label }
import ./fields { Measure, NumberField, PlaceField }

pub view Details(product: Product) {
  var is_typing = false

  task protect_entry {
    run while @is_typing

    await router.ask_before_leaving("Leave without saving what you've typed?")
  }

  <div
    class="details"
    on.input={@is_typing = true}
    on.change={@is_typing = false}
    on.focusout={@is_typing = false}
  >
    <Naming product={product}/>
    if store.plan.lock_on(product) is some(reason) {
      <small id="lock">
        {refusals.explain(reason)} " A new markdown applies only to open weeks."
      </small>
    }
    <Stock product={product}/>
    <Prices product={product}/>
    <Placement product={product}/>
  </div>
}

view Naming(product: Product) {
  live name = Text(product.name)

  fn rename(typed: Str) {
    trimmed = Name.of(Text(unicode.trim(typed))) else {
      toasts.show("A product needs a name, of up to {max_name_length} characters.", kind: :warning)
      return
    }

    store.put(Product { ..product, name: trimmed })
  }

  <div class="fields">
    <label>
      "Name" <input id="name" maxlength={max_name_length} value={@name} on.change={rename(value)}/>
    </label>
    <label>
      "Flavor"
      <select value={product.flavor} on.change={store.put(Product { ..product, flavor: value })}>
        for flavor in Flavor.all {
          <option value={flavor.name}>"{flavor.emoji} {flavor.label}"</option>
        }
      </select>
    </label>
  </div>
}

view Stock(product: Product) {
  <h3>"Cases and sales"</h3>
  <div class="fields">
    <NumberField
      label="Units in a case"
      number={product.case_size}
      range={case_size_range}
      lock={store.plan.lock_on(product)}
      on.accept={store.put(Product { ..product, case_size: value })}
    />
    <NumberField
      label="Shelf life, in weeks"
      number={product.shelf_life}
      range={shelf_life_range}
      lock={store.plan.lock_on(product)}
      on.accept={store.put(Product { ..product, shelf_life: value })}
    />
    <NumberField
      label="Sales in launch week"
      number={product.launch_sales}
      range={sales_range}
      on.accept={store.put(Product { ..product, launch_sales: value })}
    />
    <NumberField
      label="Fade, % a week"
      number={product.fade}
      range={fade_range}
      on.accept={store.put(Product { ..product, fade: value })}
    />
  </div>
  <small id="fading">"At full price, shoppers want {fading(product)}… a week."</small>
}

fn fading(product: Product) -> Text {
  unmarked = Product { ..product, markdown: 0, actuals: [] }
  block = product.block
  List
    .filled_by(6, age => unmarked.demand(block.launch + age, block.width()).with_commas())
    .join(" → ")
}

view Prices(product: Product) {
  <h3>"Prices"</h3>
  <div class="fields">
    <NumberField
      label="Price, ¥"
      number={product.price}
      range={price_range}
      lock={store.plan.lock_on(product)}
      on.accept={store.put(Product { ..product, price: value })}
    />
    <NumberField
      label="Cost, ¥"
      number={product.cost}
      range={price_range}
      lock={store.plan.lock_on(product)}
      on.accept={store.put(Product { ..product, cost: value })}
    />
    <label>
      "Leftovers sell at"
      <select
        value={product.markdown}
        on.change={store.put(Product { ..product, markdown: value })}
      >
        for markdown in markdowns {
          <option value="{markdown}">{markdown_label(markdown)}</option>
        }
      </select>
    </label>
    <NumberField
      label="% more sales per 10% off"
      number={product.lift}
      range={lift_range}
      on.accept={store.put(Product { ..product, lift: value })}
    />
  </div>
}

view Placement(product: Product) {
  <h3>"Place on the calendar"</h3>
  <div class="fields">
    for measure in Measure.all { <PlaceField product={product} measure={measure}/> }
  </div>
}
