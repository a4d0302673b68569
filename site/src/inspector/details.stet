// The selected product's numbers. Each goes into the plan as soon as its field is left.
import router
import unicode
import widgets/toasts
import ../rules/product { Block, Facing, Flavor, Name, Product, Week, markdowns }
import ../store

pub view Details(product: Product) {
  var is_typing = false

  task protect_entry {
    run while @is_typing

    await router.ask_before_leaving("Leave without saving what you've typed?")
  }

  <div
    class="details"
    on.input={@is_typing = true}
    on.change={@is_typing = false}
    on.focusout={@is_typing = false}
  >
    <Naming product={product}/>
    <Stock product={product}/>
    <Prices product={product}/>
    <Placement product={product}/>
  </div>
}

view Naming(product: Product) {
  live name = Text(product.name)

  fn rename(typed: Str) {
    trimmed = Name.of(Text(unicode.trim(typed))) else {
      toasts.show("A product needs a name, of up to 50 characters.", kind: :warning)
      return
    }

    store.put(Product { ..product, name: trimmed })
  }

  <div class="fields">
    <label>"Name" <input id="name" maxlength="50" value={@name} on.change={rename(value)}/></label>
    <label>
      "Flavor"
      <select value={product.flavor} on.change={store.put(Product { ..product, flavor: value })}>
        for flavor in Flavor.all {
          <option value={flavor.name}>"{flavor.emoji} {flavor.label}"</option>
        }
      </select>
    </label>
  </div>
}

view Stock(product: Product) {
  <h3>"Cases and sales"</h3>
  <div class="fields">
    <label>
      "Units in a case"
      <input
        type="number"
        value={product.case_size}
        on.change={store.put(Product { ..product, case_size: value })}
      />
    </label>
    <label>
      "Shelf life, in weeks"
      <input
        type="number"
        value={product.shelf_life}
        on.change={store.put(Product { ..product, shelf_life: value })}
      />
    </label>
    <label>
      "Sales in launch week"
      <input
        type="number"
        value={product.launch_sales}
        on.change={store.put(Product { ..product, launch_sales: value })}
      />
    </label>
    <label>
      "Fade, % a week"
      <input
        type="number"
        value={product.fade}
        on.change={store.put(Product { ..product, fade: value })}
      />
    </label>
  </div>
  <small id="fading">"At full price, shoppers want {fading(product)}… a week."</small>
}

fn fading(product: Product) -> Text {
  unmarked = Product { ..product, markdown: 0 }
  block = product.block
  List
    .filled_by(6, age => unmarked.demand(block.launch + age, block.width()).with_commas())
    .join(" → ")
}

view Prices(product: Product) {
  <h3>"Prices"</h3>
  <div class="fields">
    <label>
      "Price, ¥"
      <input
        type="number"
        value={product.price}
        on.change={store.put(Product { ..product, price: value })}
      />
    </label>
    <label>
      "Cost, ¥"
      <input
        type="number"
        value={product.cost}
        on.change={store.put(Product { ..product, cost: value })}
      />
    </label>
    <label>
      "Leftovers sell at"
      <select
        value={product.markdown}
        on.change={store.put(Product { ..product, markdown: value })}
      >
        for markdown in markdowns {
          <option value="{markdown}">
            if markdown == 0 { "Full price" } else { "{markdown}% off" }
          </option>
        }
      </select>
    </label>
    <label>
      "% more sales per 10% off"
      <input
        type="number"
        value={product.lift}
        on.change={store.put(Product { ..product, lift: value })}
      />
    </label>
  </div>
}

view Placement(product: Product) {
  live block = product.block
  live width: Facing = @block.width()

  fn set_last_order(week: Week) {
    if week < @block.launch {
      toasts.show("The last order can't come before the launch.", kind: :warning)
    } else {
      store.place(product, Block { ..@block, last_order: week })
    }
  }

  <h3>"Place on the calendar"</h3>
  <div class="fields">
    <label>
      "Launch week"
      <input
        type="number"
        value={@block.launch}
        on.change={store.place(product, @block.moved(value - @block.launch, 0))}
      />
    </label>
    <label>
      "Last order week"
      <input type="number" value={@block.last_order} on.change={set_last_order(value)}/>
    </label>
    <label>
      "First facing"
      <input
        type="number"
        value={@block.first_facing}
        on.change={store.place(product, @block.moved(0, value - @block.first_facing))}
      />
    </label>
    <label>
      "Width, in facings"
      <input
        type="number"
        value={@width}
        on.change={store.place(product, @block.grown(0, value - @width))}
      />
    </label>
  </div>
}
