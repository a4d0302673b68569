// What the toolbar's buttons and the keys do.
import widgets/shortcuts { Command }
import widgets/toasts
import ./inspector/inspector
import ./refusals
import ./rules/newcomers { free_block, newcomer }
import ./rules/plan { Plan }
import ./rules/product { Block, Product }
import ./shelf/playback
import ./store

pub type PageCommand = add | undo | redo

pub const page_commands: List<Command<PageCommand>> = [
  Command { id: :add, label: "Add a product", keys: "n" },
  Command { id: :undo, label: "Undo", keys: "mod+z" },
  Command { id: :redo, label: "Redo", keys: "mod+shift+z" },
]

pub fn run_on_page(command: PageCommand) {
  match command {
    :add => add_product()
    :undo => store.undo_step()
    :redo => store.redo_step()
  }
}

pub type BlockCommand = move(weeks: Int, facings: Int) | grow(weeks: Int, facings: Int) | remove

// These work while a block has the focus.
pub const block_commands: List<Command<BlockCommand>> = [
  Command { id: :move(-1, 0), label: "Launch a week earlier", keys: "left" },
  Command { id: :move(1, 0), label: "Launch a week later", keys: "right" },
  Command { id: :move(0, -1), label: "Move up a facing", keys: "up" },
  Command { id: :move(0, 1), label: "Move down a facing", keys: "down" },
  Command { id: :grow(-1, 0), label: "Stop orders a week earlier", keys: "shift+left" },
  Command { id: :grow(1, 0), label: "Order for a week longer", keys: "shift+right" },
  Command { id: :grow(0, -1), label: "Take a facing away", keys: "shift+up" },
  Command { id: :grow(0, 1), label: "Add a facing", keys: "shift+down" },
  Command { id: :remove, label: "Remove the product", keys: "delete" },
]

pub fn run_on_block(command: BlockCommand, id: Int) {
  product = store.plan.find(id) else return
  store.select(id)
  match command {
    :move(weeks, facings) => place(product, product.block.moved(weeks, facings))
    :grow(weeks, facings) => place(product, product.block.grown(weeks, facings))
    :remove => remove_product(product)
  }
}

// A block of none is one that would be beyond the edge of any calendar.
fn place(product: Product, block: Block?) {
  match block {
    some(wanted) => store.put(Product { ..product, block: wanted })
    none => refusals.tell(:off_shelf(product.name))
  }
}

pub fn add_product() {
  match free_block(store.season) {
    some(block) => add_product_at(block)
    none => toasts.show(why_nothing_fits(store.plan), kind: :warning)
  }
}

fn why_nothing_fits(plan: Plan) -> Text {
  if plan.closed == 0 { return "The shelf is full. Shorten or remove a block first." }
  if plan.this_week() is none {
    "Every week is closed, so nothing more can launch."
  } else {
    "The open weeks are full, and nothing can launch in a closed one. Make room first."
  }
}

pub fn add_product_at(block: Block) {
  product = newcomer(store.plan, block)
  if not store.put(product) { return }
  store.select(product.id)
  inspector.show(:details)
  Window.focus("name")
}

pub fn remove_product(product: Product) {
  if not store.change_or_tell(plan => plan.remove(product.id)) { return }
  toasts.show("Removed {product.name}. Undo brings it back.")
}

pub fn replace_plan(plan: Plan, news: Str) {
  was = copy store.plan
  if not store.adopt(plan) { return }

  // The week that one season had reached means nothing in another.
  if plan.closed > 0 or was.closed > 0 { playback.start_over() }
  if plan == was { return toasts.show("That's the plan you already have.") }
  store.select(store.season.runs.first()?.product.id)
  toasts.show("{news} Undo brings back the plan you had.")
}
