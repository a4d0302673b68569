// Closing and reopening weeks, and what may change once some are closed.
part of plan

// What a product was delivered and sold, and at what markdown, in the week that's being closed.
pub data Figures { key id: Int, cases: Cases, sold: Sold, markdown: Markdown }

pub data ImpossibleFigures {}

// This is the first open week, unless they're all closed.
pub fn Plan.this_week(self) -> Week? {
  if @closed < @shelf.weeks { some(@closed + 1) } else { none }
}

pub fn Plan.has_launched(self, product: Product) -> Bool { product.block.launch <= @closed }

// It needs figures for just the products that have orders or stock this week. Those of one that's
// waiting for its first facing are zeros.
pub fn Plan.close_week(edit self, figures: [Figures]) {
  claim if fails { identical(self, old self) } else { @closed == old @closed + 1 }
  claim @shelf == old @shelf
  claim if succeeds {
    @products.size == (old @products).size
      and every i, was in old @products { has_figures(@products[i], was, figures, old self) }
  }

  week = @this_week() else fail ImpossibleFigures {}
  products = @products.map(product => @with_figures(product, figures, week))
  are_possible = products.all(it => it.is_recorded_through(week) and had_facings(it, products))
  if not are_possible { fail ImpossibleFigures {} }
  (@products, @closed) = (products, week)
}

fn Plan.with_figures(self, product: Product, figures: [Figures], week: Week) -> Product {
  found = figures.first_where(it => it.id == product.id) else return product
  actual = Actual {
    cases: found.cases,
    sold: found.sold,
    markdown: found.markdown,
    pull_limit: limit_in(week, @next_launch(product.block), @shelf.pull_limit),
  }

  Product { ..product, actuals: product.actuals + [actual] }
}

// Discards the last closed week's figures.
pub fn Plan.reopen_week(edit self) {
  require @closed > 0
  claim @closed == old @closed - 1 and @shelf == old @shelf
  claim keeps_the_past(old self, self)
  claim @products.size == (old @products).size
  claim every i, was in old @products { Product { ..@products[i], actuals: was.actuals } == was }

  week = @closed
  (@products, @closed) = (@products.map(product => without_week(product, week)), week - 1)
}

fn without_week(product: Product, week: Week) -> Product {
  if product.actual_in(week) is none { return product }
  Product { ..product, actuals: product.actuals[..week - product.block.launch] }
}

// It had a facing for each of its real deliveries.
pub fn had_facings(product: Product, products: [Product]) -> Bool {
  every age, actual in product.actuals {
    actual.cases == 0 or had_a_facing(products, product.block, product.block.launch + age)
  }
}

// In a closed week, an earlier launch was still there just if it has figures for that week.
fn had_a_facing(products: [Product], block: Block, week: Int) -> Bool {
  claim result == any facing in block.first_facing..=block.last_facing {
    was_free(products, facing, block.launch, week)
  }

  for facing in block.first_facing..=block.last_facing {
    is_taken = products.any(
      other => other.block.has_facing(facing)
        and other.block.launch < block.launch
        and other.unrecorded_week() > week
    )
    if not is_taken { return true }
  }

  false
}

// Why a product's launch, facings, case size, shelf life, price and cost can't change, if so.
pub fn Plan.lock_on(self, product: Product) -> Refusal? {
  if @has_launched(product) { some(:locked(product.name)) } else { none }
}

// Why its last order can't move to any other week, if so.
pub fn Plan.lock_on_last_order(self, product: Product) -> Refusal? {
  if product.block.has_stopped(@closed) { some(:orders_over(product.name)) } else { none }
}

// Fails if putting this product in the plan would change a closed week.
fn Plan.check_past(self, product: Product) {
  claim succeeds == spares_the_past(self, product)

  if @find(product.id) is some(was) and @lock_on(was) is some(lock) {
    if not has_locked_numbers(product, was) { fail lock }
    if not was.block.may_stop_in(product.block.last_order, @closed) {
      fail (@lock_on_last_order(was) else Refusal.early_last_order(@closed))
    }
  } else if @has_launched(product) {
    fail Refusal.early_launch(@closed)
  } else if not product.actuals.is_empty() {
    fail Refusal.locked(product.name)
  }
}

fn has_locked_numbers(product: Product, was: Product) -> Bool {
  product.block.launch == was.block.launch
    and product.block.first_facing == was.block.first_facing
    and product.block.last_facing == was.block.last_facing
    and product.case_size == was.case_size
    and product.shelf_life == was.shelf_life
    and product.price == was.price
    and product.cost == was.cost
    and product.actuals == was.actuals
}
