// The shelf, and the products that are placed on it. This is all that the page saves.
import json { Json }
import time
import ./product { Actual, Block, Cases, Closed, Facing, Markdown, Product, Sold, Week }
import ./pulling { PullLimit, limit_in }
import ./range { Range }

part closing
part specs/plan

pub const depth_range = Range { least: 1, most: 99 }
pub const year_range = Range { least: 2000, most: 2999 }

pub type Depth = Int where depth_range.least <= it <= depth_range.most
pub type StartDate = time.Date where year_range.least <= it.year <= year_range.most

pub data Shelf {
  start: StartDate,
  weeks: Week,
  facings: Facing,
  depth: Depth,
  pull_limit: PullLimit = 0,
}

pub fn Shelf.fits(self, block: Block) -> Bool {
  spec is_in_season = every week in block.launch..=block.last_order { week <= @weeks }
  spec is_on_shelf = every facing in block.first_facing..=block.last_facing { facing <= @facings }
  claim result == (is_in_season and is_on_shelf)

  block.last_order <= @weeks and block.last_facing <= @facings
}

pub fn Shelf.first_day_of(self, week: Week) -> time.Date {
  @start.plus_days((week - 1) * 7) else panic("a season ends long before the year 9999")
}

// The first two name the product that the change would have put off the shelf, or run into. The
// others would have changed a closed week.
pub type Refusal =
  | off_shelf(name: Text)
  | taken_by(name: Text)
  | locked(name: Text)
  | launched(name: Text)
  | orders_over(name: Text)
  | early_launch(closed: Week)
  | early_last_order(closed: Week)
  | start_locked
  | short_season(closed: Week)

// Only tails can collide, since two products are never ordered for one facing in the same week.
pub type Plan {
  pub readonly shelf: Shelf,
  pub readonly products: List<Product>,
  pub readonly closed: Closed = 0,
}
  claim every product in @products { @shelf.fits(product.block) }
  // allow(slow-guard): the largest shelf has room for only 624 products.
  claim every i, a in @products {
    every j, b in @products { i == j or (a.id != b.id and not a.block.overlaps(b.block)) }
  }
  claim @closed <= @shelf.weeks
  claim every product in @products { product.is_recorded_through(@closed) }
  claim every product in @products { had_facings(product, @products) }
  // The past is fixed, against any method that's added later too.
  claim every method except [reopen_week] { keeps_the_past(self, old self) }

pub Plan is Json

pub fn Plan.new(shelf: Shelf) -> Plan { Plan { shelf, products: [] } }

pub fn Plan.find(self, id: Int) -> Product? {
  claim every product in @products { (product.id == id) == (result == product) }
  claim if result is some(product) { @products.has(product) }

  @products.first_where(product => product.id == id)
}

pub fn Plan.unused_id(self) -> Int {
  claim every product in @products { product.id != result }

  var id = 1
  while @products.any(product => product.id == id) { id += 1 }
  id
}

// Adds a product, or replaces the one that has its id.
pub fn Plan.put(edit self, product: Product) {
  spec is_free = every other in old @products {
    other.id == product.id or not other.block.overlaps(product.block)
  }

  claim succeeds == (is_free and @shelf.fits(product.block) and spares_the_past(old self, product))
  claim if fails { identical(self, old self) } else { @products.has(product) }
  claim every other in old @products { other.id == product.id or @products.has(other) }
  claim every other in @products { other == product or (old @products).has(other) }
  claim @shelf == old @shelf and @closed == old @closed

  @check_past(product)
  if not @shelf.fits(product.block) { fail Refusal.off_shelf(product.name) }
  for other in @products {
    if other.id != product.id and other.block.overlaps(product.block) {
      fail Refusal.taken_by(other.name)
    }
  }

  match @products.find_where(other => other.id == product.id) {
    some(position) => @products[position] = product
    none => @products.push(product)
  }
}

pub fn Plan.remove(edit self, id: Int) {
  claim fails
    == any product in old @products { product.id == id and product.block.launch <= @closed }
  claim if fails {
    identical(self, old self)
  } else {
    every product in @products { product.id != id }
  }

  claim every product in old @products { product.id == id or @products.has(product) }
  claim every product in @products { (old @products).has(product) }
  claim @shelf == old @shelf and @closed == old @closed

  position = @products.find_where(product => product.id == id) else return
  if @has_launched(@products[position]) { fail Refusal.launched(@products[position].name) }
  _ = @products.remove(position)
}

pub fn Plan.set_shelf(edit self, shelf: Shelf) {
  spec keeps_closed_weeks =
    old @closed == 0 or (shelf.start == old @shelf.start and shelf.weeks >= old @closed)
  claim succeeds
    == (keeps_closed_weeks and every product in @products { shelf.fits(product.block) })
  claim if fails { identical(self, old self) } else { @shelf == shelf }
  claim @products == old @products and @closed == old @closed

  if @closed > 0 and shelf.start != @shelf.start { fail Refusal.start_locked }
  if shelf.weeks < @closed { fail Refusal.short_season(@closed) }
  for product in @products {
    if not shelf.fits(product.block) { fail Refusal.off_shelf(product.name) }
  }

  @shelf = shelf
}

// The week of the first later launch on any of a block's facings.
pub fn Plan.next_launch(self, block: Block) -> Week? {
  claim (result is none) == every other in @products { not follows(other.block, block) }
  claim if result is some(week) {
    (any other in @products { follows(other.block, block) and other.block.launch == week })
      and every other in @products {
        not follows(other.block, block) or other.block.launch >= week
      }
  }

  @products.filter(other => follows(other.block, block)).map(other => other.block.launch).min()
}

pub fn follows(later: Block, earlier: Block) -> Bool {
  // It launches once the other's orders are over, unless the two can't be in one plan.
  claim later.overlaps(earlier)
    or result == (later.shares_facings(earlier) and later.launch > earlier.last_order)

  later.launch > earlier.launch and later.shares_facings(earlier)
}
