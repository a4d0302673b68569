// What the claims in plan.stet and closing.stet mean: how the past is fixed, stated apart from the
// code.
part of plan

// The weeks that were closed still are, on the same dates. Just the same products launched in them,
// and each still has its locked numbers and its figures for those weeks.
pub spec fn keeps_the_past(plan: Plan, before: Plan) -> Bool {
  closed = before.closed
  plan.closed >= closed
    and (closed == 0 or plan.shelf.start == before.shelf.start)
    and (every was in before.products {
      was.block.launch > closed or any it in plan.products { has_its_past(it, was, closed) }
    })
    and every it in plan.products {
      it.block.launch > closed or any was in before.products { has_its_past(it, was, closed) }
    }
}

pub spec fn has_its_past(product: Product, was: Product, closed: Int) -> Bool {
  differs_only_where_free(product, was)
    and min(product.block.last_order, closed) == min(was.block.last_order, closed)
    and product.actuals[..min(product.actuals.size, max(closed + 1 - was.block.launch, 0))]
      == was.actuals
}

// It has the same launch, facings, case size, shelf life, price and cost.
spec fn differs_only_where_free(product: Product, was: Product) -> Bool {
  (ours, theirs) = (product.block, was.block)
  product.id == was.id
    and (ours.launch, ours.first_facing, ours.last_facing)
      == (theirs.launch, theirs.first_facing, theirs.last_facing)
    and (product.case_size, product.shelf_life, product.price, product.cost)
      == (was.case_size, was.shelf_life, was.price, was.cost)
}

// One that has launched keeps its past. Any other launches in an open week, and has no figures.
spec fn spares_the_past(plan: Plan, product: Product) -> Bool {
  if plan.find(product.id) is some(was) and was.block.launch <= plan.closed {
    has_its_past(product, was, plan.closed) and product.actuals == was.actuals
  } else {
    product.block.launch > plan.closed and product.actuals.is_empty()
  }
}

// It has gained the figures that were given for it, and nothing else. Its sales are at the price
// that goes with them, which is full up to its last order. The shelf's limit applied to it just if
// a later product launches on its facings by the following week.
spec fn has_figures(product: Product, was: Product, figures: [Figures], before: Plan) -> Bool {
  week = before.closed + 1
  is_in_the_way = any it in before.products {
    it.block.shares_facings(was.block) and was.block.launch < it.block.launch <= week + 1
  }

  Product { ..product, actuals: was.actuals } == was
    and match figures.first_where(it => it.id == was.id) {
      some(given) => product.actual_in(week) is some(actual)
        and (actual.cases, actual.sold, actual.markdown)
          == (given.cases, given.sold, given.markdown)
        and product.price_in(week) == was.price_at(given.markdown)
        and (week > was.block.last_order or product.price_in(week) == was.price)
        and actual.pull_limit == (if is_in_the_way { before.shelf.pull_limit } else { 0 })
      none => product == was
    }
}

// By that closed week, everything that launched on the facing before `launch` had gone.
pub spec fn was_free(products: [Product], facing: Int, launch: Int, week: Int) -> Bool {
  every other in products {
    not other.block.has_facing(facing)
      or other.block.launch >= launch
      or other.unrecorded_week() <= week
  }
}
