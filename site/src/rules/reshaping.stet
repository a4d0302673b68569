// What a drag does to a block.
import ./plan { Plan, Shelf }
import ./product { Block, Product }

// The part of a block that's held.
pub type Grip = body | left | right | top | bottom

// A block that's moved may pass over others, but an edge stops when it meets one.
pub fn dragged(plan: Plan, product: Product, grip: Grip, weeks: Int, facings: Int) -> Block {
  claim if plan.products.has(product) { plan.shelf.fits(result) }
  claim if grip == :body {
    result.width() == product.block.width() and result.order_weeks() == product.block.order_weeks()
  } else if plan.products.has(product) {
    every other in plan.products { other.id == product.id or not other.block.overlaps(result) }
  }

  var block = product.block
  if grip == :body { return slid(block, plan.shelf, weeks, facings) }

  distance = if grip is :left | :right { weeks } else { facings }
  for _ in 0..distance.abs() {
    next = edge_moved(block, grip, distance.clamp(-1, 1)) else break
    is_taken = plan.products.any(other => other.id != product.id and other.block.overlaps(next))
    if is_taken or not plan.shelf.fits(next) { break }
    block = next
  }

  block
}

fn slid(block: Block, shelf: Shelf, weeks: Int, facings: Int) -> Block {
  block.moved(
    weeks.clamp(1 - block.launch, shelf.weeks - block.last_order),
    facings.clamp(1 - block.first_facing, shelf.facings - block.last_facing),
  ) else panic("the block is kept on the shelf")
}

fn edge_moved(block: Block, edge: Grip, step: Int) -> Block? {
  Block.between(
    block.launch + if edge == :left { step } else { 0 },
    block.last_order + if edge == :right { step } else { 0 },
    block.first_facing + if edge == :top { step } else { 0 },
    block.last_facing + if edge == :bottom { step } else { 0 },
  )
}

// The block that has two cells as its opposite corners. Each is a week and a facing.
pub fn spanning(a: (Int, Int), b: (Int, Int)) -> Block? {
  claim if result is some(block) {
    block.order_weeks() == (a.0 - b.0).abs() + 1
      and block.width() == (a.1 - b.1).abs() + 1
      and block.has_facing(a.1)
      and block.has_facing(b.1)
      and block.launch <= a.0 <= block.last_order
      and block.launch <= b.0 <= block.last_order
  }

  Block.between(min(a.0, b.0), max(a.0, b.0), min(a.1, b.1), max(a.1, b.1))
}
