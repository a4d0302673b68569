// Small products for tests, with numbers that are easy to follow by hand.
import ./product { Block, Product }

pub fn block(launch: Int, last_order: Int, first_facing: Int, last_facing: Int) -> Block {
  Block.between(launch, last_order, first_facing, last_facing) else panic("that isn't a block")
}

// With all of its facings, it sells 40, 20, 10, 5, 3, 1, 1 and then 0 units a week.
pub fn snack(id: Int, at: Block) -> Product {
  Product {
    id,
    name: "Snack {id}",
    flavor: :matcha,
    block: at,
    case_size: 12,
    launch_sales: 40,
    fade: 50,
    shelf_life: 6,
    price: 200,
    cost: 120,
    lift: 50,
  }
}
