// The season that a first visit opens with. Its products and numbers are made up.
import time
import ./rules/plan { Plan, Shelf }
import ./rules/product { Block, CaseSize, Fade, Flavor, Lift, Name, Price, Product, Sales, Week }

table Snack | title: Str | flavor: Flavor | weeks: (Int, Int) | facings: (Int, Int)
    | case_size: CaseSize | sales: Sales | fade: Fade | price: Price | cost: Price {
  mochi    | "Sakura Mochi Bites" | :sakura     | (1, 4)   | (1, 4)   | 24 | 120 | 30 | 198 | 112
  sticks   | "Strawberry Sticks"  | :strawberry | (1, 2)   | (5, 7)   | 20 | 70  | 25 | 178 | 105
  honey    | "Honey Butter Chips" | :honey      | (1, 3)   | (10, 12) | 12 | 60  | 20 | 168 | 100
  crackers | "Shrimp Crackers"    | :shrimp     | (2, 4)   | (8, 9)   | 12 | 44  | 20 | 148 | 88
  matcha   | "Uji Matcha Wafers"  | :matcha     | (6, 8)   | (1, 3)   | 24 | 96  | 25 | 228 | 135
  yuzu     | "Yuzu Pepper Twists" | :yuzu       | (5, 7)   | (5, 7)   | 36 | 64  | 30 | 158 | 92
  grape    | "Kyoho Gummies"      | :grape      | (7, 9)   | (8, 10)  | 10 | 66  | 20 | 138 | 80
  wasabi   | "Wasabi Peas"        | :wasabi     | (6, 8)   | (11, 12) | 48 | 36  | 30 | 128 | 72
  melon    | "Melon Pan Cookies"  | :melon      | (9, 11)  | (4, 7)   | 16 | 100 | 20 | 188 | 110
  ramune   | "Ramune Fizz"        | :ramune     | (11, 13) | (1, 3)   | 20 | 84  | 25 | 118 | 66
  corn     | "Grilled Corn Puffs" | :corn       | (12, 14) | (8, 9)   | 12 | 50  | 20 | 158 | 94
  peach    | "White Peach Chews"  | :peach      | (12, 14) | (10, 12) | 12 | 78  | 25 | 168 | 98
}

pub fn sample_plan() -> Plan {
  // New products reach Japan's convenience stores on Tuesdays.
  start = time.Date.of(2027, 3, 2) else panic("that's a date")
  var plan = Plan(Shelf { start, weeks: 14, facings: 12, depth: 12 })
  for id, snack in Snack.all {
    plan.put(snack.product(id + 1)) catch _ { panic("the sample's blocks fit the shelf") }
  }

  plan
}

fn Snack.product(self, id: Int) -> Product {
  block = Block.between(@weeks.0, @weeks.1, @facings.0, @facings.1) else panic("that's a block")
  Product {
    id,
    name: @title,
    flavor: @flavor,
    block,
    case_size: @case_size,
    launch_sales: @sales,
    fade: @fade,
    shelf_life: 6,
    price: @price,
    cost: @cost,
    lift: 40,
  }
}
