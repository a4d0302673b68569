// A product, and the block that it takes up on the calendar. Weeks and facings count from 1, as
// they do on the page. A facing is the width of one packet.
import json { Json }
import ./pulling { PullLimit, units_pulled }
import ./range { Range }

part actuals

pub const max_weeks = 26
pub const max_facings = 24

// In characters.
pub const max_name_length = 50

pub const week_range = Range { least: 1, most: max_weeks }
pub const facing_range = Range { least: 1, most: max_facings }
pub const case_size_range = Range { least: 1, most: 999 }
pub const sales_range = Range { least: 0, most: 99_999 }
pub const fade_range = Range { least: 0, most: 100 }
pub const shelf_life_range = Range { least: 1, most: 52 }
pub const price_range = Range { least: 0, most: 99_999 }
pub const lift_range = Range { least: 0, most: 200 }

pub type Week = Int where week_range.least <= it <= week_range.most
pub type Facing = Int where facing_range.least <= it <= facing_range.most
pub type CaseSize = Int where case_size_range.least <= it <= case_size_range.most
pub type Sales = Int where sales_range.least <= it <= sales_range.most
pub type Fade = Int where fade_range.least <= it <= fade_range.most
pub type ShelfLife = Int where shelf_life_range.least <= it <= shelf_life_range.most
pub type Price = Int where price_range.least <= it <= price_range.most
pub type Lift = Int where lift_range.least <= it <= lift_range.most

// A text's size is in bytes, and a character takes up to four.
pub type Name = Text where 1 <= it.size <= max_name_length * 4

// Real sales as a percentage of those that were expected.
pub type Pace = Int where 25 <= it <= 400

// A markdown is a percentage off the price. The stickers come in tens, up to half price.
pub type Markdown = Int where 0 <= it <= 50 and it % 10 == 0

pub const markdowns: List<Markdown> = [0, 10, 20, 30, 40, 50]

claim every markdown: Markdown { markdowns.has(markdown) }

pub table Flavor | label: Str     | emoji: Str | hue: Int {
  sakura         | "Sakura"       | "🌸"       | 350
  strawberry     | "Strawberry"   | "🍓"       | 10
  peach          | "Peach"        | "🍑"       | 45
  shrimp         | "Shrimp"       | "🦐"       | 55
  chocolate      | "Chocolate"    | "🍫"       | 65
  honey          | "Honey"        | "🍯"       | 80
  corn           | "Corn"         | "🌽"       | 92
  yuzu           | "Yuzu"         | "🍋"       | 105
  matcha         | "Matcha"       | "🍵"       | 130
  melon          | "Melon"        | "🍈"       | 150
  wasabi         | "Wasabi"       | "🌿"       | 172
  ramune         | "Ramune"       | "🧊"       | 215
  sea_salt       | "Sea salt"     | "🌊"       | 245
  blueberry      | "Blueberry"    | "🫐"       | 275
  grape          | "Grape"        | "🍇"       | 300
  sweet_potato   | "Sweet potato" | "🍠"       | 325
}

// The weeks in which a product is ordered, and the facings that are meant for it.
pub data Block { launch: Week, last_order: Week, first_facing: Facing, last_facing: Facing }
  where launch <= last_order and first_facing <= last_facing

// Returns none if the numbers don't make a block.
pub fn Block.between(launch: Int, last_order: Int, first_facing: Int, last_facing: Int) -> Block? {
  claim (result is not none)
    == (1 <= launch <= last_order <= max_weeks and 1 <= first_facing <= last_facing <= max_facings)
  claim if result is some(it) {
    (it.launch, it.last_order, it.first_facing, it.last_facing)
      == (launch, last_order, first_facing, last_facing)
  }

  if launch > last_order or first_facing > last_facing { return none }
  Block {
    launch: try Week.of(launch),
    last_order: try Week.of(last_order),
    first_facing: try Facing.of(first_facing),
    last_facing: try Facing.of(last_facing),
  }
}

pub fn Block.moved(self, weeks: Int, facings: Int) -> Block? {
  Block.between(
    @launch + weeks,
    @last_order + weeks,
    @first_facing + facings,
    @last_facing + facings,
  )
}

// The launch and the first facing stay where they are, and the block can't shrink to nothing.
pub fn Block.grown(self, weeks: Int, facings: Int) -> Block? {
  last_order = max(@last_order + weeks, @launch)
  Block.between(@launch, last_order, @first_facing, max(@last_facing + facings, @first_facing))
}

pub fn Block.width(self) -> Int { @last_facing - @first_facing + 1 }

pub fn Block.order_weeks(self) -> Int { @last_order - @launch + 1 }

pub fn Block.has_facing(self, facing: Int) -> Bool { @first_facing <= facing <= @last_facing }

pub fn Block.shares_facings(self, other: Block) -> Bool {
  claim result == any facing in @first_facing..=@last_facing { other.has_facing(facing) }

  @first_facing <= other.last_facing and other.first_facing <= @last_facing
}

pub fn Block.overlaps(self, other: Block) -> Bool {
  spec shares_a_week = any week in @launch..=@last_order {
    other.launch <= week <= other.last_order
  }

  claim result == (shares_a_week and @shares_facings(other))

  @shares_facings(other) and @launch <= other.last_order and other.launch <= @last_order
}

pub data Product {
  key id: Int,
  name: Name,
  flavor: Flavor,
  block: Block,
  case_size: CaseSize,
  // This many sell in the week of the launch, if the product has all of its facings.
  launch_sales: Sales,
  // Sales fall by this percentage each week.
  fade: Fade,
  // A delivery can be sold for this many weeks, counting the one in which it comes.
  shelf_life: ShelfLife,
  price: Price,
  cost: Price,
  // Each 10% off adds this percentage to sales.
  lift: Lift,
  // This comes off the leftovers, from the week after the last order.
  markdown: Markdown = 0,
  // There's one for each closed week, from its launch until it's gone.
  actuals: Actuals = [],
}

pub Product is Json

pub fn Product.markdown_in(self, week: Int) -> Markdown {
  claim result == match @actuals.get(week - @block.launch) {
    some(actual) => actual.markdown
    none => if week <= @block.last_order { 0 } else { @markdown }
  }

  if @actual_in(week) is some(actual) { return actual.markdown }
  if week > @block.last_order { @markdown } else { 0 }
}

pub fn Product.price_in(self, week: Int) -> Size {
  // A marked-down price is rounded down to a whole yen, so nobody gets less off than the sticker
  // says.
  spec hundredths_off = (@price - result) * 100
  claim 0 <= hundredths_off - @price * @markdown_in(week) < 100
  claim if @markdown_in(week) == 0 { result == @price }

  @price_at(@markdown_in(week))
}

pub fn Product.price_at(self, markdown: Markdown) -> Size { @price * (100 - markdown) / 100 }

// How many units shoppers would buy in a week, to the nearest one, if the product had this many
// of its facings and sold at this pace.
pub fn Product.demand(self, week: Int, facings: Size, pace: Pace = 100) -> Size {
  require facings <= @block.width()
  claim never panics
  claim result == sales_in(self, week, facings, pace)
  claim result <= @launch_sales * 11 * if pace == 100 { 1 } else { 4 }

  // It launches with the sales that were entered, and sells nothing without a facing.
  claim if week == @block.launch and facings == @block.width() {
    pace != 100 or @markdown_in(week) > 0 or result == @launch_sales
  }

  claim if facings == 0 { result == 0 }

  // The fading is done in millionths of a unit, so that rounding doesn't build up over the weeks.
  var millionths: Size = @launch_sales * 1_000_000
  for past in @block.launch..week {
    invariant millionths == faded(self, past)

    millionths = millionths * (100 - @fade) / 100
  }

  lifted = millionths * (100 + @lift * @markdown_in(week) / 10) / 100
  paced = lifted * facings * pace / (@block.width() * 100)
  prove paced * 100 <= lifted * pace
  prove paced <= lifted * 4
  prove if pace == 100 and facings == @block.width() { paced == lifted }
  (paced + 500_000) / 1_000_000
}

// The faded sales, lifted by any markdown, shared out over the facings and multiplied by the pace.
pub spec fn sales_in(product: Product, week: Int, facings: Int, pace: Int) -> Int {
  stickers = product.markdown_in(week) / 10
  lifted = faded(product, week) * (100 + stickers * product.lift) / 100
  (lifted * facings * pace / (product.block.width() * 100) + 500_000) / 1_000_000
}

// A week's sales at full price, in millionths of a unit.
spec fn faded(product: Product, week: Int) -> Int {
  claim 0 <= result <= product.launch_sales * 1_000_000

  if week <= product.block.launch { return product.launch_sales * 1_000_000 }
  faded(product, week - 1) * (100 - product.fade) / 100
}

// Sales never rise by themselves, or fall because of a markdown or another facing.
pub proof fn demand_only_fades(product: Product, week: Week, facings: Facing, pace: Pace) {
  require facings <= product.block.width()

  spec full_price = Product { ..product, markdown: 0, actuals: [] }
  claim full_price.demand(week + 1, facings, pace) <= full_price.demand(week, facings, pace)
  claim product.demand(week, facings, pace) >= full_price.demand(week, facings, pace)
  claim product.demand(week, facings, pace) >= product.demand(week, facings - 1, pace)
}
