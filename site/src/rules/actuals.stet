// What a product really did in the weeks that are closed. Nothing here depends on the forecast, so
// figures that were sound when they were entered stay sound, whatever is guessed later.
part of product

pub const max_delivery = 500_000

// This many weeks are closed, counting from week 1.
pub type Closed = Int where 0 <= it <= max_weeks

pub type Cases = Int where 0 <= it <= max_delivery
pub type Sold = Int where 0 <= it <= max_delivery * max_weeks

// One closed week of a product. Its markdown is kept, since the product's own may change later. So
// is the limit that applied to it, since the shelf's may change, and so may the next launch.
pub data Actual { cases: Cases, sold: Sold, markdown: Markdown, pull_limit: PullLimit = 0 }

pub type Actuals = List<Actual> where it.size <= max_weeks

pub fn Product.actual_in(self, week: Int) -> Actual? {
  if week < @block.launch { none } else { @actuals.get(week - @block.launch) }
}

// The first week from its launch on for which it has no figures.
pub fn Product.unrecorded_week(self) -> Int { @block.launch + @actuals.size }

pub fn Product.most_cases_in(self, week: Int) -> Cases {
  claim every cases: Cases {
    (cases <= result)
      == (cases == 0 or (week <= @block.last_order and cases * @case_size <= 500_000))
  }

  if week > @block.last_order { 0 } else { max_delivery / @case_size }
}

// Its stock after its first so many weeks. The oldest units sell first, so whatever the newer
// deliveries can't account for has been written off, as has what was pulled.
pub fn Product.stock_after(self, weeks: Size) -> Int {
  require weeks <= @actuals.size
  claim never panics
  claim result == stock_left(@actuals[..weeks], @case_size, @shelf_life)

  var stock = 0
  for age in 0..weeks {
    // The loop goes forward through the weeks that `stock_left` takes off the end.
    invariant stock == stock_left(@actuals[..age], @case_size, @shelf_life)

    actual = @actuals[age]
    in_date = @actuals[max(age + 2 - @shelf_life, 0)..age + 1].sum(it => it.cases)
    left = min(stock + actual.cases * @case_size - actual.sold, in_date * @case_size)
    stock = left - units_pulled(left, actual.pull_limit)
  }

  stock
}

pub spec fn stock_left(weeks: [Actual], case_size: CaseSize, shelf_life: ShelfLife) -> Int {
  claim -max_delivery * max_weeks * weeks.size <= result <= max_delivery * 999 * weeks.size

  last = weeks.last() else return 0
  opening = stock_left(weeks[..weeks.size - 1], case_size, shelf_life)
  in_date = cases_in_date(weeks, shelf_life)
  left = min(opening + last.cases * case_size - last.sold, in_date * case_size)
  if 0 <= left <= last.pull_limit { 0 } else { left }
}

// The cases of those weeks whose shelf life isn't over by the end of the last.
pub spec fn cases_in_date(weeks: [Actual], shelf_life: ShelfLife) -> Int {
  weeks[max(weeks.size + 1 - shelf_life, 0)..].sum(it => it.cases)
}

// Whether it still has orders or stock, after its first so many weeks.
pub fn Product.goes_on_after(self, weeks: Size) -> Bool {
  @block.launch + weeks <= @block.last_order or @stock_after(weeks) > 0
}

// It has possible figures for each closed week from its launch until it's gone, and for no other.
pub fn Product.is_recorded_through(self, closed: Closed) -> Bool {
  if @block.launch > closed { return @actuals.is_empty() }
  @unrecorded_week() <= closed + 1
    and (every age, actual in @actuals { @could_have(age, actual) })
    and (@unrecorded_week() > closed or not @goes_on_after(@actuals.size))
}

// Whether these could be its figures, this many weeks after its launch.
pub fn Product.could_have(self, age: Size, actual: Actual) -> Bool {
  week = @block.launch + age
  @goes_on_after(age)
    and actual.cases <= @most_cases_in(week)
    and actual.sold <= @stock_after(age) + actual.cases * @case_size
    and (week > @block.last_order or actual.markdown == 0)
}

// Whether a week has closed since a block's last order, which then can't move.
pub fn Block.has_stopped(self, closed: Closed) -> Bool { @last_order < closed }

// Whether a block's last order may be in this week. It may always stay where it is.
pub fn Block.may_stop_in(self, week: Int, closed: Closed) -> Bool {
  claim result == (week == @last_order or (@last_order >= closed and week >= closed))

  week == @last_order or (not @has_stopped(closed) and week >= closed)
}
