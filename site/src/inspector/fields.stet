// The number fields under Details. Whatever one refuses is told the numbers that it would take.
import widgets/toasts
import ../refusals
import ../rules/plan { Plan, Refusal }
import ../rules/product { Block, Product, facing_range, week_range }
import ../rules/range { Range }
import ../store
import ../typed_numbers { allowed, read_number }

view Field(label: Str, number: Int, on.enter: Text) {
  live text = "{number}"

  <label>
    {label}
    <input type="number" step="any" value={@text} on.change={on.enter(value)}/>
  </label>
}

// One that's locked takes no other number, and says why.
pub view NumberField(label: Str, number: Int, range: Range, lock: Refusal? = none, on.accept: Int) {
  fn enter(typed: Str) {
    if lock is some(reason) { return refusals.tell(reason) }
    wanted = read_number(label, typed, range) catch bad {
      return toasts.show(bad.message, kind: :warning)
    }

    on.accept(wanted)
  }

  <Field label={label} number={number} on.enter={enter(value)}/>
}

pub table Measure | label: Str          | range: Range {
  launch          | "Launch week"       | week_range
  last_order      | "Last order week"   | week_range
  first_facing    | "First facing"      | facing_range
  width           | "Width, in facings" | facing_range
}

fn measured(block: Block, measure: Measure) -> Int {
  match measure {
    :launch => block.launch
    :last_order => block.last_order
    :first_facing => block.first_facing
    :width => block.width()
  }
}

// Returns none if that number doesn't make a block.
fn placed(product: Product, measure: Measure, number: Int) -> Product? {
  was = product.block
  change = number - measured(was, measure)
  block = try match measure {
    :launch => was.moved(change, 0)
    :last_order => Block.between(was.launch, number, was.first_facing, was.last_facing)
    :first_facing => was.moved(0, change)
    :width => was.grown(0, change)
  }

  Product { ..product, block }
}

fn lock_on_place(plan: Plan, product: Product, measure: Measure) -> Refusal? {
  if measure == :last_order { plan.lock_on_last_order(product) } else { plan.lock_on(product) }
}

// What it takes depends on the shelf and on the other blocks, so it can have several ranges.
pub view PlaceField(product: Product, measure: Measure) {
  fn enter(typed: Str) {
    if lock_on_place(store.plan, product, measure) is some(reason) { return refusals.tell(reason) }

    number = read_number(measure.label, typed, measure.range) catch _ { return refuse("") }
    if measure == :last_order and number < product.block.launch {
      return refuse("The last order can't come before the launch.")
    }

    changed = placed(product, measure, number)
      else return refuse(refusals.explain(:off_shelf(product.name)))
    _ = store.change(plan => plan.put(changed)) catch refusal { refuse(refusals.explain(refusal)) }
  }

  fn refuse(reason: Str) {
    toasts.show(
      "{reason} {allowed(measure.label, free_ranges(product, measure))}".trim(),
      kind: :warning,
    )
  }

  <Field label={measure.label} number={measured(product.block, measure)} on.enter={enter(value)}/>
}

fn free_ranges(product: Product, measure: Measure) -> List<Range> {
  var ranges = List<Range>()
  for number in measure.range.least..=measure.range.most {
    changed = placed(product, measure, number) else continue
    if not store.accepts(changed) { continue }
    if ranges.last()?.most == number - 1 {
      ranges[ranges.size - 1].most = number
    } else {
      ranges.push(Range { least: number, most: number })
    }
  }

  ranges
}
