// The things that are drawn on the calendar: blocks, their tails, and the places where they
// collide.
import icons { Icon }
import widgets/shortcuts
import ../commands { block_commands, run_on_block }
import ../rules/ledger { Entry }
import ../rules/product { Block }
import ../rules/reshaping { Grip }
import ../rules/season { Collision, Run }
import ../store
import ../words { span, units }
import ./dragging

// A rectangle of weeks and facings, which includes its last week and its last facing.
view Area(weeks: (Int, Int), facings: (Int, Int), children: view(), ...div) {
  <div
    class="area"
    style.--week={weeks.0}
    style.--last-week={weeks.1}
    style.--facing={facings.0}
    style.--last-facing={facings.1}
    ...
  >
    children()
  </div>
}

pub view ProductBlock(run: Run) {
  var keys = shortcuts.Listener()
  live product = run.product
  live block = @product.block
  live weeks = span("week", @block.launch, @block.last_order)
  live facings = span("facing", @block.first_facing, @block.last_facing)
  live written_off = run.totals().written_off

  <Area
    weeks={(@block.launch, @block.last_order)}
    facings={(@block.first_facing, @block.last_facing)}
    class="flavored"
    style.--hue={@product.flavor.hue}
  >
    <button
      id="block-{@product.id}"
      class="block plain"
      class.thin={@block.width() == 1}
      class.one-line={@block.width() <= 2}
      class.brief={@block.order_weeks() == 1}
      aria-label="{@product.name}, {@weeks}, {@facings}"
      aria-description={
        if @written_off > 0 { some("{units(@written_off)} written off") } else { none }
      }
      title={@product.name}
      aria-pressed={store.selected?.product.id == @product.id}
      on.click={store.select(@product.id)}
      on.pointerdown={if event.target_is_self { dragging.hold(@product.id, :body, event) }}
      on.pointermove={}
      on.keydown={
        if @keys.press(event, block_commands) is some(command) {
          run_on_block(command, @product.id)
          Window.scroll_into_view("block-{@product.id}")
        }
      }
    >
      <span class="name"><span class="emblem">{@product.flavor.emoji}</span>{@product.name}</span>
      // The bin is on the block, since a tail may be missing, or lie on another product's name.
      if @written_off > 0 {
        <span class="waste"><Icon name={icons.trash_2}/>"{@written_off}"</span>
      }
      <span class="orders">
        for entry in run.ledger.entries[..@block.order_weeks()] key entry.week {
          <span class.skipped={entry.cases == 0}><Icon name={icons.package}/>"{entry.cases}"</span>
        }
      </span>
      for edge in [Grip.top, :bottom, :left, :right] {
        <span
          class="edge edge-{edge.name}"
          on.pointerdown={dragging.hold(@product.id, edge, event)}
        ></span>
      }
    </button>
  </Area>
}

// The pale rectangle is the space that the leftovers hold, and the shape in it is how many remain.
pub view Tail(run: Run) {
  block = run.product.block
  entries = run.ledger.entries[block.order_weeks()..]
  first = entries.first() else return

  // A markdown that was set after the stock had gone isn't on any of it.
  markdown = run.product.markdown_in(run.gone() - 1)

  <Area
    id="tail-{run.product.id}"
    weeks={(first.week, run.gone() - 1)}
    facings={(block.first_facing, block.last_facing)}
    class="tail flavored"
    class.selected={store.selected?.product.id == run.product.id}
    style.--hue={run.product.flavor.hue}
  >
    <svg viewBox="0 -100 {entries.size} 200" preserveAspectRatio="none" aria-hidden="true">
      <polygon points={outline(entries)}/>
    </svg>
    <span class="leftovers">"{first.opening} left"</span>
    if markdown > 0 { <span class="sticker">"−{markdown}%"</span> }
  </Area>
}

// The tail tapers as units sell, and steps in wherever some are written off.
fn outline(entries: [Entry]) -> Text {
  start = entries[0].opening
  var corners = List<(Int, Int)>()
  for i, entry in entries {
    corners.push((i, entry.opening * 100 / start))
    corners.push((i + 1, (entry.opening - entry.sold) * 100 / start))
  }

  top = corners.map(((x, y)) => "{x},{-y}")
  bottom = corners.reversed().map(((x, y)) => "{x},{y}")
  (top + bottom).join(" ")
}

pub view CollisionMark(collision: Collision) {
  <Area
    weeks={(collision.first_week(), collision.last_week())}
    facings={(collision.first_facing(), collision.last_facing())}
    class="collision"
  >
    if collision.last_week() > collision.first_week() { <Icon name={icons.triangle_alert}/> }
  </Area>
}

// This points at the week of the selected product's suggested last order.
pub view SuggestionFlag() {
  block = store.selected?.product.block else return
  week = store.comparison?.suggested_last_order else return

  <Area weeks={(week, week)} facings={(block.first_facing, block.last_facing)} class="suggestion">
    <Icon name={icons.flag}/>
  </Area>
}

pub view RefusedPlace(block: Block) {
  <Area
    weeks={(block.launch, block.last_order)}
    facings={(block.first_facing, block.last_facing)}
    class="refused"
  >
    <Icon name={icons.ban}/>
  </Area>
}
