// Keeps what's under the pointer from moving, while a change makes the page around it grow or
// shrink. Otherwise a second press would land on something else. There are three ways to move:
//
// - A page that gets shorter jumps if it's scrolled to its foot. So a press on the calendar calls
//   `keep_scroll`, and `Frame` keeps the page long enough until it's scrolled back up.
// - A button in the side panel shifts if something above it changes height, as the totals, the
//   warning and the verdict can. So it calls `keep_in_place`, which scrolls the page by as much.
//   Where the page can't scroll up that far, `SidePanel` leaves a gap until the pointer leaves it.
// - A button can stay where it is, and offer something else once it's pressed. `HeldOffer`, in
//   inspector/ending_button.stet, puts that off until the button is left.
import page

// In pixels. The page is kept long enough to stay scrolled down this far.
var least_scroll = 0.0

// In pixels, above the side panel.
var gap = 0.0

// This goes around the whole page.
pub view Frame(children: view(), ...div) {
  // Any spare length goes as it's scrolled out of sight.
  task trim_foot {
    loop {
      await Window.wait_for(["scroll"])
      @least_scroll = min(@least_scroll, scrolled())
    }
  }

  <div style.min-height="calc(100dvh + {@least_scroll}px)" ...>children()</div>
}

pub view SidePanel(children: view(), ...aside) {
  // For a finger, `mouseleave` waits for a tap elsewhere, while `pointerleave` comes in every tap.
  <aside style.margin-top="{@gap}px" on.mouseleave={@gap = 0.0} ...>children()</aside>
}

// Call this before a change that may shorten the page.
pub fn keep_scroll() { @least_scroll = scrolled() }

// Call this before a change, to keep an element of the side panel at its place in the window.
pub action keep_in_place(id: HtmlName) {
  restart if running

  before = top_of(id) else return
  keep_scroll()
  await next_draw()

  after = top_of(id) else return
  if after != before { await raise_panel(after - before) }
}

// Moves the side panel up the window by this many pixels, or down if that's negative.
fn raise_panel(distance: F64) {
  scroll_with_no_gap = scrolled() + distance - @gap

  // A page scrolls by whole pixels, and not above its top. The gap makes up the difference.
  scroll = scroll_with_no_gap.ceil().to_int_clamped(0, Int.max_value())
  @gap = F64(scroll) - scroll_with_no_gap

  // The page has to be drawn long enough before it can be scrolled that far.
  @least_scroll = F64(scroll)
  await next_draw()
  Window.scroll("html", 0, scroll)
}

fn top_of(id: HtmlName) -> F64? { page.rect(page.id_selector(id))?.y }

fn scrolled() -> F64 { -(page.rect("html") else panic("every page has its root")).y }
