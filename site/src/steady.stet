// Keeps what's under the pointer from moving, while a change makes the page around it grow or
// shrink.
import page

// The page is kept long enough to stay scrolled down this far. In pixels, as is the gap.
pub var least_scroll = 0.0

// This goes above the side panel, to make up for what's lost there when the page can't scroll up.
pub var gap = 0.0

// Call this before a change that may shorten the page, which would jump if it's at its foot.
pub fn keep_scroll() { @least_scroll = scrolled() }

// Call this before a change, to keep an element of the side panel at its place in the window.
pub action keep_in_place(id: HtmlName) {
  restart if running

  before = page.rect(page.id_selector(id)) else return
  keep_scroll()
  await next_draw()

  after = page.rect(page.id_selector(id)) else return
  if after.y == before.y { return }
  wanted = scrolled() + after.y - before.y - @gap

  // A page scrolls by whole pixels, so the gap takes the fraction too.
  top = wanted.ceil().to_int_clamped(0, Int.max_value())
  (@least_scroll, @gap) = (F64(top), F64(top) - wanted)
  await next_draw()
  Window.scroll("html", 0, top)
}

pub fn close_gap() { @gap = 0.0 }

// Any spare length goes as it's scrolled out of sight.
task trim_foot {
  loop {
    await Window.wait_for(["scroll"])
    @least_scroll = min(@least_scroll, scrolled())
  }
}

fn scrolled() -> F64 { -(page.rect("html") else panic("every page has its root")).y }
