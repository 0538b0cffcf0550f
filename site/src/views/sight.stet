// Whatever is opened is brought into sight, since it may be far from the button that opened it.
// This is the only file that scrolls.
import browser

pub type Panel = desk | survey | loupe | ledger

// A view marks its own parts, as in `data-sight={sight.mark(:slider)}`. If several elements have
// the same mark, the first counts.
pub type Part = tabs | desk | entry | entry_heading | survey_heading | slider | loupe | ledger

pub fn mark(part: Part) -> Str { part.name }

// If one press opens two panels, it's the second that's brought into sight.
pub action bring(panel: Panel) {
  restart if running

  await next_draw()
  match panel {
    // The desks share a box, which would stay scrolled as far as the last one was. The whole first
    // entry is shown if the page has to move, but it doesn't move just for that.
    :desk => {
      rewind(:desk)
      if not (is_on_screen(:tabs) and is_on_screen(:entry_heading)) { show([:entry, :tabs]) }
    }
    // The slider takes the focus, which alone can leave the heading and its buttons above the
    // screen.
    :survey => show([:slider, :survey_heading])
    :loupe => show([:loupe])
    // A dialog is always on the screen, but the focus goes to its foot and scrolls it down.
    :ledger => rewind(:ledger)
  }
}

// Scrolls just far enough for each part in turn, so the last is sure to show if they don't all fit.
// Window's own scrolling is ignored once the pressed button has gone, as "Go to market" has.
fn show(parts: [Part]) {
  for part in parts { element(part).scroll_into_view(block: :nearest) }
}

// Puts a box that scrolls by itself back at its top.
fn rewind(part: Part) { element(part).scroll_top = 0 }

fn is_on_screen(part: Part) -> Bool {
  box = element(part).get_bounding_client_rect()
  box.top >= 0.0 and box.bottom <= F64(window.inner_height)
}

fn element(part: Part) -> Element {
  document.query_selector("[data-sight={part.name}]") else panic("an open panel has all its parts")
}
