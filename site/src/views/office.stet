// The side panel.
import browser
import widgets/tabs
import ../state/session
import ./market { Market }
import ./quarries { Quarries }
import ./stations { Stations }

pub table Desk | title: Str {
  quarries     | "Quarries"
  stations     | "Stations"
  market       | "Market"
}

pub var desk = Desk.quarries

const row_of_tabs = `aside [role="tablist"]`

// The first heading or button in the list.
const top_of_list = ".desk :is(header, #build)"

// Changes the desk, and leaves the page where it is.
pub fn select(desk: Desk) { @desk = desk }

// On a small screen the office is below the map, and may be far from whatever opens it.
pub action open(desk: Desk) {
  restart if running

  select(desk)
  await next_draw()
  element(".desk").scroll_top = 0
  if is_on_screen(row_of_tabs) and is_on_screen(top_of_list) { return }

  // Window's own scrolling is ignored once the pressed button has gone, as "Go to market" has.
  for part in [".desk li", row_of_tabs] { element(part).scroll_into_view(block: :nearest) }
}

fn element(selector: Str) -> Element {
  document.query_selector(selector) else panic("the office is always drawn")
}

fn is_on_screen(selector: Str) -> Bool {
  box = element(selector).get_bounding_client_rect()
  box.top >= 0.0 and box.bottom <= F64(window.inner_height)
}

pub view Office() {
  live in_stock = session.game.shop.stock.size

  <aside>
    <tabs.Tabs
      id="office"
      aria-label="Office"
      items={Desk.all}
      selected={@desk}
      on.select={open(value)}
    >
      view label(item) {
        {item.title}
        if item == :market and @in_stock > 0 {
          <span class="count" aria-hidden="true">"{@in_stock}"</span>
        }
      }
    </tabs.Tabs>
    <tabs.Panel id="office" class="desk">
      match @desk {
        :quarries => <Quarries/>
        :stations => <Stations/>
        :market => <Market/>
      }
    </tabs.Panel>
  </aside>
}
