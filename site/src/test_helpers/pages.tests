// Opening a game in a tab, and reading and pointing at what it shows.
import json
import test_tabs { BrowserTab, TestColor, css, open_blank_tab, wait }
import ../draw/brush { Point }
import ../draw/course
import ../rules/journal { Journal }

pub data Screen { width: Int, height: Int, is_touch: Bool = true }

pub const laptop = Screen { width: 1280, height: 800, is_touch: false }
pub const phone = Screen { width: 390, height: 700 }
pub const tall_phone = Screen { width: 390, height: 844 }
pub const phone_on_its_side = Screen { width: 844, height: 390 }
pub const tablet = Screen { width: 1024, height: 768 }

pub fn open_game(saved: Journal, screen: Screen = laptop) -> BrowserTab {
  tab = open_blank_tab()
  tab.resize(screen.width, screen.height)
  if screen.is_touch { tab.add_touch_screen() }
  tab.store(:local, "journal", json.encode(saved))
  tab.set_frame_rate(4)
  tab.visit("/")
  tab
}

pub fn text_of(tab: BrowserTab, selector: Str) -> Text { tab.texts(css(selector)).join(" | ") }

// Whether all of the target's height is on the screen, and inside the box that it scrolls in.
pub fn is_in_sight(tab: BrowserTab, screen: Screen, target: Str, inside: Str = "main") -> Bool {
  (box, frame) = (tab.bounding_box(target), tab.bounding_box(css(inside)))
  box.y >= max(frame.y, 0.0)
    and box.y + box.height <= min(frame.y + frame.height, F64(screen.height))
}

pub fn scroll_page(tab: BrowserTab, down: F64) { tab.scroll_by(css("html"), 0.0, down) }

fn on_screen(tab: BrowserTab, point: Point) -> (F64, F64) {
  scale = tab.bounding_box(css("#sheet")).width / course.map_width
  (point.x * scale, point.y * scale)
}

pub fn point_at_map(tab: BrowserTab, point: Point) {
  (x, y) = on_screen(tab, point)
  tab.point_at(css("#sheet"), x, y)
}

pub fn click_map(tab: BrowserTab, point: Point) {
  point_at_map(tab, point)
  tab.pointer_down()
  tab.pointer_up()
}

pub fn tap_map(tab: BrowserTab, point: Point) {
  (x, y) = on_screen(tab, point)
  tab.finger_down(css("#sheet"), x, y)
  tab.finger_up()
}

pub fn color_on_map(tab: BrowserTab, point: Point) -> TestColor {
  wait(500ms)
  (x, y) = on_screen(tab, point)
  tab.color_at(css("#map"), x, y)
}
