import test_tabs { BoundingBox, BrowserTab, css, open_blank_tab, wait }
import ./play { glimpses_left, stare }

with test_tabs

pub data Screen { width: Int, height: Int, is_touch: Bool = true }

pub fn Screen.open(self, address: Str) -> BrowserTab {
  tab = open_blank_tab()
  if @is_touch { tab.add_touch_screen() }
  tab.resize(@width, @height)
  tab.set_frame_rate(10)
  tab.visit(address)
  tab
}

fn Screen.shows(self, box: BoundingBox) -> Bool {
  0.0 <= box.x <= F64(@width) - box.width and 0.0 <= box.y <= F64(@height) - box.height
}

// The scene is 630 high, and the eye is 720 by 440, with its middle 290 from the top.
fn eye_in(tab: BrowserTab) -> BoundingBox {
  stage = tab.bounding_box(css(".stage"))
  scale = stage.height / 630.0
  x = stage.x + stage.width / 2.0 - 360.0 * scale
  BoundingBox { x, y: stage.y + 70.0 * scale, width: 720.0 * scale, height: 440.0 * scale }
}

test "on a phone held sideways, the whole eye shows as the boat opens, and after Try again" {
  screen = Screen { width: 667, height: 375 }
  tab = screen.open("/paint/boat")
  expect screen.shows(eye_in(tab))
  for _ in 0..2 { stare(tab, 100ms) }
  tab.click("Try again")
  expect screen.shows(eye_in(tab)) and glimpses_left(tab) == "2 glimpses left"
}

test "Space doesn't move the page after a click on Wind back" {
  tab = Screen { width: 683, height: 625, is_touch: false }.open("/paint/boat")
  tab.click("Wind back")
  tab.scroll_by(css(".stage"), 0.0, -1000.0)
  before = eye_in(tab)
  stare(tab, 200ms)
  expect eye_in(tab) == before and glimpses_left(tab) == "1 glimpse left"
}
