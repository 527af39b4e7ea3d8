import test_tabs { BoundingBox, BrowserTab, css, wait }
import ./testing/presses { stare }
import ./testing/readings { glimpses_left }
import ./testing/samples { code_for, wound_night_sail }
import ./testing/tabs { Screen, open_game }

with test_tabs

fn shows(screen: Screen, box: BoundingBox) -> Bool {
  0.0 <= box.x <= F64(screen.width) - box.width and 0.0 <= box.y <= F64(screen.height) - box.height
}

// The scene is 630 high, and the eye is 720 by 440, with its middle 290 from the top.
fn eye_in(tab: BrowserTab) -> BoundingBox {
  stage = tab.bounding_box(css(".stage"))
  scale = stage.height / 630.0
  x = stage.x + stage.width / 2.0 - 360.0 * scale
  BoundingBox { x, y: stage.y + 70.0 * scale, width: 720.0 * scale, height: 440.0 * scale }
}

test "on a phone held sideways, the whole eye shows as the boat opens, and after Try again" {
  screen = Screen { width: 667, height: 375 }
  tab = open_game("/paint/boat", screen: screen)
  expect shows(screen, eye_in(tab))
  for _ in 0..2 { stare(tab, 100ms) }
  tab.click("Try again")
  expect shows(screen, eye_in(tab)) and glimpses_left(tab) == "2 glimpses left"
}

test "Space doesn't move the page after a click on Wind back" {
  tab = open_game("/paint/boat", screen: Screen { width: 683, height: 625, is_touch: false })
  tab.click("Wind back")
  tab.scroll_by(css(".stage"), 0.0, -1000.0)
  before = eye_in(tab)
  stare(tab, 200ms)
  expect eye_in(tab) == before and glimpses_left(tab) == "1 glimpse left"
}

// Stares in each way that there is, from wherever the page has been scrolled to.
fn expect_still_in_play(tab: BrowserTab, screen: Screen) {
  tab.click("Wind back")
  tab.scroll_by(css(".hold"), 0.0, -2000.0)
  before = eye_in(tab)
  stare(tab, 200ms)
  tab.press("b")
  expect eye_in(tab) == before

  tab.click("Start over")
  wait(1s)
  tab.focus("Wind back")
  tab.hover(css(".stage"))
  scrolled = eye_in(tab)
  if screen.is_touch { tab.finger_down(css(".stage"), 100.0, 100.0) } else { tab.pointer_down() }
  wait(200ms)
  expect eye_in(tab) == scrolled and tab.is_disabled("Wind back")
  if screen.is_touch { tab.finger_up() } else { tab.pointer_up() }
  wait(200ms)
  expect eye_in(tab) == scrolled
}

// The eye shows, and stays. A finger has room beside it, or above or below it and the big button.
fn expect_ready(tab: BrowserTab, screen: Screen) {
  eye = eye_in(tab)
  wait(200ms)
  expect shows(screen, eye) and eye_in(tab) == eye

  held = tab.bounding_boxes(css(".hold-area"))
  expect held[0].x >= 32.0 or F64(screen.height) - held.sum(box => box.height) >= 64.0
}

fn expect_every_opening_ready(screen: Screen) {
  tab = open_game("/paint/boat", screen: screen)
  expect_ready(tab, screen)
  expect_still_in_play(tab, screen)
  for button in ["Start over", "Show me", "Start over"] {
    tab.click(button)
    expect_ready(tab, screen)
  }

  for button in ["Try again", "Next request"] {
    for _ in 0..2 { stare(tab, 100ms) }
    tab.click(button)
    expect_ready(tab, screen)
  }

  tab.click("Paint freely")
  expect_ready(tab, screen)
  tab.type("Parade", "The reef")
  expect_ready(tab, screen)
  tab.scroll_by(css(".stage"), 0.0, 2000.0)
  tab.click("Start over")
  expect_ready(tab, screen)

  tab.click("Requests")
  tab.click(css(".frame", showing: "A red lighthouse"))
  expect_ready(tab, screen)
  tab.visit("/sent#{code_for(wound_night_sail(4))}")
  expect_ready(tab, screen)
}

test "in a small window, every round opens on the whole eye, and no stare moves the page" {
  set_time_limit(120s)

  (width, height, is_touch) =
    each((667, 375, true), (640, 360, true), (568, 320, true), (760, 600, false), (683, 625, false))

  expect_every_opening_ready(Screen { width, height, is_touch })
}

// These sizes are on each side of where the layout changes.
test "Start over shows the whole eye in a window of any shape" {
  set_time_limit(120s)

  tab = open_game("/paint/boat", screen: Screen { width: 320, height: 320 })
  for width in [320, 384, 480, 600, 768, 769, 912, 1600] {
    for height in [320, 401, 480, 481, 640, 961] {
      tab.resize(width, height)
      tab.click("Start over")
      expect_ready(tab, Screen { width, height })
    }
  }
}

test "a round that's reloaded, or come back to, opens on the whole eye" {
  set_time_limit(120s)

  screen = Screen { width: 667, height: 375 }
  tab = open_game("/paint/boat", screen: screen)
  tab.scroll_by(css(".stage"), 0.0, 2000.0)
  tab.reload()
  expect_ready(tab, screen)
  tab.click("Requests")
  tab.back()
  expect_ready(tab, screen)

  // This page is too short to go back to where it was.
  tab.scroll_by(css(".stage"), 0.0, 2000.0)
  tab.forward()
  tab.resize(900, 320)
  tab.back()
  expect_ready(tab, Screen { width: 900, height: 320 })
}

test "a swipe beside the eye scrolls the page, and spends no glimpse" {
  set_time_limit(120s)

  (width, height) = each((667, 375), (568, 320), (320, 320), (760, 600))
  tab = open_game("/paint/boat", screen: Screen { width, height })
  wait(1s)
  before = eye_in(tab)
  y = before.y + 10.0 - tab.bounding_box(css(".play")).y
  tab.finger_down(css(".play"), 20.0, y)
  tab.finger_move(css(".play"), 20.0, y + 100.0)
  tab.finger_up()
  expect eye_in(tab).y > before.y and glimpses_left(tab) == "2 glimpses left"
}

test "an upright phone shows the eye and both its buttons, and scrolls no further than that takes" {
  (width, height, is_scrolled) = each((360, 640, false), (375, 553, true))
  screen = Screen { width, height }
  tab = open_game("/paint/boat", screen: screen)
  expect shows(screen, eye_in(tab)) and shows(screen, tab.bounding_box(css(".eye-buttons")))
  expect shows(screen, tab.bounding_box(css(".masthead"))) != is_scrolled
}
