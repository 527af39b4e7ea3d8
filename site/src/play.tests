import test_tabs { BrowserTab, TestColor, css, wait }
import ./testing/pixels { is_dark, moon_color, shows_deck, stage_color }
import ./testing/presses { stare }
import ./testing/readings { glimpses_left, is_open }
import ./testing/tabs { open_game }

with test_tabs

test "a blue moon leaves a yellow one, which then fades" {
  set_time_limit(120s)

  tab = open_game("/")
  expect tab.texts(css("h1")) == ["A red boat under a yellow moon"]
  wait(6500ms)
  expect is_dark(moon_color(tab)) and glimpses_left(tab) == "2 glimpses left"

  tab.key_down("space")
  wait(1s)
  expect moon_color(tab) == TestColor { r: 0, g: 35, b: 200, a: 255 }
  expect tab.is_visible("Staring: 100%") and glimpses_left(tab) == "1 glimpse left"

  tab.key_up("space")
  wait(300ms)
  fresh = moon_color(tab)
  expect fresh.r > 245 and fresh.g > 210 and fresh.b < 100

  // The moon passes again meanwhile, behind the shut lid, and doesn't top it up.
  wait(28s)
  expect 125 < moon_color(tab).r < 160
}

test "a kite's gray shadow crosses its outline when the kite is due" {
  tab = open_game("/")
  wait(5500ms)
  expect moon_color(tab).g < 20
  wait(1s)
  shadow = moon_color(tab)
  expect shadow.g > 35 and is_dark(shadow) and (shadow.b - shadow.r).abs() < 15
}

test "a whole lap with the eyes shut adds nothing and costs nothing" {
  set_time_limit(120s)

  tab = open_game("/")
  wait(500ms)
  before = (moon_color(tab), stage_color(tab, -30.0, 120.0))
  wait(18s)
  expect (moon_color(tab), stage_color(tab, -30.0, 120.0)) == before
  expect is_dark(before.0) and glimpses_left(tab) == "2 glimpses left"
}

test "a second glimpse adds to the first on the eyelid" {
  set_time_limit(120s)

  tab = open_game("/paint/cottage")
  wait(6s)
  stare(tab, 800ms)
  wait(7400ms)
  expect stage_color(tab, -170.0, 40.0).g > 150 and is_dark(stage_color(tab, 100.0, -125.0))
  stare(tab, 800ms)
  wait(300ms)
  expect stage_color(tab, -170.0, 40.0).g > 150 and stage_color(tab, 100.0, -125.0).r > 245
}

test "pines that were caught twice stay at full brightness until their sum has faded below it" {
  set_time_limit(120s)

  tab = open_game("/paint/cottage")
  wait(6s)
  stare(tab, 800ms)
  stare(tab, 800ms)
  wait(10s)
  tab.click("Finish now")
  wait(200ms)

  // Each stare leaves 220 of green, and still has three quarters of that.
  expect stage_color(tab, -170.0, 40.0).g == 255
}

test "half a stare leaves half as much" {
  tab = open_game("/")
  wait(6500ms)
  stare(tab, 400ms)
  wait(300ms)
  expect 125 < moon_color(tab).r < 160
}

test "Enter holds the button too" {
  tab = open_game("/")
  tab.key_down("enter")
  expect is_open(tab)
  tab.key_up("enter")
  expect not is_open(tab) and glimpses_left(tab) == "1 glimpse left"
}

test "a pointer that slides off the button still shuts the eyes when it's let go" {
  tab = open_game("/")
  tab.hover(css("#hold"))
  tab.pointer_down()
  tab.point_at(css("h1"), 5.0, 5.0)
  expect is_open(tab)
  tab.pointer_up()
  expect not is_open(tab) and glimpses_left(tab) == "1 glimpse left"
}

test "a second finger costs nothing, and an interrupted touch shuts the eyes" {
  tab = open_game("/")
  tab.finger_down(css(".stage"), 100.0, 100.0)
  tab.finger_down(css(".stage"), 200.0, 100.0, finger: 2)
  tab.finger_up(finger: 2)
  expect is_open(tab)
  tab.cancel_touch()
  expect not is_open(tab) and glimpses_left(tab) == "1 glimpse left"
}

test "leaving the tab shuts the eyes" {
  tab = open_game("/")
  tab.key_down("space")
  tab.hide()
  tab.show()
  expect not is_open(tab) and glimpses_left(tab) == "1 glimpse left"
}

test "the color key says what each kite leaves" {
  expect open_game("/").texts(css(".color-key li")).join(", ")
    == "teal → red, blue → yellow, magenta → green, gold → blue, green → violet, red → aqua, black → white"
}

test "Start over wipes the afterimage" {
  tab = open_game("/")
  wait(6500ms)
  stare(tab, 800ms)
  wait(300ms)
  expect not is_dark(moon_color(tab))
  tab.click("Start over")
  wait(300ms)
  expect is_dark(moon_color(tab))
}

test "the outlines can be hidden, and stay hidden after a reload" {
  tab = open_game("/")
  wait(200ms)
  expect shows_deck(tab)
  tab.click("Outlines")
  tab.reload()
  wait(200ms)
  expect not shows_deck(tab)
}

test "music is off at first, and the game goes on while it's turned on and off" {
  tab = open_game("/")
  for was_on in ["false", "true", "false"] {
    expect tab.attribute("Music", "aria-pressed") == was_on
    tab.click("Music")
    wait(500ms)
  }

  stare(tab, 500ms)
  expect glimpses_left(tab) == "1 glimpse left"
}

test "every screen fits a phone and a tablet" {
  tab = open_game(each("/paint/lighthouse", "/free/mountains", "/requests", "/gallery"))
  for width in [360, 780] {
    tab.resize(width, 740)
    expect not tab.overflows_horizontally(css("html"))
  }
}

// How much wider the stage's drawing is shown than it was drawn, for its height.
fn stretch(tab: BrowserTab) -> F64 {
  shown = tab.bounding_box(css(".stage"))
  [width, height] = ["width", "height"].filter_map(
    it => tab.attribute(css(".stage"), it)?.to_float()
  ) else panic("the stage has no size")
  shown.width / shown.height / (width / height)
}

test "the stage isn't stretched on any screen, from a phone's to an 8K one" {
  set_time_limit(120s)

  (width, height, pixel_ratio) =
    each((390, 800, 3.0), (844, 390, 3.0), (1536, 864, 1.25), (2560, 1440, 2.0), (7680, 4320, 1.0))

  tab = open_game("/")
  tab.resize(width, height, pixel_ratio: pixel_ratio)
  wait(100ms)
  expect 0.99 < stretch(tab) < 1.01
}

test "clicking about at random breaks nothing" {
  set_time_limit(120s)

  open_game("/").run_random_steps(40)
}
