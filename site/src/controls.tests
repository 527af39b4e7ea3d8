import json
import test_tabs { BrowserTab, TestColor, css, role, wait }
import ./rules/album { Album }
import ./testing/pixels { is_dark, moon_color, stage_color }
import ./testing/presses { stare, stare_at, wait_ticks }
import ./testing/readings { glimpses_left, is_open, shown_score }
import ./testing/rounds { kites_in, paint_freely }
import ./testing/samples { code_for, night_sail_code, wound_night_sail }
import ./testing/tabs { Screen, open_game }

with test_tabs

const wind_back = role(:button, "Wind back")

// Lines across the moon and the star, and across the marchers.
fn look_across(tab: BrowserTab) -> List<TestColor> {
  [-110.0, 310.0].flat_map(y => List.filled_by(40, i => stage_color(tab, 16.0 * F64(i) - 380.0, y)))
}

test "the boat's hint tells of Wind back, which takes the whole scene back three seconds" {
  set_time_limit(120s)

  tab = open_game("/paint/boat")
  expect tab.has_text(css(".wish"), "If you miss one, press Wind back, or B.")
  wait(5200ms)
  first_time = look_across(tab)
  wait(2800ms)
  expect look_across(tab) != first_time

  tab.click(wind_back)
  expect glimpses_left(tab) == "2 glimpses left" and not is_open(tab)
  wait(200ms)
  expect look_across(tab) == first_time
  stare_at(tab, [6500, 14_000], from: 5200)
  expect shown_score(tab) == 100
}

test "a key that's held winds back once" {
  set_time_limit(120s)

  key = each("b", "enter")
  tab = open_game("/paint/cat")
  tab.focus(wind_back)
  wait(10s)
  tab.key_down(key)
  for _ in 0..10 {
    wait(100ms)
    tab.key_repeat(key)
  }

  tab.key_up(key)
  stare_at(tab, [13_000, 27_000], from: 8000)
  expect shown_score(tab) == 100
}

test "a picture that was wound back ten times is kept with its score and its stars" {
  set_time_limit(120s)

  tab = open_game("/paint/boat")
  stare_at(tab, [6500])
  wait(20ms)
  tab.set_frame_rate(10)
  wait(5400ms)
  for _ in 0..10 {
    wait(3s)
    tab.press("b")
  }

  expect not is_dark(moon_color(tab)) and glimpses_left(tab) == "1 glimpse left"
  stare_at(tab, [14_000], from: 11_999)
  expect shown_score(tab) == 94 and not tab.is_visible(wind_back)
  tab.click("Kept in your gallery")
  expect tab.has_text(css(".caption"), "94%")
  tab.click("Requests")
  expect tab.texts(css(".tally")) == ["3 of 27 stars"]
}

test "B does nothing during a stare, or once the eyes shut on it" {
  set_time_limit(120s)

  tab = open_game("/paint/boat")
  wait(6400ms)
  tab.set_frame_rate(100)
  wait(100ms)
  tab.key_down("space")
  wait(400ms)
  tab.key_down("b")
  expect is_open(tab) and tab.is_disabled(wind_back)
  wait(390ms)
  tab.key_up("space")
  wait(1s)
  tab.key_repeat("b")
  tab.key_up("b")
  expect tab.is_enabled(wind_back)
  stare_at(tab, [14_000], from: 7579)
  expect shown_score(tab) == 100
}

test "Show me can't be wound back" {
  set_time_limit(120s)

  tab = open_game("/paint/boat")
  tab.click("Show me")
  wait(6400ms)
  tab.press("b")
  expect not tab.is_visible(wind_back) and glimpses_left(tab) == "2 glimpses left"
  wait(300ms)
  expect is_open(tab)
  wait(8s)
  tab.press("b")
  expect glimpses_left(tab) == "1 glimpse left"
  wait(300ms)
  expect is_open(tab) and glimpses_left(tab) == "0 glimpses left"
  wait(1s)
  expect shown_score(tab) == 100
}

test "an old link can be wound back by a click, and Space still works the eyes" {
  set_time_limit(120s)

  tab = open_game("/sent#{night_sail_code}")
  wait(5s)
  tab.click(wind_back)
  stare_at(tab, [3000], from: 2000)
  expect tab.is_focused(css("#hold")) and not is_open(tab)
  stare_at(tab, [14_000], from: 3079)
  expect shown_score(tab) == 100
}

test "Show me winds back as the sender did" {
  set_time_limit(120s)

  tab = open_game("/sent#{code_for(wound_night_sail(2))}")
  tab.click("Show me")
  wait(20_500ms)
  expect glimpses_left(tab) == "1 glimpse left"
  wait(2s)
  expect shown_score(tab) == 100
}

test "a free picture is wound back by a tap on a phone, and B is only a letter in its title" {
  set_time_limit(120s)

  tab = open_game("/free/boat", screen: Screen { width: 360, height: 640 })
  for box in [
    tab.bounding_box(css(".stage")),
    tab.bounding_box(css(".hold")),
    tab.bounding_box(wind_back),
  ] {
    expect box.y >= 0.0 and box.y + box.height <= 640.0 and box.x + box.width <= 360.0
  }

  wait(5s)
  tab.tap(wind_back)
  expect glimpses_left(tab) == "5 glimpses left"
  stare_at(tab, [3000], from: 2000)
  tab.click("Finish now")
  before = tab.stored(:local, "album") else panic("nothing was saved")
  streaks = json.decode<Album>(before).keepsakes.values().flat_map(it => it.streaks)
  expect streaks == paint_freely(:boat, [3000]).streaks

  // The moon is just coming in at the eye's edge.
  expect kites_in(streaks) == "aqua planet, red butterfly, yellow moon"

  tab.focus("Title")
  for key in ["B", "o", "b"] { tab.press(key) }
  expect tab.value("Title") == "Bob"
  expect tab.stored(:local, "album") == before.replace("Untitled", "Bob")
}

test "Wind back is right beside the hold button at any width, and crowds nothing out" {
  set_time_limit(120s)

  tab = open_game("/paint/boat")
  for width in [320, 360, 740, 769, 860, 912, 1023, 1024, 1119, 1120, 1920] {
    tab.resize(width, 1000)
    (hold, wind) = (tab.bounding_box(css(".hold")), tab.bounding_box(wind_back))
    expect hold.y == wind.y and 0.0 < wind.x - hold.x - hold.width < 12.0
    expect not wind.overlaps(tab.bounding_box(css(".tools")))
    expect ["html", ".controls", ".hold", ".wind-back"].all(
      it => not tab.overflows_horizontally(css(it))
    )
  }
}

fn spent(tab: BrowserTab) -> Int { tab.count(css(".glimpses .spent")) }

fn press(tab: BrowserTab, target: Str, is_touch: Bool) {
  if is_touch { tab.tap(target) } else { tab.click(target) }
}

// Wherever the second click lands for half a second, it's ignored. A later one is a glimpse.
fn expect_second_click_ignored(tab: BrowserTab, opener: Str, is_touch: Bool) {
  press(tab, opener, is_touch)
  for pause in [0ms, 200ms, 300ms] {
    wait(pause)
    for target in [".stage", ".hold"] { press(tab, css(target), is_touch) }
    expect spent(tab) == 0
  }

  wait(100ms)
  press(tab, css(".stage"), is_touch)
  expect spent(tab) == 1
}

test "whatever opens a round, a second click or tap within half a second leaves the eyes shut" {
  set_time_limit(120s)

  is_touch = each(false, true)
  tab = open_game("/gallery", screen: Screen { width: 390, height: 664, is_touch })
  expect_second_click_ignored(tab, css(".frame"), is_touch)
  for opener in [
    Text("Surprise me"),
    Text("Paint freely"),
    css(".name"),
    css(".frame", showing: "A red boat"),
  ] {
    tab.click("Requests")
    expect_second_click_ignored(tab, opener, is_touch)
  }

  expect_second_click_ignored(tab, "Start over", is_touch)
  for opener in ["Try again", "Next request"] {
    tab.click("Finish now")
    expect_second_click_ignored(tab, opener, is_touch)
  }

  expect_second_click_ignored(tab, "Paint freely", is_touch)
  tab.visit("/sent#{night_sail_code}")
  wait(3s)
  for _ in 0..2 { stare(tab, 200ms) }
  expect_second_click_ignored(tab, "Paint one back", is_touch)
  tab.click("Gallery")
  tab.click(css(".frame", showing: "Night sail"))
  expect_second_click_ignored(tab, "Paint it again", is_touch)
}

test "a friend with only a touch screen can match a stare at the very start of the parade" {
  set_time_limit(120s)

  tab = open_game("/sent#{code_for(paint_freely(:boat, [200, 14_000]))}", screen: Screen {
    width: 390,
    height: 664,
  })

  if each(false, true) {
    tab.tap("Start over")
    wait(1s)
    tab.tap(wind_back)
  }

  for ticks in [20, 1373] {
    wait_ticks(tab, ticks)
    tab.finger_down(css(".stage"), 100.0, 100.0)
    wait(790ms)
    tab.finger_up()
  }

  expect shown_score(tab) == 100
}

test "a right click on the eye or the big button spends no glimpse" {
  tab = open_game("/paint/boat")
  wait(1s)
  for target in [".stage", ".hold"] { tab.right_click(css(target)) }
  expect glimpses_left(tab) == "2 glimpses left"
}
