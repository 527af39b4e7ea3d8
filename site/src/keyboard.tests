import test_tabs { css, wait }
import ./testing/presses { stare, stare_at }
import ./testing/readings { glimpses_left, is_open, shown_score }
import ./testing/tabs { open_game }

with test_tabs

test "a repeating key and a click during a stare cost nothing more" {
  tab = open_game("/")
  tab.key_down("space")
  tab.key_repeat("space")
  tab.click(css("#hold"))
  expect is_open(tab) and glimpses_left(tab) == "1 glimpse left"

  wait(4500ms)
  tab.key_repeat("space")
  expect not is_open(tab) and glimpses_left(tab) == "1 glimpse left"
}

test "Space works the eyes while a link at the top has the focus" {
  tab = open_game("/")
  tab.click(css(".name"))
  tab.key_down("space")
  expect is_open(tab)
  tab.key_up("space")
  expect not is_open(tab) and glimpses_left(tab) == "1 glimpse left"
}

test "Space works the eyes while the choice of parade has the focus" {
  tab = open_game("/free/boat")
  tab.focus("Parade")
  stare(tab, 200ms)
  expect glimpses_left(tab) == "4 glimpses left"
}

test "Space opens the choice of parade only once the picture is finished" {
  tab = open_game("/free/boat")
  tab.press_in("Parade", "space")
  expect tab.count(css("select:open")) == 0
  tab.click("Finish now")
  tab.press_in("Parade", "space")
  expect tab.count(css("select:open")) == 1
}

test "after Start over, Space opens the eyes and doesn't press that button again" {
  tab = open_game("/")
  stare(tab, 200ms)
  tab.click("Start over")
  expect glimpses_left(tab) == "2 glimpses left"
  stare(tab, 200ms)
  expect glimpses_left(tab) == "1 glimpse left"
}

test "a key that's let go after the focus has moved still shuts the eyes" {
  key = each("space", "enter")
  tab = open_game("/")
  tab.key_down(key)
  for _ in 0..2 { tab.press("shift+tab") }
  expect tab.is_focused("Gallery") and is_open(tab)
  tab.key_up(key)
  expect not is_open(tab) and glimpses_left(tab) == "1 glimpse left"
}

test "Space presses buttons again once the game has been left" {
  tab = open_game("/")
  tab.click("Requests")
  tab.press_in("Surprise me", "space")
  expect tab.address().starts_with("/paint/surprise-") and glimpses_left(tab) == "3 glimpses left"
}

test "each press of B goes back three seconds, as far as the start" {
  set_time_limit(120s)

  (time, keys, clock): (Duration, List<Str>, Int) = each(
    (2s, ["b"].list(), 0),
    (10s, ["b", "shift+b", "b"].list(), 1000),
    (10s, ["b", "b", "b", "b"].list(), 0),
    (4s, ["ctrl+b", "alt+b", "meta+b"].list(), 4000),
  )

  tab = open_game("/paint/boat")
  wait(time)
  for key in keys { tab.press(key) }
  stare_at(tab, [6500, 14_000], from: clock)
  expect shown_score(tab) == 100
}
