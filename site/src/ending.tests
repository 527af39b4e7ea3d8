import test_tabs { css, wait }
import ./testing/presses { paint_the_boat, stare, stare_at }
import ./testing/readings { glimpses_left, shown_score }
import ./testing/tabs { open_game }

with test_tabs

test "lids that fall on the last glimpse bring the verdict while Space is still held" {
  set_time_limit(120s)

  tab = open_game("/paint/boat")
  stare_at(tab, [6500])
  wait(30ms)
  tab.set_frame_rate(10)
  wait(7400ms)
  tab.key_down("space")
  wait(3900ms)
  expect tab.count(css(".verdict")) == 0
  wait(100ms)
  expect shown_score(tab) == 84

  before = (tab.screen(), tab.stored(:local, "album"))
  tab.key_up("space")
  expect (tab.screen(), tab.stored(:local, "album")) == before
  tab.click("Gallery")
  expect tab.texts(css(".tally")) == ["1 picture"] and tab.has_text(css(".caption"), "84%")
}

test "Show me in the last request ends by offering a turn or a surprise, and no next request" {
  set_time_limit(120s)

  tab = open_game("/paint/lighthouse")
  tab.click("Show me")
  wait(36s)
  expect shown_score(tab) == 100
  expect tab.texts(css(".tools > *"))
    == ["Your turn", "Surprise me", "That was only a demonstration."]
}

test "a blank picture isn't kept" {
  set_time_limit(120s)

  tab = open_game("/paint/cat")

  // This is a rare moment when no kite is in view.
  wait(9s)
  stare(tab, 100ms)
  tab.click("Finish now")
  expect tab.is_visible("It's blank, so it wasn't kept.")
  tab.click("Gallery")
  expect tab.is_visible("Nothing hangs here yet. Paint a picture!")
}

test "the page doesn't say that a picture was kept if the browser had no room" {
  set_time_limit(120s)

  tab = open_game("/")
  tab.set_storage_full(true)
  paint_the_boat(tab)
  expect tab.is_visible("It couldn't be saved.") and not tab.is_visible("Kept in your gallery")
}

test "a finished picture is kept just once, whatever is pressed afterward" {
  set_time_limit(120s)

  tab = open_game("/")
  wait(6500ms)
  tab.key_down("space")
  wait(800ms)
  tab.click("Finish now")
  tab.key_up("space")
  stare(tab, 300ms)
  tab.hide()
  tab.show()
  tab.click("Gallery")
  expect tab.texts(css(".tally")) == ["1 picture"]
}

test "two tabs that finish together both keep their pictures" {
  set_time_limit(120s)

  tabs = [open_game("/"), open_game("/")]
  wait(6500ms)
  for tab in tabs { stare(tab, 300ms) }
  for tab in tabs { tab.click("Finish now") }
  tabs[0].click("Gallery")
  expect tabs[0].texts(css(".tally")) == ["2 pictures"]
}

test "a blank free picture isn't kept" {
  set_time_limit(120s)

  tab = open_game("/free/cat")
  wait(9s)
  stare(tab, 100ms)
  tab.click("Finish now")
  expect tab.is_visible("It's blank, so it wasn't kept.") and tab.stored(:local, "album") is none
  tab.click("Start over")
  expect glimpses_left(tab) == "5 glimpses left"
}
