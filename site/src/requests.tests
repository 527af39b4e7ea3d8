import json
import test_tabs { css, wait }
import ./testing/pixels { is_dark, thumbnail_color }
import ./testing/presses { paint_the_boat, stare, stare_at }
import ./testing/readings { glimpses_left, shown_score }
import ./testing/samples { sample_album }
import ./testing/tabs { open_game }

with test_tabs

test "each request shows its target and its glimpses, and leads to its parade" {
  tab = open_game("/requests")
  expect tab.texts(css(".caption > :first-child"))
    == [2, 2, 3, 2, 2, 3, 2, 4, 5].map(count => "{count} glimpses")

  boat = css(".frames li:first-child canvas")
  hull = thumbnail_color(tab, boat, -30.0, 115.0)
  expect hull.r > 240 and hull.g < 110 and is_dark(thumbnail_color(tab, boat, 250.0, 0.0))

  tab.click(css(".frame", showing: "A red cottage"))
  expect tab.address() == "/paint/cottage" and glimpses_left(tab) == "3 glimpses left"
  roof = thumbnail_color(tab, css(".wish canvas"), 25.0, 10.0)
  expect roof.r > 240 and roof.g < 110
  stare(tab, 200ms)
  expect glimpses_left(tab) == "2 glimpses left"
  expect tab.count(css(".glimpses svg")) == 3 and tab.count(css(".glimpses .spent")) == 1
}

test "Next request starts the next one afresh" {
  set_time_limit(120s)

  tab = open_game("/paint/whale")
  stare(tab, 200ms)
  stare(tab, 200ms)
  tab.click("Next request")
  expect tab.address() == "/paint/cottage" and glimpses_left(tab) == "3 glimpses left"
}

test "a wrong address says so" {
  expect open_game(each("/paint/dragon", "/free/dragon", "/nowhere"))
    .is_visible("No parade comes this way")
}

test "each request shows its best likeness, and the stars are added up" {
  tab = open_game("/requests", saved: json.encode(sample_album()))
  expect tab.texts(css(".caption > :last-child"))[..4]
    == ["Best 85% ★★★", "Best 12% ☆☆☆", "Best 60% ★★☆", "Not painted yet"]
  expect tab.name_of(css("li:nth-child(3) .stars")) == "2 of 3 stars"
  expect tab.count(css("li:nth-child(3) .earned")) == 2
  expect tab.texts(css(".tally")) == ["5 of 27 stars"]
}

test "once a request has a star, the page opens on the next" {
  set_time_limit(120s)

  tab = open_game("/")
  paint_the_boat(tab)
  expect shown_score(tab) >= 85 and tab.texts(css("h1")) == ["A red boat under a yellow moon"]
  tab.reload()
  expect tab.texts(css("h1")) == ["A blue whale and a red balloon"]
}

test "a surprise is the same for a friend, and leads on to another" {
  set_time_limit(120s)

  tab = open_game("/requests")
  tab.click("Surprise me")
  wish = tab.texts(css("h1"))
  expect open_game(tab.address()).texts(css("h1")) == wish

  for _ in 0..3 { stare(tab, 100ms) }
  tab.click("Surprise me")
  expect tab.texts(css("h1")) != wish and glimpses_left(tab) == "3 glimpses left"
}

test "a double click on a request opens it with both its glimpses" {
  set_time_limit(120s)

  gap_ms = each(60, 250, 400)
  tab = open_game("/requests")
  tab.resize(1280, 800)
  tab.set_frame_rate(100)
  tab.hover(css(".frames li:first-child canvas"))
  for pause_ms in [gap_ms, 0] {
    tab.pointer_down()
    tab.pointer_up()
    wait(Duration.from_ms(pause_ms))
  }

  expect tab.address() == "/paint/boat" and glimpses_left(tab) == "2 glimpses left"
  stare_at(tab, [6500 - gap_ms, 14_000 - gap_ms])
  expect shown_score(tab) == 100
}
