import json
import test_tabs { css, role, wait }
import ./testing/pixels { shows_deck, thumbnail_color }
import ./testing/presses { download_postcard, stare, stare_at }
import ./testing/readings { expect_nothing_earned, glimpses_left }
import ./testing/rounds { paint_freely }
import ./testing/samples { sample_album }
import ./testing/tabs { open_game }

with test_tabs

test "a free picture has five glimpses and no target, and is kept with no figures" {
  set_time_limit(120s)

  tab = open_game("/requests")
  tab.click("Paint freely")
  expect glimpses_left(tab) == "5 glimpses left" and tab.value("Parade") == "boat"
  expect not tab.is_visible("Show me") and tab.count(css(".thumbnail")) == 0
  stare_at(tab, [3000, 14_000])
  expect glimpses_left(tab) == "3 glimpses left"

  tab.click("Finish now")
  expect tab.texts(css("h2")) == ["Untitled"] and tab.count(css(".score, .stars, .figure")) == 0
  tab.click("Kept in your gallery")
  tab.reload()
  expect tab.texts(css(".frame strong")) == ["Untitled"]
  expect tab.texts(css(".caption > *")) == ["No. 1", "Painted freely"]

  tab.click(css(".frame"))
  expect thumbnail_color(tab, role(:img, "Your picture"), -30.0, 115.0).r > 240
  expect not tab.has_text(css(".close-look"), "%") and tab.count(css(".close-look canvas")) == 1
  tab.click("Close")
  expect_nothing_earned(tab)
}

test "each request offers its own parade to paint freely in" {
  name = each("whale", "surprise-7")
  tab = open_game("/paint/{name}")
  tab.click("Paint freely")
  expect tab.address() == "/free/{name}" and tab.value("Parade") == name
  expect glimpses_left(tab) == "5 glimpses left"
}

test "switching parade starts over, as Start over does, and keeps nothing" {
  tab = open_game("/free/boat")
  expect tab.count(css("option")) == Act.all.size + 1
  stare(tab, 200ms)
  tab.type("Parade", "The reef")
  expect tab.address() == "/free/reef" and glimpses_left(tab) == "5 glimpses left"

  stare(tab, 200ms)
  tab.click("Start over")
  expect glimpses_left(tab) == "5 glimpses left"

  tab.type("Parade", "A new surprise")
  first = tab.address()
  tab.type("Parade", "A new surprise")
  expect first.starts_with("/free/surprise-") and tab.address() != first
  expect tab.address() == "/free/{tab.value("Parade")}" and tab.stored(:local, "album") is none
}

test "the outlines rim a passing shadow with the color that it would leave" {
  set_time_limit(120s)

  tab = open_game("/free/boat")
  expect tab.texts(css(".toggles [aria-pressed=true]")) == ["Outlines"]
  wait(200ms)
  expect not shows_deck(tab)
  wait(13_800ms)
  expect shows_deck(tab)
  tab.click("Outlines")
  wait(100ms)
  expect not shows_deck(tab)
}

test "a free picture can be taken down, put back, saved as a postcard and painted again" {
  set_time_limit(120s)

  var album = sample_album()
  album.keep(paint_freely(:whale, [16_500]))
  tab = open_game("/gallery", saved: json.encode(album))
  before = tab.stored(:local, "album")
  tab.click(css(".frame", showing: "No. 5"))
  tab.click("Take down")
  expect tab.texts(css(".tally")) == ["4 pictures"]
  tab.click("Undo")
  expect tab.stored(:local, "album") == before

  tab.click(css(".frame", showing: "No. 5"))
  expect download_postcard(tab).name == "afterimage-5.png"
  tab.click("Paint it again")
  expect tab.address() == "/free/whale" and glimpses_left(tab) == "5 glimpses left"
}
