import json
import test_tabs { BrowserTab, css, role, wait }
import ./free { expect_nothing_earned }
import ./play { glimpses_left, open_game, shows_deck }
import ./requests { open_with, thumbnail_color }
import ./rules/album { sample_album }
import ./rules/dare { code_for, forged, forgeries, night_sail_code, wound_night_sail }
import ./rules/round { paint_freely }
import ./verdict { shown_score, stare_at }

with test_tabs

const night_sail_link = "/sent#{night_sail_code}"
const damaged = "This link is damaged"

test "a link asks for its picture, and Show me paints that and keeps nothing" {
  set_time_limit(120s)

  tab = open_game(night_sail_link)
  expect tab.texts(css("h1")) == ["Night sail"] and glimpses_left(tab) == "2 glimpses left"
  wait(200ms)
  expect shows_deck(tab)

  tab.click("Show me")
  wait(2900ms)
  expect glimpses_left(tab) == "2 glimpses left"
  wait(300ms)
  expect glimpses_left(tab) == "1 glimpse left"
  wait(13s)
  expect shown_score(tab) == 100 and tab.stored_keys(:local) == []
}

test "a friend's picture is judged, and keeps its target and its request after a reload" {
  set_time_limit(120s)

  (moments_ms, score, account): (List<Int>, Int, List<Text>) = each(
    ([3000, 14_000].list(), 100, List<Text>()),
    ([3100, 14_100].list(), 78, List<Text>()),
    (
      [14_000].list(),
      50,
      [
        Text("It's missing the aqua planet and the red butterfly."),
        Text("Has 1 of 2 parts, so it scores at most 50%."),
      ].list(),
    ),
  )

  tab = open_game(night_sail_link)
  stare_at(tab, moments_ms)
  if moments_ms.size < 2 { tab.click("Finish now") }
  expect shown_score(tab) == score and account.all(it => tab.has_text(css(".verdict"), it))

  tab.click("Kept in your gallery")
  tab.reload()
  tab.click(css(".frame", showing: "Night sail"))
  expect tab.texts(css(".close-look p")) == account and not tab.is_visible("Title")
  expect thumbnail_color(tab, role(:img, "The target"), -30.0, 115.0).r > 240

  tab.click("Paint it again")
  expect tab.address() == night_sail_link and tab.texts(css("h1")) == ["Night sail"]
  expect_nothing_earned(tab)
}

test "a sent request leads to painting freely in its parade, before its verdict and after" {
  set_time_limit(120s)

  tab = open_game("/sent#{code_for(paint_freely(:whale, [16_500]))}")
  expect tab.attribute("Paint freely", "href") == "/free/whale"
  stare_at(tab, [1000])
  tab.click("Paint one back")
  expect tab.address() == "/free/whale" and glimpses_left(tab) == "5 glimpses left"
}

test "a link's hint tells how far its sender wound back" {
  expect open_game("/sent#{code_for(wound_night_sail(4))}")
    .texts(css(".wish hgroup p"))[0]
    .ends_with("outlines. They wound back 12 seconds in all, and Show me shows when.")
}

test "another link in the same tab starts its own round" {
  tab = open_game(night_sail_link)
  tab.visit("/sent#{code_for(paint_freely(:whale, [6500, 13_000, 16_500]))}")
  expect tab.texts(css("h1")) == ["Untitled"] and glimpses_left(tab) == "3 glimpses left"
  tab.back()
  expect tab.texts(css("h1")) == ["Night sail"] and glimpses_left(tab) == "2 glimpses left"
}

test "a damaged link says so, starts no round, changes nothing and leads to the requests" {
  set_time_limit(120s)

  cut = [1, 5, night_sail_code.size].map(
    lost => Text(night_sail_code[..night_sail_code.size - lost])
  )
  huge = [forged("boat", "w".repeat(300_000)), forged(`"boat"`, "[".repeat(300_000))]
  tab = open_with(sample_album(), "/requests")
  for code in cut + forgeries() + huge + [Text("%E0%A4%A")] {
    tab.visit("/sent#{code}")
    expect tab.texts(css("h1")) == [damaged] and tab.count(css(".stage")) == 0
    tab.click("choose a request")
    expect tab.texts(css(".tally")) == ["5 of 27 stars"]
  }

  expect tab.stored_keys(:local) == ["album"]
  expect tab.stored(:local, "album") == json.encode(sample_album())
}
