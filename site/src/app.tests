import json
import test_tabs { css, role, wait }
import ./rules/link { Link }
import ./rules/request { Cue }
import ./testing/pixels { shows_deck, thumbnail_color }
import ./testing/presses { stare_at }
import ./testing/readings { expect_nothing_earned, glimpses_left, shown_score }
import ./testing/rounds { cues_at, paint_freely }
import ./testing/samples {
  code_for, forged, forgeries, night_sail_code, sample_album, wound_night_sail,
}
import ./testing/tabs { open_game }

with test_tabs

const night_sail_link = "/sent#{night_sail_code}"
const damaged = "This link is damaged"

test "a link asks for its picture, and Show me paints that and keeps nothing" {
  set_time_limit(120s)

  tab = open_game(night_sail_link)
  expect tab.texts(css("h1")) == ["Night sail"] and glimpses_left(tab) == "2 glimpses left"
  wait(200ms)
  expect shows_deck(tab)

  tab.click("Show me")
  wait(2900ms)
  expect glimpses_left(tab) == "2 glimpses left"
  wait(300ms)
  expect glimpses_left(tab) == "1 glimpse left"
  wait(13s)
  expect shown_score(tab) == 100 and tab.stored_keys(:local) == []
}

test "a friend's picture is judged, and keeps its target and its request after a reload" {
  set_time_limit(120s)

  (moments_ms, score, account): (List<Int>, Int, List<Text>) = each(
    ([3000, 14_000].list(), 100, List<Text>()),
    ([3100, 14_100].list(), 78, List<Text>()),
    (
      [14_000].list(),
      50,
      [
        Text("It's missing the aqua planet and the red butterfly."),
        Text("Has 1 of 2 parts, so it scores at most 50%."),
      ].list(),
    ),
  )

  tab = open_game(night_sail_link)
  stare_at(tab, moments_ms)
  if moments_ms.size < 2 { tab.click("Finish now") }
  expect shown_score(tab) == score and account.all(it => tab.has_text(css(".verdict"), it))

  tab.click("Kept in your gallery")
  tab.reload()
  tab.click(css(".frame", showing: "Night sail"))
  expect tab.texts(css(".close-look p")) == account and not tab.is_visible("Title")
  expect thumbnail_color(tab, role(:img, "The target"), -30.0, 115.0).r > 240

  tab.click("Paint it again")
  expect tab.address() == night_sail_link and tab.texts(css("h1")) == ["Night sail"]
  expect_nothing_earned(tab)
}

test "a sent request leads to painting freely in its parade, before its verdict and after" {
  set_time_limit(120s)

  tab = open_game("/sent#{code_for(paint_freely(:whale, [16_500]))}")
  expect tab.attribute("Paint freely", "href") == "/free/whale"
  stare_at(tab, [1000])
  tab.click("Paint one back")
  expect tab.address() == "/free/whale" and glimpses_left(tab) == "5 glimpses left"
}

test "a link's hint tells how far its sender wound back" {
  expect open_game("/sent#{code_for(wound_night_sail(4))}")
    .texts(css(".wish hgroup p"))[0]
    .ends_with("outlines. They wound back 12 seconds in all, and Show me shows when.")
}

test "another link in the same tab starts its own round" {
  tab = open_game(night_sail_link)
  tab.visit("/sent#{code_for(paint_freely(:whale, [6500, 13_000, 16_500]))}")
  expect tab.texts(css("h1")) == ["Untitled"] and glimpses_left(tab) == "3 glimpses left"
  tab.back()
  expect tab.texts(css("h1")) == ["Night sail"] and glimpses_left(tab) == "2 glimpses left"
}

test "a damaged link says so, starts no round, changes nothing and leads to the requests" {
  set_time_limit(120s)

  cut = [1, 5, night_sail_code.size].map(
    lost => Text(night_sail_code[..night_sail_code.size - lost])
  )
  huge = [forged("boat", "w".repeat(300_000)), forged(`"boat"`, "[".repeat(300_000))]
  tab = open_game("/requests", saved: json.encode(sample_album()))
  for code in cut + forgeries() + huge + [Text("%E0%A4%A")] {
    tab.visit("/sent#{code}")
    expect tab.texts(css("h1")) == [damaged] and tab.count(css(".stage")) == 0
    tab.click("choose a request")
    expect tab.texts(css(".tally")) == ["5 of 27 stars"]
  }

  expect tab.stored_keys(:local) == ["album"]
  expect tab.stored(:local, "album") == json.encode(sample_album())
}

fn link_to(parade: Str, title: Str, cues: List<Cue>) -> Text {
  "/sent#{Link { parade, title, cues }.code()}"
}

test "a link's hint rounds the total that was wound back, and not each wait" {
  set_time_limit(120s)

  wound = [6509, 14_008].map(at => Cue { at, stare: 80, wound_ticks: 150 })
  tab = open_game(link_to("boat", "Hello", cues_at([3000]) + wound))
  expect tab.has_text(css(".wish"), "They wound back 3 seconds in all")
  tab.click("Show me")
  wait(21s)
  expect shown_score(tab) == 100
}

test "a link in a surprise's parade leads to painting one back in that surprise" {
  set_time_limit(120s)

  tab = open_game(link_to("surprise-7", "Hello", cues_at([6000])))
  stare_at(tab, [6000])
  tab.click("Paint one back")
  expect tab.address() == "/free/surprise-7" and glimpses_left(tab) == "5 glimpses left"
  expect tab.value("Parade") == "surprise-7"
    and tab.texts(css("option[value=surprise-7]")) == ["This surprise"]
}

test "each screen gives the browser's tab its own title" {
  set_time_limit(120s)

  tab = open_game("/")
  expect tab.title() == "Painting With Your Eyelids"
  for (address, name) in [
    (Text("/paint/boat"), "A red boat under a yellow moon"),
    (Text("/free/boat"), "Paint freely"),
    (Text("/requests"), "Requests"),
    (Text("/gallery"), "Gallery"),
    (link_to("surprise-7", "Hello", cues_at([6000])), "Hello"),
  ] {
    tab.visit(address)
    expect tab.title() == "{name} · Painting With Your Eyelids"
  }
}

test "the link at the top is marked on its own screen, whatever follows its address" {
  (address, marked): (Str, List<Text>) = each(
    ("/", List<Text>()),
    ("/requests", [Text("Requests")].list()),
    ("/gallery?from=me#top", [Text("Gallery")].list()),
    ("/gallery/1", List<Text>()),
  )

  expect open_game(address).texts(css("[aria-current=page]")) == marked
}
