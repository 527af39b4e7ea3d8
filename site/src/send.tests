import json
import test_tabs { BrowserTab, css, role }
import ./testing/pixels { thumbnail_color }
import ./testing/presses { paint_and_finish }
import ./testing/readings { glimpses_left }
import ./testing/rounds { paint_freely }
import ./testing/samples { night_sail, night_sail_code, odd_title, sample_album }
import ./testing/tabs { look_at, open_game }

with test_tabs

const send = "Send as a request"

// Sends the picture that's showing, and gives its link's path and fragment.
fn sent_address(tab: BrowserTab) -> Text {
  tab.click(send)
  link = tab.value("Link")
  tab.click("Done")
  (origin, code) = link.cut_text("/sent#")
  expect origin.starts_with("http")
  "/sent#{code else panic("the link has no code")}"
}

test "a picture is sent as it's finished, and its link outlasts its title and itself" {
  set_time_limit(120s)

  tab = open_game("/free/boat")
  paint_and_finish(tab, [3000, 14_000])
  tab.type("Title", "Night sail")
  before = tab.stored(:local, "album")
  address = sent_address(tab)
  expect address == "/sent#{night_sail_code}" and tab.stored(:local, "album") == before

  tab.click("Kept in your gallery")
  tab.click(css(".frame"))
  expect sent_address(tab) == address
  tab.type("Title", "Something else")
  expect sent_address(tab) != address
  tab.click("Take down")

  friend = open_game(address, browser: "friend")
  expect friend.texts(css("h1")) == ["Night sail"] and glimpses_left(friend) == "2 glimpses left"
}

test "the target that's shown hasn't faded as the kept picture has, and its link is copied" {
  set_time_limit(120s)

  tab = look_at(paint_freely(:boat, [39_000, 50_000], then_wait_ms: 28_000))
  expect 125 < thumbnail_color(tab, role(:img, "Your picture"), -30.0, 115.0).r < 160
  tab.click(send)
  expect thumbnail_color(tab, role(:img, "The target"), -30.0, 115.0).r > 240
  expect tab.is_visible("Your friend gets 2 glimpses to match this.")
  tab.click("Copy link")
  expect tab.copied() == tab.value("Link") and tab.is_visible("Copied.")

  tab.press("escape")
  expect tab.count(role(:dialog)) == 1 and tab.is_visible("Take down")
}

test "a title reaches the friend just as it was typed, and fits a phone all the way" {
  set_time_limit(120s)

  title = each(Text(odd_title), "W".repeat(60))
  tab = look_at(night_sail())
  tab.resize(360, 640)
  tab.type("Title", title)
  tab.click(send)
  expect ["html", ".sending", ".sending h2"].all(it => not tab.overflows_horizontally(css(it)))
  tab.click("Done")

  friend = open_game(sent_address(tab), browser: "friend")
  friend.resize(360, 640)
  expect friend.texts(css("h1")) == [title]
  expect ["html", ".wish", "h1"].all(it => not friend.overflows_horizontally(css(it)))
}

test "a picture of slivers is kept, but can't be sent, and says why in both places" {
  set_time_limit(120s)

  why = "This picture can't be sent, because no kite in it is clear."
  tab = open_game("/free/whale")
  paint_and_finish(tab, [6500])
  expect tab.is_disabled(send) and tab.has_text(css(".send-offer"), why)
  tab.click("Kept in your gallery")
  tab.click(css(".frame"))
  expect tab.is_disabled(send) and tab.has_text(css(".send-offer"), why)
}

test "a picture that took over five minutes can't be sent, and says why" {
  expect look_at(paint_freely(:boat, [7000, 302_000])).is_enabled(send)
  tab = look_at(paint_freely(:boat, [7000, 320_000]))
  expect tab.is_disabled(send)
    and tab.texts(css(".send-offer p")) == [
      "This picture can't be sent, because its first and last glimpses began over five minutes apart.",
    ]
}

test "a picture that was judged can't be sent" {
  tab = open_game("/gallery", saved: json.encode(sample_album()))
  tab.click(css(".frame", showing: "No. 1"))
  expect tab.is_visible("Take down") and not tab.is_visible(send)
}

test "a picture that couldn't be saved can still be titled and sent" {
  set_time_limit(120s)

  tab = open_game("/free/boat")
  tab.set_storage_full(true)
  paint_and_finish(tab, [3000])
  tab.type("Title", "Unsaved")
  expect open_game(sent_address(tab), browser: "friend").texts(css("h1")) == ["Unsaved"]
}
