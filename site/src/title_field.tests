import json
import test_tabs { BrowserTab, css, role }
import ./rules/album { Album }
import ./testing/presses { paint_and_finish, stare }
import ./testing/readings { expect_moonless_boat }
import ./testing/rounds { paint_freely }
import ./testing/samples { early_album, odd_title, sample_album }
import ./testing/tabs { look_at, open_game }

with test_tabs

const too_long = "A title can't have over 60 characters, so the old one stays."

fn type_keys(tab: BrowserTab, text: Str) {
  tab.focus("Title")
  for key in text.chars {
    tab.press(if key == ' ' { "space" } else { "{key}" })
  }
}

fn titles_after_reload(tab: BrowserTab) -> List<Text> {
  tab.reload()
  tab.visit("/gallery")
  tab.texts(css(".frame strong"))
}

fn look_at_a_boat() -> BrowserTab { look_at(paint_freely(:boat, [14_000])) }

// The boat's parade has kites in view from the start.
fn finish_a_quick_picture(tab: BrowserTab) {
  stare(tab, 800ms)
  tab.click("Finish now")
}

test "a title that's typed key by key, spaces and all, is trimmed and saved with no other press" {
  set_time_limit(120s)

  tab = open_game("/free/boat")
  paint_and_finish(tab, [3000, 14_000])
  type_keys(tab, "  Night sail ")
  expect tab.value("Title") == "  Night sail " and tab.texts(css("h2")) == ["Night sail"]
  expect titles_after_reload(tab) == ["Night sail"]
}

test "a title is plain text, an empty one is Untitled, and nothing else changes" {
  tab = look_at_a_boat()
  before = tab.stored(:local, "album") else panic("nothing was saved")
  tab.type("Title", odd_title)
  expect tab.texts(css("h2, .frame strong")) == [odd_title, odd_title]
  expect tab.stored(:local, "album") == before.replace("Untitled", odd_title)

  tab.type("Title", "   ")
  expect titles_after_reload(tab) == ["Untitled"] and tab.stored(:local, "album") == before
}

test "a title of 61 characters is refused, and the old one stays, however it's typed" {
  set_time_limit(120s)

  tab = look_at_a_boat()
  tab.type("Title", "Dusk")
  tab.press("enter")
  if each(true, false) { tab.type("Title", "w".repeat(61)) } else { type_keys(tab, "w".repeat(57)) }
  tab.press("enter")
  expect tab.texts(role(:alert)) == [too_long] and tab.texts(css("h2")) == ["Dusk"]
  expect titles_after_reload(open_game("/gallery")) == ["Dusk"]

  tab.press("backspace")
  expect not tab.is_visible(too_long) and titles_after_reload(tab)[0].size == 60
}

test "a title of 60 letters spills out of nothing on a phone" {
  set_time_limit(120s)

  tab = open_game("/free/boat")
  tab.resize(360, 740)
  finish_a_quick_picture(tab)
  tab.type("Title", "W".repeat(60))
  expect tab.texts(css("h2")) == ["W".repeat(60)]
  expect ["html", ".controls", "h2"].all(it => not tab.overflows_horizontally(css(it)))

  tab.click("Kept in your gallery")
  tab.click(css(".frame"))
  expect ["html", ".frame", "dialog", "h2"].all(it => not tab.overflows_horizontally(css(it)))
}

test "a picture that was judged can't be retitled, and a free one beside it changes nothing" {
  set_time_limit(120s)

  tab = open_game("/free/boat")
  tab.store(:local, "album", early_album)
  finish_a_quick_picture(tab)
  tab.type("Title", "Dusk")
  expect titles_after_reload(tab) == ["Dusk", "A red boat under a yellow moon"]

  tab.click(css(".frame", showing: "No. 2"))
  tab.click("Take down")
  expect_moonless_boat(tab, [])
  expect not tab.is_visible("Title")
  expect tab.stored(:local, "album") == early_album.replace(`"last_number":1`, `"last_number":2`)
  tab.visit("/requests")
  expect tab.texts(css(".tally")) == ["1 of 27 stars"]
}

test "two tabs retitle and keep pictures at once, and one that was taken down stays down" {
  set_time_limit(120s)

  tabs = [open_game("/free/boat"), open_game("/free/boat")]
  for tab in tabs { stare(tab, 800ms) }
  for tab in tabs { tab.click("Finish now") }
  for i, tab in tabs { tab.type("Title", "By tab {i}") }
  expect titles_after_reload(tabs[1]) == ["By tab 1", "By tab 0"]

  tabs[1].click(css(".frame", showing: "No. 1"))
  tabs[1].click("Take down")
  tabs[0].type("Title", "Too late")
  expect titles_after_reload(tabs[1]) == ["By tab 1"]
}

test "a title never lands on another picture that has taken its number" {
  set_time_limit(120s)

  tab = open_game("/free/boat")
  finish_a_quick_picture(tab)
  var another = Album()
  another.keep(paint_freely(:whale, [16_500]))
  tab.store(:local, "album", json.encode(another), is_heard: each(true, false))
  tab.type("Title", "Dusk")
  expect tab.texts(css("h2")) == ["Dusk"] and titles_after_reload(tab) == ["Untitled"]
}

test "retitling in a tab that was open before the damage restores the gallery" {
  var kept = sample_album()
  kept.keep(paint_freely(:boat, [14_000]))
  tab = open_game("/gallery", saved: json.encode(kept))
  tab.click(css(".frame", showing: "No. 5"))
  tab.store(:local, "album", "[broken")
  tab.type("Title", "Dusk")
  expect tab.stored(:local, "album") == json.encode(kept).replace("Untitled", "Dusk")
}

test "a title that couldn't be saved says so" {
  set_time_limit(120s)

  tab = open_game("/free/boat")
  is_full_from_the_start = each(true, false)
  tab.set_storage_full(is_full_from_the_start)
  finish_a_quick_picture(tab)
  tab.set_storage_full(true)
  tab.type("Title", "A title that takes more room")
  expect tab.is_visible("It couldn't be saved.")
  expect tab.texts(css("h2")) == ["A title that takes more room"]
}
