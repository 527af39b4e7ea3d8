import json
import test_tabs { BrowserTab, css, wait }
import ./testing/presses { paint_the_boat }
import ./testing/readings { shown_score }
import ./testing/samples { early_album, sample_album }
import ./testing/tabs { open_game }

with test_tabs

const notice =
  "Your saved pictures and stars couldn't be read. Your next picture starts a new gallery."

// Goes through the requests and the gallery, and ends on the painting screen.
fn expect_on_each_screen(tab: BrowserTab, has_notice: Bool) {
  for link in ["Requests", "Gallery", "Painting With Your Eyelids"] {
    tab.click(link)
    expect tab.is_visible(notice) == has_notice
  }
}

test "a damaged gallery is announced and left alone, until a picture of the player's is kept" {
  set_time_limit(120s)

  tab = open_game("/", saved: "[broken")
  expect_on_each_screen(tab, has_notice: true)
  tab.reload()
  expect_on_each_screen(tab, has_notice: true)

  tab.click("Show me")
  wait(17s)
  expect shown_score(tab) == 100 and tab.is_visible(notice)
  expect tab.stored(:local, "album") == "[broken" and tab.stored_keys(:local) == ["album"]

  tab.click("Your turn")
  paint_the_boat(tab)
  expect shown_score(tab) >= 85 and not tab.is_visible(notice)
  tab.reload()
  expect_on_each_screen(tab, has_notice: false)
  tab.click("Gallery")
  expect tab.texts(css(".tally")) == ["1 picture"]
  expect tab.stored(:local, "album.unread") == "[broken"
}

const nothing_hangs = "Nothing hangs here yet"

test "however the saved text is damaged, each screen says so, and none calls the gallery empty" {
  set_time_limit(120s)

  whole = json.encode(sample_album())
  text = each(
    Text(""),
    Text("null"),
    Text(whole[..whole.size - 1]),
    whole.replace(`"overall":85`, `"overall":101`),
    whole.replace(`"last_number":4`, `"last_number":3`),
    whole.replace(`"sun"`, `"dragon"`),
  )

  tab = open_game("/gallery", saved: text)
  expect not tab.has_text(css("main"), nothing_hangs)
  expect_on_each_screen(tab, has_notice: true)
  expect tab.stored(:local, "album") == text and tab.stored_keys(:local) == ["album"]
}

test "there's no notice on a first visit, or for any gallery that can be read" {
  set_time_limit(120s)

  (text, is_empty): (Text?, Bool) = each(
    (none, true),
    (some(json.encode(Album())), true),
    (some(json.encode(sample_album())), false),
    (some(Text(early_album)), false),
  )

  tab = open_game("/gallery", saved: text)
  expect tab.has_text(css("main"), nothing_hangs) == is_empty
  expect_on_each_screen(tab, has_notice: false)
}

test "the notice stays if the next picture can't be saved" {
  set_time_limit(120s)

  tab = open_game("/", saved: "[broken")
  tab.set_storage_full(true)
  paint_the_boat(tab)
  expect tab.is_visible("It couldn't be saved.") and tab.stored(:local, "album") == "[broken"
  expect_on_each_screen(tab, has_notice: true)
}

test "an open tab hears of the damage, and of another tab's new gallery" {
  set_time_limit(120s)

  watcher = open_game("/gallery")
  painter = open_game("/", saved: "[broken")
  expect watcher.is_visible(notice)
  paint_the_boat(painter)
  expect not watcher.is_visible(notice) and watcher.texts(css(".tally")) == ["1 picture"]
}

fn bottom_of(tab: BrowserTab, target: Str) -> F64 {
  box = tab.bounding_box(target)
  box.y + box.height
}

test "on any screen the notice covers nothing, and pushes neither the eye nor the button out" {
  set_time_limit(120s)

  (width, height) = each((360, 640), (390, 800), (667, 375), (844, 390), (1280, 720), (1920, 1080))
  tab = open_game("/")
  tab.resize(width, height)
  (stage, button) = (css(".stage"), css(".hold"))
  stage_limit = max(bottom_of(tab, stage), F64(height))
  did_button_fit = bottom_of(tab, button) <= F64(height)

  tab.store(:local, "album", "[broken")
  expect tab.is_visible(notice) and not tab.overflows_horizontally(css("html"))
  shown = tab.bounding_box(css("p", text: notice))
  expect not shown.overlaps(tab.bounding_box(css(".play")))
    and not shown.overlaps(tab.bounding_box(css(".masthead")))
  expect bottom_of(tab, stage) <= stage_limit
  expect bottom_of(tab, button) <= F64(height) or not did_button_fit
}
