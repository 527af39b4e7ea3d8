import json
import random
import test_tabs { BrowserTab, TestColor, css, role, wait }
import ./rules/album { Album }
import ./rules/picture { develop }
import ./rules/playbill { Act }
import ./rules/request { Cue }
import ./testing/pixels { is_dark, picture_color, stage_color, thumbnail_color }
import ./testing/presses { download_postcard, stare, stare_at }
import ./testing/readings { expect_moonless_boat, shown_score }
import ./testing/rounds { play }
import ./testing/samples { early_album, keepsake_of, sample_album }
import ./testing/tabs { open_game }
import ./testing/verdicts { expected_account }

with test_tabs

fn captions(tab: BrowserTab) -> List<Text> {
  tab.texts(css(".caption")).map(text => Text(text.replace("★", "").replace("☆", "").trim()))
}

test "a finished picture hangs in the gallery as it was painted, even after a reload" {
  set_time_limit(120s)

  tab = open_game("/")
  wait(6500ms)
  stare(tab, 800ms)
  tab.click("Finish now")
  score = shown_score(tab)
  tab.click("Kept in your gallery")
  tab.reload()
  expect captions(tab) == ["No. 1 {score}%"] and tab.texts(css(".tally")) == ["1 picture"]

  // It has the moon, but not the target's boat.
  tab.click(css(".frame"))
  for painted in [role(:img, "Your picture"), css(".frame canvas")] {
    expect thumbnail_color(tab, painted, 78.0, -112.0).g > 200
    expect is_dark(thumbnail_color(tab, painted, -30.0, 115.0))
  }

  expect thumbnail_color(tab, role(:img, "The target"), -30.0, 115.0).r > 240
}

const half_a_boat = "Has 1 of 2 parts, so it scores at most 50%."
const no_moon = "It's missing the yellow moon and the yellow star."

test "a capped score is explained in the verdict, and in the gallery after a reload or an Undo" {
  set_time_limit(120s)

  tab = open_game("/")
  wait(14s)
  stare(tab, 800ms)
  tab.click("Finish now")
  expect shown_score(tab) == 50 and tab.is_visible(half_a_boat)

  tab.click("Kept in your gallery")
  tab.reload()
  expect_moonless_boat(tab, [no_moon, half_a_boat])
  tab.click("Take down")
  tab.click("Undo")
  expect_moonless_boat(tab, [no_moon, half_a_boat])
}

test "the verdict and the closer look give the same account, whether or not the cap was reached" {
  set_time_limit(120s)

  (name, moments_ms, score, lost, found, limit) = each(
    ("boat", [6500, 14_750].list(), 50, "the blue waves", "1 of 2", 50),
    (
      "lighthouse",
      [6000, 12_020, 18_500, 24_500, 31_000].list(),
      79,
      "the aqua star",
      "4 of 5",
      79,
    ),
    ("cottage", [6650, 13_500, 21_000].list(), 49, "one of the green pines", "2 of 3", 66),
    ("reef", [6550, 12_000, 18_000, 24_000].list(), 75, "the aqua bubbles", "3 of 4", 75),
  )

  names = "It's missing {lost}."
  cap = "Has {found} parts, so it scores at most {limit}%."
  tab = open_game("/paint/{name}")
  stare_at(tab, moments_ms)
  expect shown_score(tab) == score
  expect tab.texts(css(".verdict p"))
    == ["{names} Open your eyes just as the shadows fill their outlines.", cap]

  tab.click("Kept in your gallery")
  tab.click(css(".frame"))
  expect tab.texts(css(".close-look p")) == [names, cap]
}

test "whatever was painted, its closer look has the verdict's names and its limit, or neither" {
  set_time_limit(120s)

  // A page is too slow for hundreds of runs, so each of a few shows a picture for every request.
  var rng = random.new(each(0..3)), album = Album(), accounts = List<List<Text>>()
  for act in Act.all {
    request = act.request()
    var presses = copy request.cues
    for edit press in presses {
      press = Cue { at: press.at + rng.between(-600, 600), stare: rng.between(10, 120) }
    }

    outcome = play(request, presses)
    album.keep(outcome.keepsake else panic("a picture wasn't kept"))
    accounts.push(expected_account(request, outcome))
  }

  expect accounts.any(it => it.is_empty()) and accounts.any(it => not it.is_empty())
  tab = open_game("/gallery", saved: json.encode(album))
  for i, account in accounts {
    tab.click(css(".frame", showing: "No. {i + 1}"))
    expect tab.texts(css(".close-look p")) == account
    tab.click("Close")
  }
}

test "nothing is said of parts for a picture that has them all" {
  set_time_limit(120s)

  tab = open_game("/")
  stare_at(tab, [6800, 14_000])
  expect shown_score(tab) == 89 and tab.name_of(css(".score .stars")) == "3 of 3 stars"
  expect tab.texts(css(".verdict p")) == ["That's just what was asked for."]

  tab.click("Kept in your gallery")
  tab.click(css(".frame"))
  expect tab.is_visible("What you saw: 89% alike") and tab.count(css(".close-look p")) == 0
}

test "a picture that was saved with no account of its parts isn't judged again" {
  tab = open_game("/requests")
  tab.store(:local, "album", early_album)
  tab.reload()
  expect tab.texts(css(".tally")) == ["1 of 27 stars"]
  tab.click("Gallery")
  expect_moonless_boat(tab, [])
  expect tab.stored(:local, "album") == early_album
}

// Lit points of the first saved picture. They're away from its edges, which two canvases of
// different sizes blur differently.
fn even_points(tab: BrowserTab) -> List<(F64, F64)> {
  album = json.decode<Album>(tab.stored(:local, "album") else panic("nothing was saved"))
  kept = album.keepsakes.get(1) else panic("there's no first picture")
  developed = develop(kept.streaks)
  var points = List<(F64, F64)>()
  for y in -120..=120 by 6 {
    for x in -240..=240 by 6 {
      color = picture_color(developed, x, y)
      corners = [(x - 4, y - 4), (x - 4, y + 4), (x + 4, y - 4), (x + 4, y + 4)]
      is_even = corners.all(it => picture_color(developed, it.0, it.1) == color)
      if is_even and color.brightness() > 0 { points.push((F64(x), F64(y))) }
    }
  }

  // Each one takes a moment to read back, so about fifty are spread over the picture.
  points.chunks(points.size / 50 + 1).map(chunk => chunk[0])
}

fn is_no_dimmer(a: TestColor, b: TestColor) -> Bool {
  rounding = 4
  a.r + rounding >= b.r and a.g + rounding >= b.g and a.b + rounding >= b.b
}

test "however afterimages overlap and fade, the eyelid shows the picture that's kept" {
  set_time_limit(120s)

  // These pile up one color, several colors, and kites that cross within a single glimpse.
  (name, waits) = each(
    ("cottage", [6s, 0s, 20s].list()),
    ("lighthouse", [1s, 0s, 1s, 0s, 12s].list()),
    ("mountains", [6s, 15s].list()),
  )

  tab = open_game("/paint/{name}")
  tab.set_frame_rate(5)
  for i, time in waits {
    if i > 0 { stare(tab, 800ms) }
    wait(time)
  }

  tab.click("Finish now")
  wait(400ms)
  points = even_points(tab)
  expect points.size >= 10
  on_the_lid = points.map(((x, y)) => stage_color(tab, x, y))

  tab.click("Kept in your gallery")
  tab.click(css(".frame"))
  for i, (x, y) in points {
    kept = thumbnail_color(tab, role(:img, "Your picture"), x, y)
    expect is_no_dimmer(on_the_lid[i], kept) and is_no_dimmer(kept, on_the_lid[i])
  }
}

test "a picture can be taken down, and Undo puts it back in its place" {
  tab = open_game("/gallery", saved: json.encode(sample_album()))
  tab.click(css(".frame", showing: "No. 2"))
  expect tab.texts(css(".figure")) == ["Position 97%", "Color 98%", "Strength 99%"]
  expect tab.is_visible("What you saw: 12% alike")
  tab.click("Take down")
  expect captions(tab) == ["No. 4 60%", "No. 3 45%", "No. 1 85%"]
  tab.click("Undo")
  expect captions(tab) == ["No. 4 60%", "No. 3 45%", "No. 2 12%", "No. 1 85%"]
  expect tab.count(role(:dialog)) == 0
}

test "Undo in one tab keeps what another did meanwhile, and a taken down picture's stars stay" {
  set_time_limit(120s)

  tabs = [open_game("/gallery", saved: json.encode(sample_album())), open_game("/gallery")]
  for i, tab in tabs {
    tab.click(css(".frame", showing: "No. {i + 1}"))
    tab.click("Take down")
  }

  tabs[0].click(css(".frame", showing: "No. 4"))
  tabs[0].click("Take down")
  tabs[1].click("Undo")
  tabs[0].reload()
  expect captions(tabs[0]) == ["No. 3 45%", "No. 2 12%"]
  tabs[0].click("Requests")
  expect tabs[0].texts(css(".tally")) == ["5 of 27 stars"]
}

test "a closer look that another tab's Take down closed isn't opened again by its Undo" {
  set_time_limit(120s)

  tabs = [open_game("/gallery", saved: json.encode(sample_album())), open_game("/gallery")]
  for tab in tabs { tab.click(css(".frame", showing: "No. 2")) }
  expect tabs[0].count(role(:dialog)) == 1
  tabs[1].click("Take down")
  expect tabs[0].count(role(:dialog)) == 0
  tabs[1].click("Undo")
  expect captions(tabs[0]).size == 4 and tabs[0].count(role(:dialog)) == 0
}

test "whatever happens to the saved album, a closer look stays open only while its picture hangs" {
  set_time_limit(120s)

  var without_it = sample_album(), without_another = sample_album()
  without_it.take_down(2)
  without_another.take_down(3)
  (text, is_open): (Text?, Bool) = each(
    (some(json.encode(without_another)), true),
    (some(json.encode(without_it)), false),
    // An open tab goes on showing the last album that it could read.
    (some("[oops"), true),
    (none, false),
  )

  tab = open_game("/gallery", saved: json.encode(sample_album()))
  tab.click(css(".frame", showing: "No. 2"))
  tab.store(:local, "album", text)
  tab.store(:local, "album", json.encode(sample_album()))
  expect captions(tab).size == 4 and (tab.count(role(:dialog)) == 1) == is_open
}

test "older pictures are shown on request" {
  var crowded = Album()
  for _ in 0..13 { crowded.keep(keepsake_of(:cat, 50)) }
  tab = open_game("/gallery", saved: json.encode(crowded))
  expect captions(tab).size == 12
  tab.click("Show older pictures")
  expect captions(tab).last() == "No. 1 50%" and not tab.is_visible("Show older pictures")
}

test "a saved album that can't be read leaves the gallery empty" {
  tab = open_game("/gallery")
  tab.store(:local, "album", "[oops")
  tab.reload()
  expect tab.texts(css(".tally")) == ["0 pictures"]
}

test "a picture can be saved as a PNG, or painted again" {
  set_time_limit(120s)

  tab = open_game("/gallery", saved: json.encode(sample_album()))
  tab.click(css(".frame", showing: "No. 2"))
  postcard = download_postcard(tab)
  expect postcard.name == "afterimage-2.png" and postcard.body[1..].starts_with("PNG")

  tab.click("Paint it again")
  expect tab.texts(css("h1")) == ["A blue whale and a red balloon"]
}
