import test_tabs { css, wait }
import ./testing/parades { whale_twin }
import ./testing/presses { paint_the_boat, stare, stare_at, wait_ticks }
import ./testing/readings { glimpses_left, shown_figure, shown_score }
import ./testing/tabs { open_game }

with test_tabs

test "two good glimpses earn three stars" {
  set_time_limit(120s)

  tab = open_game("/")
  paint_the_boat(tab)
  expect shown_score(tab) >= 85 and tab.name_of(css(".score .stars")) == "3 of 3 stars"
  expect tab.is_visible("A dream of a likeness")

  // A third press has nothing to spend, and doesn't wipe the picture.
  stare(tab, 1s)
  expect glimpses_left(tab) == "0 glimpses left" and tab.is_visible("A dream of a likeness")
}

test "README.md's first picture comes out as it says, and has a tenth of a second to spare" {
  set_time_limit(120s)

  (slip_ms, score) = each((0, 97), (-100, 82), (100, 81))
  tab = open_game("/paint/boat")
  for ticks in [650 + slip_ms / 10, 740] {
    wait_ticks(tab, ticks)
    stare(tab, 1s)
  }

  expect shown_score(tab) == score and tab.name_of(css(".score .stars")) == "3 of 3 stars"
  expect tab.is_visible("A dream of a likeness") and tab.is_visible("Kept in your gallery")
}

test "half stares lose on strength alone" {
  set_time_limit(120s)

  tab = open_game("/")
  paint_the_boat(tab, each_stare: 400ms)
  expect shown_figure(tab, "Position") > 90 and shown_figure(tab, "Color") > 95
  expect 45 < shown_figure(tab, "Strength") < 56 and 42 < shown_score(tab) < 54
  expect tab.name_of(css(".score .stars")) == "1 of 3 stars"
  expect tab.has_text(css(".verdict"), "it's too faint. Try a longer stare")
}

test "mountains at a full stare are called too strong" {
  set_time_limit(120s)

  tab = open_game("/paint/mountains")
  wait(6500ms)
  stare(tab, 800ms)
  wait(8400ms)
  stare(tab, 800ms)
  expect tab.has_text(css(".verdict"), "it's too strong. Try a shorter stare")
}

test "finishing early judges what there is, and trying again starts afresh" {
  set_time_limit(120s)

  tab = open_game("/")
  expect tab.is_disabled("Finish now")
  wait(6500ms)
  stare(tab, 800ms)
  tab.click("Finish now")
  expect 15 < shown_figure(tab, "Position") < 35 and shown_figure(tab, "Color") > 95
  expect tab.has_text(css(".verdict"), "just as the shadows fill")

  tab.click("Try again")
  expect glimpses_left(tab) == "2 glimpses left"
  paint_the_boat(tab)
  expect shown_score(tab) >= 75
}

test "a boat with no moon earns one star, here and in the gallery, and the moon is named" {
  set_time_limit(120s)

  tab = open_game("/")
  wait(14s)
  stare(tab, 800ms)
  tab.click("Finish now")
  expect shown_score(tab) == 50 and tab.name_of(css(".score .stars")) == "1 of 3 stars"
  expect tab.texts(css(".verdict p"))[0].starts_with("It's missing the yellow moon")

  tab.click("Kept in your gallery")
  expect tab.has_text(css(".caption"), "50%")
}

test "Show me paints the target exactly, can't be interrupted by a press, and earns nothing" {
  set_time_limit(120s)

  tab = open_game("/")
  tab.click("Show me")
  stare(tab, 1s)
  expect glimpses_left(tab) == "2 glimpses left"
  wait(16s)
  expect shown_score(tab) == 100 and tab.stored(:local, "album") is none

  tab.click("Your turn")
  stare(tab, 200ms)
  expect glimpses_left(tab) == "1 glimpse left"
}

test "a twin in the right place loses on color" {
  twin = whale_twin()
  tab = open_game("/paint/whale")

  // The twin is due in the middle, and the outline is 70 to the left of that.
  wait(Duration.from_ms(twin.due - 70_000 / twin.speed))
  stare(tab, 800ms)
  tab.click("Finish now")
  expect shown_figure(tab, "Position") > 70 and shown_figure(tab, "Color") == 0
  expect shown_score(tab) == 0 and tab.has_text(css(".verdict"), "leaves its opposite color")
}

// High contrast mode gives all text one color, which leaves only the stars' shapes.
test "the stars of a score can be told apart without color, wherever it's shown" {
  set_time_limit(120s)

  (at, score, shapes) = each((6500, 20, "☆☆☆"), (14_000, 50, "★☆☆"))
  tab = open_game("/paint/boat")
  stare_at(tab, [at])
  tab.click("Finish now")
  expect shown_score(tab) == score and tab.texts(css(".stars")) == [shapes]
  for screen in ["Requests", "Gallery"] {
    tab.click(screen)
    expect tab.texts(css(".stars")) == [shapes]
  }
}

test "a verdict is headed by its stars" {
  set_time_limit(120s)

  (moments_ms, score, heading) = each(
    ([6700, 14_200].list(), 70, "A good likeness"),
    ([14_000].list(), 50, "A passing likeness"),
    ([6500].list(), 20, "A different dream"),
  )

  tab = open_game("/paint/boat")
  stare_at(tab, moments_ms)
  if moments_ms.size < 2 { tab.click("Finish now") }
  expect shown_score(tab) == score and tab.texts(css(".verdict h2")) == [heading]
}
