import ./playbill { Act }
import ../testing/rounds { cue_at, cues_at, kites_in, paint_freely, pressed }

test "a free picture has what its glimpses caught, and is untitled" {
  kept = paint_freely(:boat, [3000, 14_000])
  expect kites_in(kept.streaks) == "aqua planet, blue waves, red boat, red butterfly, yellow moon"
  expect kept.wish == "Untitled" and kept.cues == cues_at([3000, 14_009])
}

test "a free picture fades until it's finished" {
  at_once = develop(paint_freely(:boat, [3000, 14_000]).streaks).light()
  faded = develop(paint_freely(:boat, [39_000, 50_000], then_wait_ms: 28_000).streaks).light()
  expect 48 <= 100 * faded / at_once <= 52
}

test "a blank free picture isn't kept" {
  round = pressed(Round(Act.cat.request(), kind: :free), [cue_at(9000, stare: 10)])
  expect free_picture(round) is none
}
