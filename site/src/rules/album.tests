import ../testing/rounds { paint_freely, play }
import ../testing/samples { keepsake_of, sample_album }

test "only each request's best counts, even after its picture is taken down" {
  var album = sample_album()
  album.take_down(1)
  expect album.best_for("boat") == 85 and album.best_for("cat") is none
  expect album.star_count() == 5 and album.suggested_act() == :whale
}

test "a picture that's put back returns to its place, and only once" {
  var album = sample_album()
  album.take_down(2)
  album.keep(keepsake_of(:cat, 70))
  expect album.newest_first() == [5, 4, 3, 1]
  for _ in 0..2 { album.put_back(2, keepsake_of(:whale, 12)) }
  expect album.newest_first() == [5, 4, 3, 2, 1]
}

expect json.decode<Album>(json.encode(sample_album())) == sample_album()

test "a painted picture is read back from its saved text exactly" (act: Act, late_ms: u8) {
  presses = act.request().cues.map(cue => Cue { ..cue, at: cue.at + late_ms })
  var album = sample_album()
  album.keep(play(act.request(), presses).keepsake else panic("a picture wasn't kept"))
  album.take_down(1)
  expect json.decode<Album>(json.encode(album)) == album
}

test "a free picture gives its parade's request no score, and is read back exactly" {
  var album = sample_album()
  album.keep(paint_freely(:cat, [13_000]))
  expect album.best_for("cat") is none and album.star_count() == 5
  expect album.newest_first() == [5, 4, 3, 2, 1]
  expect json.decode<Album>(json.encode(album)) == album
}

test "retitling changes only the title, and only of that very free picture" {
  (boat, whale) = (paint_freely(:boat, [14_000]), paint_freely(:whale, [16_500]))
  var album = sample_album()
  number = album.keep(boat)
  before = json.encode(album)

  album.retitle(1, keepsake_of(:boat, 85), "Judged")
  album.retitle(number, whale, "Another picture")
  album.retitle(number + 1, boat, "Not there")
  expect json.encode(album) == before

  album.retitle(number, boat, "Dusk")
  album.retitle(number, boat, "Night sail")
  expect json.encode(album) == before.replace("Untitled", "Night sail")
}

test "a free picture's cues are saved under the name that galleries already have" {
  expect json.encode(paint_freely(:boat, [14_000]))
    .ends_with(`"glimpses":[{"at":14000,"stare":80}]}`)
}
