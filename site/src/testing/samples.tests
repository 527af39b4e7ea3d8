// Kites, galleries and links that several tests begin with.
import codec
import ../rules/album { Album, Keepsake }
import ../rules/doze { Stare, fully_fresh }
import ../rules/likeness { Likeness, Percent }
import ../rules/link
import ../rules/parade { Streak }
import ../rules/playbill { Act }
import ../rules/request { Cue, Request }
import ../rules/round { Round }
import ./rounds { cue_at, cues_at, nonblank_picture, paint_freely, pressed, wound_at }

// Its disc has a radius of 27.
pub const still_sun = Streak {
  shape: :sun,
  dye: :teal,
  size: 100.0,
  x: 100.0,
  y: -60.0,
  drift: 0.0,
  stare: 80,
  freshness: fully_fresh,
}

pub fn keepsake_of(act: Act, overall: Percent) -> Keepsake {
  judged = Likeness { overall, position: 97, color: 98, strength: 99 }
  Keepsake { request: act.name, wish: act.plan().wish, judged, streaks: [still_sun] }
}

// The boat's best has three stars and the cottage's has two. The whale has none.
pub fn sample_album() -> Album {
  var album = Album()
  album.keep(keepsake_of(:boat, 85))
  album.keep(keepsake_of(:whale, 12))
  album.keep(keepsake_of(:boat, 45))
  album.keep(keepsake_of(:cottage, 60))
  album
}

// The page saved this before a picture kept any account of its parts.
pub const early_album =
  `{"keepsakes":[[1,{"request":"boat","wish":"A red boat under a yellow moon",`
    + `"judged":{"overall":50,"position":92,"color":99,"strength":97},"streaks":[`
    + `{"shape":"boat","dye":"teal","size":240,"x":-30,"y":35,"drift":0.12,"stare":81,`
    + `"freshness":1000000},`
    + `{"shape":"waves","dye":"gold","size":330,"x":-10,"y":168,"drift":-0.14,"stare":81,`
    + `"freshness":1000000}]}]],"last_number":1,"best":{"boat":50}}`

pub const odd_title = `<b>Zoë's</b> 50% / sea? #1 & 🌙`

pub fn night_sail() -> Keepsake {
  Keepsake { ..paint_freely(:boat, [3000, 14_000]), wish: "Night sail" }
}

// Links that have been sent have to go on opening.
pub const night_sail_code = "eyJwYXJhZGUiOiJib2F0IiwidGl0bGUiOiJOaWdodCBzYWlsIiwiY3VlcyI6W3siYXQiOjMwMDAsInN0YXJlIjo4MH0seyJhdCI6MTQwMDksInN0YXJlIjo4MH1dfQ"

// The night sail, with the parade wound back this many times from 10 s, between its two stares.
pub fn wound_night_sail(times: Int) -> Keepsake {
  begun = pressed(Round(Act.boat.request(), kind: :free), cues_at([3000]))
  finished_as_night_sail(pressed(wound_at(begun, 10_000, times: times), cues_at([14_000])))
}

pub fn finished_as_night_sail(round: Round) -> Keepsake {
  Keepsake { ..nonblank_picture(round), wish: "Night sail" }
}

pub fn code_for(picture: Keepsake) -> Text {
  Text(link.send(picture).name[link.name_prefix.size..])
}

// The link to the night sail, with a piece of what it says replaced.
pub fn forged(piece: Str, replacement: Str) -> Text {
  said = codec.from_base64(night_sail_code)?.utf8_lossy() else panic("the code isn't base64")
  codec.base64_url(said.replace(piece, replacement))
}

pub const first_cue_json = `{"at":3000,"stare":80}`
pub const last_cue_json = `{"at":14009,"stare":80}`
pub const tap_json = `{"at":3000,"stare":1},`

pub fn forgeries() -> List<Text> {
  [
    forged(first_cue_json, tap_json.repeat(4) + first_cue_json),
    forged(last_cue_json, `{"at":14009,"stare":401}`),
    forged("{first_cue_json},{last_cue_json}", `{"at":14000,"stare":80},{"at":3009,"stare":80}`),
    forged("14009", "31536014009"),
    forged("boat", "dragon"),
    forged(last_cue_json, `{"at":14009,"stare":80,"wound_ticks":9223372036854775807}`),
  ]
}

// A friend's request for a full stare at each of these times.
pub fn sent_in(act: Act, moments_ms: [Int]) -> Request {
  Request { ..act.request(), cues: cues_at(moments_ms), borrows_from: act.name }
}

pub fn sent_from(round: Round) -> Request { link.send(nonblank_picture(round)) }

pub fn flower_stares(first: Stare, second: Stare) -> List<Cue> {
  [cue_at(6500, stare: first), cue_at(11_500, stare: second)]
}

// The flower's two stares, with twelve seconds wound back between them.
pub fn wound_flower(round: Round) -> Round {
  pressed(wound_at(pressed(round, [cue_at(6500)]), 12_500, times: 4), [cue_at(11_500)])
}
