// Makes up a request from a number. The same number always gives the same one, so it can be shared.
import random { Rng }
import ./colors { Dye }
import ./parade { Kite }
import ./request { Request }
import ./shapes { Shape }
import ./staging { Plan, Tableau, kite }

const subjects: List<Shape> = [
  :boat, :cat, :fish, :flower, :house, :lighthouse, :pine, :rocket, :whale,
]

const skies: List<Shape> = [:balloon, :bird, :butterfly, :cloud, :moon, :planet, :star, :sun]

pub const name_prefix = "surprise-"

pub fn request_for(seed: Int) -> Request {
  staging.stage("{name_prefix}{seed}", plan_for(seed), seed)
}

fn plan_for(seed: Int) -> Plan {
  var rng = random.new(seed)
  dyes = rng.sample(Dye.all, 3)
  pair = rng.sample(subjects, 2)
  side = either_way(edit rng)

  large = kite(dyes[0], pair[0], rng.between(180, 210), (side * 105, 50), pace(edit rng))
  small = kite(dyes[1], pair[1], rng.between(130, 160), (side * -130, 65), pace(edit rng))
  place = (rng.between(-100, 20) * side, -130)
  above = kite(dyes[2], skies[rng.below(skies.size)], rng.between(105, 130), place, pace(edit rng))

  var cast = [large, small, above]
  rng.shuffle(edit cast)
  Plan {
    wish: "{describe(large, "A")} and {describe(small, "a")} under {describe(above, "a")}",
    hint: "A passerby's request. Send this page's address to a friend, and they get the same parade.",
    lap_ms: 23_000,
    tableaus: List.filled_by(3, i => Tableau { at: 6000 + 7500 * i, kites: [cast[i]] }),
  }
}

fn either_way(edit rng: Rng) -> Int {
  if rng.chance(0.5) { 1 } else { -1 }
}

fn pace(edit rng: Rng) -> Int { rng.between(130, 220) * either_way(edit rng) }

// As in "a red boat" or "an aqua moon".
fn describe(wished: Kite, first_letter: Str) -> Text {
  color = wished.dye.leaves
  "{first_letter}{if "aeiou".has(color[0]) { "n" } else { "" }} {color} {wished.shape.name}"
}
