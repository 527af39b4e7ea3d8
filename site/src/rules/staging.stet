// Builds a parade around the moments that a picture needs, and fills the gaps with other kites.
import random { Rng }
import ./colors { Dye }
import ./doze { Impression, Stare, full_stare }
import ./parade { Kite, Parade }
import ./request { Cue, Request }
import ./shapes { Shape }

// Extras stay out of view for this long on each side of a cue, to forgive a slightly late press.
const clearance_ms = 400

// Extras pass the middle at least this far apart, so that they don't come as one clump.
const spacing_ms = 700

const passerby_count = 5

const passerby_shapes: List<Shape> = [
  :balloon, :bird, :butterfly, :cloud, :fish, :planet, :star, :sun,
]

// Kites that line up for a moment, and make one part of a picture.
pub data Tableau { at: Int, stare: Stare = full_stare, kites: List<Kite> }

// A twin is a kite just like one in the picture, in another color.
pub data Plan {
  wish: Text,
  hint: Text,
  lap_ms: Int,
  has_twins: Bool = true,
  tableaus: List<Tableau>,
}

pub fn kite(dye: Dye, shape: Shape, size: Int, place: (Int, Int), speed: Int) -> Kite {
  Kite { shape, dye, size, x: place.0, y: place.1, speed }
}

pub fn stage(name: Str, plan: Plan, seed: Int) -> Request {
  cues = plan.tableaus.map(tableau => Cue { at: tableau.at, stare: tableau.stare })
  cast = plan.tableaus.flat_map(tableau => tableau.kites.map(it => Kite { ..it, due: tableau.at }))
  parade = Parade { lap_ms: plan.lap_ms, kites: cast }

  var rng = random.new(seed)
  var extras = List<Kite>()
  for extra in choose_extras(plan, edit rng) {
    if schedule(extra, parade, cues, extras, edit rng) is some(scheduled) { extras.push(scheduled) }
  }

  Request {
    name,
    wish: plan.wish,
    hint: plan.hint,
    parade: Parade { ..parade, kites: cast + extras },
    cues,
  }
}

fn choose_extras(plan: Plan, edit rng: Rng) -> List<Kite> {
  var extras = List<Kite>()
  if plan.has_twins {
    for tableau in plan.tableaus { extras.push(twin_of(tableau.kites[0])) }
  }

  unused = passerby_shapes.filter(shape => {
    not plan.tableaus.any(tableau => tableau.kites.any(it => it.shape == shape))
  })

  for shape in rng.sample(unused, passerby_count) {
    dye = Dye.all[rng.below(Dye.all.size)]
    extras.push(kite(dye, shape, rng.between(80, 130), (0, rng.between(-140, 120)), 0))
  }

  extras
}

pub fn twin_of(original: Kite) -> Kite { Kite { ..original, dye: misleading(original.dye) } }

// Where it can, a twin wears the very color that was asked for.
table misleading(dye: Dye) -> Dye {
  :teal           => :red
  :red            => :teal
  :magenta        => :green
  :green          => :magenta
  :gold           => :blue
  :blue or :black => :gold
}

// Looks for a speed and a time at which an extra spoils no cue. A crowded parade may have none.
fn schedule(extra: Kite, parade: Parade, cues: [Cue], others: [Kite], edit rng: Rng) -> Kite? {
  for _ in 0..60 {
    speed = rng.between(150, 270) * (if rng.chance(0.5) { 1 } else { -1 })
    candidate = Kite { ..extra, x: 0, speed, due: rng.below(parade.lap_ms) }
    has_room = others.all(other => (other.due - candidate.due).abs() >= spacing_ms)
    if has_room and cues.all(cue => stays_clear(candidate, parade, cue)) { return candidate }
  }

  none
}

fn stays_clear(extra: Kite, parade: Parade, cue: Cue) -> Bool {
  [-clearance_ms, 0, clearance_ms].all(slip => {
    parade.streak_of(extra, Impression { from: cue.at + slip, stare: cue.stare }) is none
  })
}
