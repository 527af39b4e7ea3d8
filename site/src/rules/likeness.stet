// Judges a picture against its target, pixel by pixel. All the light in both pictures is at stake,
// so a stray mark costs as much as a missing one. To count, light has to be in the right position,
// then of the right color, and then of the right strength.
import json { Json }
import ./colors { Color }
import ./picture { Picture, pixel_count }

// Two hues have nothing in common once any of their channels are this far apart, out of 255.
const clashing_gap = 128

const three_stars = 80

pub type Percent = Int where 0 <= it <= 100

// Position, color and strength are each a share of the light that passed the one before. So they
// multiply to give `overall`, apart from rounding, unless a missing part has capped it.
pub data Likeness { overall: Percent, position: Percent, color: Percent, strength: Percent }

pub Likeness is Json

data Tally { light: Int, placed: Int, colored: Int, matched: Int }
  where 0 <= matched <= colored <= placed <= light

pub fn judge(painted: Picture, target: Picture) -> Likeness {
  // Neither color nor position can make up for the other.
  claim result.overall <= result.position and result.overall <= result.color
  claim if painted == target and not target.is_blank() { result.overall == 100 }
  claim if every i in 0..pixel_count { share_nothing(painted.pixels[i], target.pixels[i]) } {
    result.overall == 0
  }

  // Only an exact copy is perfect.
  claim if result.overall == 100 {
    every i in 0..pixel_count { painted.pixels[i] == target.pixels[i] }
  }

  // Position is the share of the light that's at pixels which both pictures light. Any light that's
  // out of place, or that clashes, is lost from the likeness, however good the rest is.
  spec light = light_in(painted, target, pixel_count)
  claim if light.all > 0 { result.position == 100 * light.overlapping / light.all }
  claim result.overall * light.all <= 100 * light.agreeing

  var total = Tally { light: 0, placed: 0, colored: 0, matched: 0 }
  for i in 0..pixel_count {
    invariant if painted == target { total.matched == total.light }
    invariant total.light > 0 or every j in 0..i { target.pixels[j] == colors.black }
    invariant total.matched < total.light
      or every j in 0..i { painted.pixels[j] == target.pixels[j] }
    invariant total.light == light_in(painted, target, i).all
    invariant total.placed == light_in(painted, target, i).overlapping
    invariant total.colored <= light_in(painted, target, i).agreeing

    here = tally(painted.pixels[i], target.pixels[i])
    total = Tally {
      light: total.light + here.light,
      placed: total.placed + here.placed,
      colored: total.colored + here.colored,
      matched: total.matched + here.matched,
    }
  }

  Likeness {
    overall: percent(total.matched, total.light),
    position: percent(total.placed, total.light),
    color: percent(total.colored, total.placed),
    strength: percent(total.matched, total.colored),
  }
}

// A picture that lacks a part is held to the share of the parts that it has, and below three stars.
pub fn limit_for(parts_found: Int, parts_wanted: Int) -> Percent {
  min(percent(parts_found, parts_wanted), three_stars - 1)
}

pub fn Likeness.capped(self, limit: Percent) -> Likeness {
  Likeness { ..self, overall: min(@overall, limit) }
}

spec fn share_nothing(a: Color, b: Color) -> Bool {
  a == colors.black or b == colors.black or hue_gap(a, b) >= clashing_gap
}

spec data Light { all: Int, overlapping: Int, agreeing: Int }

// The light in the first `count` pixels of two pictures.
spec fn light_in(painted: Picture, target: Picture, count: Int) -> Light {
  require 0 <= count <= pixel_count

  if count == 0 { return Light { all: 0, overlapping: 0, agreeing: 0 } }
  (a, b) = (painted.pixels[count - 1], target.pixels[count - 1])
  here = a.brightness() + b.brightness()
  rest = light_in(painted, target, count - 1)
  Light {
    all: rest.all + here,
    overlapping: rest.overlapping + (if a == colors.black or b == colors.black { 0 } else { here }),
    agreeing: rest.agreeing + (if share_nothing(a, b) { 0 } else { here }),
  }
}

fn tally(a: Color, b: Color) -> Tally {
  claim (result.matched == result.light) == (a == b)

  dimmer = Int(min(a.brightness(), b.brightness()))
  brighter = Int(max(a.brightness(), b.brightness()))
  light = dimmer + brighter
  if dimmer == 0 { return Tally { light, placed: 0, colored: 0, matched: 0 } }

  colored = light * max(clashing_gap - hue_gap(a, b), 0) / clashing_gap
  Tally { light, placed: light, colored, matched: colored * dimmer / brighter }
}

// How different two colors would be if both were turned up to full brightness.
fn hue_gap(a: Color, b: Color) -> Int {
  // A color clashes with any that has none of its strongest channel, as pure red does with aqua.
  claim if lacks_the_best_of(a, b) or lacks_the_best_of(b, a) { result >= clashing_gap }
  claim if result == 0 and a.brightness() == b.brightness() { a == b }

  red = (turned_up(a.red, a) - turned_up(b.red, b)).abs()
  green = (turned_up(a.green, a) - turned_up(b.green, b)).abs()
  blue = (turned_up(a.blue, a) - turned_up(b.blue, b)).abs()
  max(red, max(green, blue))
}

spec fn lacks_the_best_of(a: Color, b: Color) -> Bool {
  best = b.brightness()
  best > 0
    and ((b.red == best and a.red == 0)
      or (b.green == best and a.green == 0)
      or (b.blue == best and a.blue == 0))
}

fn turned_up(channel: u8, color: Color) -> Int {
  Int(channel) * 255 / max(Int(color.brightness()), 1)
}

fn percent(part: Int, whole: Int) -> Percent {
  require 0 <= part <= whole

  if whole == 0 { 0 } else { part * 100 / whole }
}

pub table stars(overall: Percent) -> Int {
  three_stars..=100 => 3
  60..=79           => 2
  40..=59           => 1
  else              => 0
}
