// Every shape that a kite can have.
import ./stencil { Stencil }

pub type Shape =
  | balloon
  | beam
  | bird
  | boat
  | bubbles
  | butterfly
  | cat
  | cloud
  | fish
  | flame
  | flower
  | house
  | lighthouse
  | moon
  | mountain
  | pine
  | planet
  | rocket
  | star
  | stem
  | sun
  | waves
  | whale

// Each stencil fits in a square this wide, around (0, 0), with y pointing down.
pub const stencil_size = 100.0

const stencils: List<Stencil> = Shape.all.map(shape => Stencil.parse(pattern(shape)))

pub fn Shape.stencil(self) -> read Stencil { stencils[Int(self)] }

// How far a shape hangs below its middle, as a share of its size.
pub fn Shape.depth(self) -> F64 {
  var lowest = 0.0
  for outline in @stencil().outlines {
    for point in outline { lowest = max(lowest, point.y) }
  }

  lowest / stencil_size
}

fn pattern(shape: Shape) -> Str {
  match shape {
    :balloon => """
      -9,-49 ~-37,-44 -37,-16 ~-36,4 -13,25 -8,25 ~-28,-16 -9,-49 /
      9,-49 ~37,-44 37,-16 ~36,4 13,25 8,25 ~28,-16 9,-49 /
      -3,-50 ~-25,-16 -4,25 4,25 ~25,-16 3,-50 /
      -11,28 -8,28 -6,36 6,36 8,28 11,28 8,50 -8,50
      """
    :beam => "-50,-2 47,-15 ~52,0 47,15 -50,2"
    :bird => """
      50,-10 40,-5 ~36,26 -12,22 -40,36 -35,21 -50,14 -20,7 ~-40,-10 -38,-36 ~-8,-32 12,-7
      ~22,-26 39,-15 / 31,-10,2.5 / 11,-15 ~4,-23 -4,-27 -3,-42 ~12,-32 15,-20
      """
    :boat => """
      -50,24 50,24 ~44,40 30,46 -32,46 ~-45,38 -50,24 /
      2,-50 ~36,-20 40,18 2,18 / -4,-38 -4,18 -40,18 ~-18,-4 -4,-38
      """
    :bubbles => "-12,28,21 / -12,28,12 / 18,-10,16 / 18,-10,8 / -6,-39,10"
    :butterfly => """
      5,-4 ~24,-48 48,-38 ~52,-6 26,3 ~46,14 36,36 ~14,42 5,12 /
      -5,-4 ~-24,-48 -48,-38 ~-52,-6 -26,3 ~-46,14 -36,36 ~-14,42 -5,12 /
      0,-24 ~6,0 0,28 ~-6,0 0,-24 / 31,-21,7 / -31,-21,7 / 24,21,5 / -24,21,5
      """
    :cat => """
      -34,-50 -22,-39 -8,-39 4,-50 ~12,-22 0,-12 ~26,6 23,40 ~38,38 33,18 ~30,2 43,-2 45,6
      ~39,9 42,19 ~48,50 16,50 -30,50 ~-42,14 -29,-12 ~-42,-22 -34,-50 /
      -23,-27,3.5 / -7,-27,3.5
      """
    :cloud => """
      -34,24 ~-50,23 -50,9 ~-49,-5 -33,-6 ~-30,-27 -9,-27 ~7,-27 13,-13 ~33,-19 36,-1
      ~50,1 50,12 ~49,24 34,24
      """
    :fish => """
      50,0 ~36,-22 14,-24 ~4,-36 -12,-34 -7,-20 ~-20,-14 -27,-6 -50,-24 ~-40,0 -50,24 -27,6
      ~-18,17 -2,22 -6,32 ~8,32 14,24 ~36,22 50,0 / 29,-5,4
      """
    :flame => "50,0 ~48,-30 10,-32 -30,-34 -10,-16 -50,0 -10,16 -30,34 10,32 ~48,30 50,0"
    :flower => """
      -14,-19 ~-26,-48 0,-50 ~26,-48 14,-19 ~38,-40 48,-15 ~53,10 23,7 ~49,24 29,40 ~7,54 0,24
      ~-7,54 -29,40 ~-49,24 -23,7 ~-53,10 -48,-15 ~-38,-40 -14,-19 / 0,0,11
      """
    :house => """
      0,-46 20,-29 20,-42 31,-42 31,-20 50,-4 -50,-4 /
      -38,1 38,1 38,48 -6,48 -6,16 -26,16 -26,48 -38,48 / 6,14 27,14 27,33 6,33
      """
    :lighthouse => """
      0,-50 14,-39 9,-39 9,-27 16,-27 14,-21 -14,-21 -16,-27 -9,-27 -9,-39 -14,-39 / 0,-33,4.5 /
      -11,-18 11,-18 13,-6 -14,2 / -15,8 14,0 17,18 -18,28 / -19,34 18,24 22,50 -22,50
      """
    :moon => """
      14,-49 ~-40,-48 -42,2 ~-38,48 8,49 ~32,47 44,26 ~-4,36 -9,-8 ~-9,-34 14,-49
      """
    :mountain => """
      -50,26 -25,-10 -19,-4 -13,-11 -6,-4 0,-10 8,2 22,-13 50,26 /
      -13,-27 -2,-13 -6,-8 -13,-15 -19,-8 -23,-13
      """
    :pine => """
      0,-50 20,-20 10,-20 29,8 16,8 37,36 6,36 6,50 -6,50 -6,36 -37,36 -16,8 -29,8 -10,-20 -20,-20
      """
    :planet => """
      -30,9 ~-34,-26 -4,-31 ~18,-32 27,-15 ~2,2 -30,9 / -21,23 ~8,15 31,-1 ~30,28 2,31 ~-12,31 -21,23 /
      -35,4 ~-46,16 -28,13 ~4,6 30,-12 ~42,-21 27,-21 ~50,-30 49,-19 ~30,4 -22,19 ~-56,26 -48,15
      """
    :rocket => """
      50,0 ~30,-22 -12,-18 ~-24,-36 -48,-34 -34,-13 -42,-10 -42,10 -34,13 -48,34 ~-24,36 -12,18
      ~30,22 50,0 / 15,0,8
      """
    :star => "0,-48 14,-16 49,-13 23,11 30,45 0,27 -30,45 -23,11 -49,-13 -14,-16"
    :stem => """
      -4,-50 4,-50 4,12 ~12,-16 40,-16 ~38,20 4,26 4,50 -4,50 -4,38 ~-38,32 -40,-2 ~-12,-2 -4,24
      """
    :sun => """
      0,0,27 / -8,-32 0,-50 8,-32 / -8,32 0,50 8,32 / -32,-8 -50,0 -32,8 / 32,-8 50,0 32,8 /
      17,-28 36,-36 28,-17 / 17,28 36,36 28,17 / -17,28 -36,36 -28,17 / -17,-28 -36,-36 -28,-17
      """
    :waves => """
      -50,0 ~-43,0 -40,-6 ~-30,4 -20,-6 ~-10,4 0,-6 ~10,4 20,-6 ~30,4 40,-6 ~43,0 50,0
      ~40,9 0,9 ~-40,9 -50,0
      """
    :whale => """
      50,12 ~50,-16 20,-16 ~2,-16 -14,2 ~-28,12 -31,-6 ~-18,-12 -19,-25 ~-31,-24 -35,-17
      ~-40,-24 -50,-24 ~-50,-11 -40,-6 ~-40,32 14,32 ~48,32 50,12 / 32,8,2.5 /
      20,-20 ~18,-30 7,-31 ~17,-41 22,-28 ~27,-41 37,-31 ~26,-30 24,-20
      """
  }
}

test "every stencil fits its square" {
  for shape in Shape.all {
    for outline in shape.stencil().outlines {
      expect outline.all(point => max(point.x.abs(), point.y.abs()) <= stencil_size / 2.0)
    }
  }
}
