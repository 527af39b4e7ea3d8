import ./colors { Dye, black, rgb }

const red = rgb(200, 0, 0)
const dim_red = rgb(100, 0, 0)
const green = rgb(0, 200, 0)

// A picture that's black, apart from its first few pixels.
fn dots(first: [Color]) -> Picture {
  Picture { pixels: List.filled_by(pixel_count, i => first.get(i) else black) }
}

test "the right color in the wrong place earns nothing" {
  expect judge(dots([red, black, red]), dots([red, red]))
    == Likeness { overall: 50, position: 50, color: 100, strength: 100 }
}

test "the wrong color in the right place earns nothing" {
  expect judge(dots([red, green, green, green]), dots([red, red, red, red]))
    == Likeness { overall: 25, position: 100, color: 25, strength: 100 }
  expect judge(dots([red, green]), dots([green, red])).overall == 0
}

test "a hue loses its likeness evenly as any one channel strays, until it's half way off" {
  channel = each(0..3)
  for (stray, expected) in [(0, 100), (32, 74), (64, 50), (126, 1), (128, 0), (255, 0)] {
    var levels: List<u8> = [255, 255, 255]
    levels[channel] = u8(255 - stray)
    judged = judge(dots([rgb(levels[0], levels[1], levels[2])]), dots([rgb(255, 255, 255)]))
    expect judged.overall == expected and judged.color == expected
    expect judged.position == 100
  }
}

test "position, color and strength each take their share of what the one before left" {
  // Of 1400 in all, 1100 overlaps. The green clashes, which leaves 700, and the dim red loses 150.
  painted = dots([red, dim_red, green, red, black])
  target = dots([red, red, red, black, dim_red])
  expect judge(painted, target) == Likeness { overall: 39, position: 78, color: 63, strength: 78 }
  expect judge(target, painted) == judge(painted, target)
}

test "half the strength earns half" {
  expect judge(dots([dim_red]), dots([red]))
    == Likeness { overall: 50, position: 100, color: 100, strength: 50 }
}

test "stray marks cost, so painting everything doesn't win" {
  expect judge(dots([red; 9]), dots([red])).overall == 20
}

expect judge(dots([]), dots([red])).overall == 0

test "no dye can pass for another" (a: Dye, b: Dye) {
  expect (a == b) == (hue_gap(a.color.opposite(), b.color.opposite()) < clashing_gap)
}

test "stars come at 40, 60 and 80" {
  scores: List<Percent> = [0, 39, 40, 59, 60, 79, 80, 100]
  expect scores.map(score => stars(score)) == [0, 0, 1, 1, 2, 2, 3, 3]
}
