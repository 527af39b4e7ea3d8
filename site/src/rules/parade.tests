const boat = Kite { shape: :boat, dye: :teal, size: 200, x: 40, y: 0, speed: 100, due: 5000 }
const moon = Kite { shape: :moon, dye: :blue, size: 80, x: 0, y: -90, speed: -200, due: 8000 }
const harbor = Parade { lap_ms: 20_000, kites: [boat, moon] }

test "each kite keeps its own speed and direction, and comes round again" {
  expect harbor.x_of(boat, 5000) == 40.0 and harbor.x_of(boat, 6500) == 190.0
  expect harbor.x_of(moon, 6500) == 300.0 and harbor.x_of(moon, 9000) == -200.0
  expect harbor.x_of(boat, 44_000) == -60.0
}

fn shapes_seen(from: Int, stare: Stare) -> List<Shape> {
  harbor.streaks([Impression { from, stare }]).map(streak => streak.shape)
}

test "a glimpse catches whatever is in view, and nothing else" {
  expect shapes_seen(5000, 80) == [:boat]
  expect shapes_seen(7000, 80) == [:boat, :moon]
  expect shapes_seen(9500, 80) == [:moon]
  expect shapes_seen(12_000, 80) == []
}

test "a kite that drifts into view during a stare is caught" {
  expect shapes_seen(5900, 80) == [:boat]
  expect shapes_seen(5900, 200) == [:boat, :moon]
}

test "a streak follows its kite through every tick of a stare" (from: u16, stare: Stare) {
  for kite in harbor.kites {
    streak = harbor.streak_of(kite, Impression { from, stare })
    var was_in_view = false
    for tick in 0..stare {
      x = harbor.x_of(kite, Int(from) + tick)
      if x.abs() < F64(360 + kite.size / 2) - 1e-9 { was_in_view = true }
      if streak is some(seen) { expect (seen.x + seen.drift * F64(tick) - x).abs() < 1e-9 }
    }

    if was_in_view { expect streak is not none }
  }
}
