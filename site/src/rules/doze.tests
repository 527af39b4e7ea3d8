fn pass(edit doze: Doze, ticks: Int) {
  for _ in 0..ticks { doze.tick() }
}

test "a glimpse records when it began and how long it lasted, in slow motion" {
  var doze = Doze(2)
  pass(edit doze, 150)
  doze.open_eyes()
  pass(edit doze, 39)
  doze.shut_eyes()
  expect doze.impressions == [Impression { from: 1500, stare: 40 }]
  expect (doze.clock, doze.glimpses_left, doze.phase) == (1539, 1, :shut)
}

test "opening eyes that are already open costs nothing" {
  var doze = Doze(3)
  doze.open_eyes()
  doze.open_eyes()
  expect doze.glimpses_left == 2
}

test "an impression fades by half in about 28 seconds" {
  var doze = Doze(2)
  doze.open_eyes()
  doze.shut_eyes()
  pass(edit doze, 2770)
  expect 495_000 < doze.impressions[0].freshness < 505_000
}

test "the lids fall after four seconds, which finishes the picture if that was the last glimpse" {
  var doze = Doze(1)
  doze.open_eyes()
  pass(edit doze, 399)
  expect doze.phase == :open
  doze.tick()
  expect doze.phase == :awake
  doze.open_eyes()
  pass(edit doze, 100)
  expect doze.impressions == [Impression { from: 0, stare: 400 }]
}

test "winding back goes three seconds at a time, and stops at the start" {
  var doze = Doze(2)
  pass(edit doze, 200)
  doze.wind_back()
  expect doze.clock == 0

  pass(edit doze, 1000)
  for clock in [7000, 4000, 1000, 0, 0] {
    doze.wind_back()
    expect (doze.clock, doze.glimpses_left) == (clock, 2)
  }
}

// What's done with the eyes shut between two glimpses.
type Doing = wait(u8) | wind_back

test "however the parade is wound back, a picture fades just as if it hadn't been" (
  waits: [[Doing; 6]; 3],
  ticks_held: u8,
) {
  var wound = Doze(4), unwound = Doze(4), shut_at = 0
  for doings in waits {
    for doing in doings {
      before = wound.clock
      match doing {
        :wait(ticks) => {
          pass(edit wound, 2 * Int(ticks))
          pass(edit unwound, 2 * Int(ticks))
        }
        :wind_back => {
          wound.wind_back()
          expect wound.clock == max(before - 3000, shut_at)
        }
      }

      expect wound.impressions.map(it => it.freshness)
        == unwound.impressions.map(it => it.freshness)
      expect wound.glimpses_left == unwound.glimpses_left
    }

    glimpse(edit wound, ticks_held)
    glimpse(edit unwound, ticks_held)
    shut_at = wound.clock
  }
}

fn glimpse(edit doze: Doze, ticks_held: Int) {
  doze.open_eyes()
  pass(edit doze, ticks_held)
  doze.shut_eyes()
}
