fn pass(edit doze: Doze, ticks: Int) {
  for _ in 0..ticks { doze.tick() }
}

test "a glimpse records when it began and how long it lasted, in slow motion" {
  var doze = Doze(2)
  pass(edit doze, 150)
  doze.open_eyes()
  pass(edit doze, 39)
  doze.shut_eyes()
  expect doze.impressions == [Impression { from: 1500, stare: 40 }]
  expect (doze.clock, doze.glimpses_left, doze.phase) == (1539, 1, :shut)
}

test "opening eyes that are already open costs nothing" {
  var doze = Doze(3)
  doze.open_eyes()
  doze.open_eyes()
  expect doze.glimpses_left == 2
}

test "an impression fades by half in about 28 seconds" {
  var doze = Doze(2)
  doze.open_eyes()
  doze.shut_eyes()
  pass(edit doze, 2770)
  expect 495_000 < doze.impressions[0].freshness < 505_000
}

test "the lids fall after four seconds, which finishes the picture if that was the last glimpse" {
  var doze = Doze(1)
  doze.open_eyes()
  pass(edit doze, 399)
  expect doze.phase == :open
  doze.tick()
  expect doze.phase == :awake
  doze.open_eyes()
  pass(edit doze, 100)
  expect doze.impressions == [Impression { from: 0, stare: 400 }]
}
