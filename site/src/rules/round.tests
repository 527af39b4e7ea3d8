import ./playbill { Act }

test "the parade keeps the same time at any frame rate, and waits out a long gap" {
  var fast = Round(Act.boat.request()), slow = Round(Act.boat.request())
  for _ in 0..160 { fast.advance(6.25) }
  for _ in 0..8 { slow.advance(125.0) }
  expect fast.doze.clock == 1000 and slow.doze.clock == 1000
  slow.advance(60_000.0)
  expect slow.doze.clock == 1250
}

test "only what opened the eyes can shut them" {
  var round = Round(Act.cottage.request())
  round.press(:pointer(1))
  round.press(:key(" "))
  round.release(:key(" "))
  round.release(:pointer(2))
  expect (round.doze.phase, round.doze.glimpses_left) == (:open, 2)
  round.release(:pointer(1))
  expect (round.doze.phase, round.doze.glimpses_left) == (:shut, 2)
}

test "after the lids fall, it takes a new press to open them" {
  var round = Round(Act.cottage.request())
  for _ in 0..50 {
    round.press(:key(" "))
    round.advance(100.0)
  }

  expect (round.doze.phase, round.doze.glimpses_left) == (:shut, 2)
  round.release(:key(" "))
  round.press(:key(" "))
  expect (round.doze.phase, round.doze.glimpses_left) == (:open, 1)
}
