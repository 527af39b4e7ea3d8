import ./playbill { Act }
import ../testing/rounds { cues_at }

// The boat's lap is 18 seconds.
fn moved(moments_ms: [Int], presses_ms: [Int]) -> List<Int>? {
  request = Request { ..Act.boat.request(), cues: cues_at(moments_ms) }
  put_on_time(presses_ms.map(from => Impression { from }), request)?.map(cue => cue.at)
}

test "each press is moved to its moment, on its own lap and in its own order" {
  expect moved([6500, 14_000], [6300, 14_209]) == [6500, 14_000]
  expect moved([6500, 14_000], [14_100, 24_409]) == [14_000, 24_500]
  expect moved([6500, 6579], [6600, 6679]) == [6500, 6579]
}

test "a moment that's over 0.2 seconds from every press, or has none of its own, isn't met" {
  expect moved([6500, 14_000], [6290, 14_009]) is none
  expect moved([6500, 14_000], [6500, 14_219]) is none
  expect moved([6500, 14_000], [6500, 24_509]) is none
  expect moved([14_000, 32_009], [14_100]) is none
  expect moved([6500], []) is none
}

test "the replay begins in the first lap" {
  expect moved([6500, 14_000], [3_606_400, 3_614_009]) == [6500, 14_000]
  expect moved([17_950, 24_509], [50, 6609]) == [17_950, 24_509]
}
