fn overflow_of(frames: [Int]) -> Overflow {
  var overflow = Overflow.new()
  for frame in frames { overflow.add(frame) }
  overflow
}

test "it takes three different frames to lead to a fourth" {
  expect overflow_of([100, 101, 102]).leads_to(103)
  expect not overflow_of([100, 101, 102]).leads_to(101)
  expect not overflow_of([100, 101, 100, 101]).leads_to(102)
}

test "the fourth has to be within 16 frames of one of the last three" {
  overflow = overflow_of([100, 200, 300, 400])
  for frame in [184, 216, 301, 416] { expect overflow.leads_to(frame) }
  for frame in [101, 183, 217, 417] { expect not overflow.leads_to(frame) }
}

test "an overflow that has ended leads nowhere, and its frames count again" {
  var overflow = overflow_of([100, 101, 102])
  overflow.end()
  expect not overflow.leads_to(103)
  for frame in 100..103 { overflow.add(frame) }
  expect overflow.leads_to(103)
}

test "an overflow outlasts two other packets for each of its frames, but at most 64 in a row" {
  (count, outlasted) = each((3, 6), (10, 20), (100, 64))
  var overflow = overflow_of(List.filled_by(count, i => 100 + i))
  for _ in 0..outlasted { overflow.count_other() }
  expect overflow.leads_to(100 + count)
  overflow.count_other()
  expect not overflow.leads_to(100 + count)
}

test "the front is the last frame that was too early only if a stored one is among three or more" {
  expect overflow_of([101, 100, 104]).front(100) == 104
  expect overflow_of([101, 100, 104]).front(99) == 99
  expect overflow_of([101, 100, 104]).front(105) == 105
  expect overflow_of([100, 104]).front(102) == 102
}

test "it doesn't lead to a straggler, while the voice is among the last 16 frames" {
  (stragglers, leads) = each((14, false), (15, true))
  overflow = overflow_of([900, 916] + List.filled_by(stragglers, i => 100 + i))
  expect overflow.leads_to(100 + stragglers) == leads
  expect overflow_of([900, 917, 100]).leads_to(101) and overflow_of([117, 118, 100]).leads_to(101)
}
