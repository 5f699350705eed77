fn refusing(frames: [Int]) -> Overflow {
  var overflow = Overflow.new()
  for frame in frames { overflow.add(frame) }
  overflow
}

test "it takes three different frames to lead to a fourth" {
  expect refusing([100, 101, 102]).leads_to(103)
  expect not refusing([100, 101, 102]).leads_to(101)
  expect not refusing([100, 101, 100, 101]).leads_to(102)
}

test "the fourth has to be within 16 frames of one of the last three" {
  overflow = refusing([100, 200, 300, 400])
  for frame in [184, 216, 301, 416] { expect overflow.leads_to(frame) }
  for frame in [101, 183, 217, 417] { expect not overflow.leads_to(frame) }
}

test "an overflow that has ended leads nowhere, and its frames count again" {
  var overflow = refusing([100, 101, 102])
  overflow.end()
  expect not overflow.leads_to(103)
  for frame in 100..103 { overflow.add(frame) }
  expect overflow.leads_to(103)
}
