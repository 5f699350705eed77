test "a frame of any size is copied, and one loud sample is found wherever it is" {
  size = each(1, 31, 127, 128, 129, 256, 480)
  var samples = List.filled_by(size, i => i16(i % 201 - 100))
  var stored = List.filled(size, i16(999)), out = List.filled(size, i16(999))
  copy_frame(samples, edit stored)
  expect copy_and_check(stored, edit out, 100) and out == samples

  for at in 0..size {
    quiet = replace(edit samples[at], [i16(101), -101, 32_767, -32_768][at % 4])
    expect not copy_and_check(samples, edit out, 100) and out == samples
    samples[at] = quiet
  }
}
