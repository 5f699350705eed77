// A new frame comes late in each tick, with each of the transits in turn. The jitter is 4.
fn after(transits: [Int]) -> Lateness {
  var lateness = Lateness.new(Settings {})
  lateness.count(1_000 + transits[0])
  for i, transit in transits { lateness.add_to_run(1_000 + i, 1_000 + i + transit, 999, 4) }
  lateness
}

test "it takes 16 ticks at about the same transit, or 8 if a stretch is wanted anyway" {
  (ticks, wants_to_stretch) = each((16, false), (8, true))
  expect not after(List.filled(ticks - 1, 10)).shows_slower_link(9, wants_to_stretch)
  expect after(List.filled(ticks, 10)).shows_slower_link(9, wants_to_stretch)
}

test "a faster packet begins another run, and so does a new frame that's much slower" {
  (first, has_slowed) = each((11, false), (10, true), (-2, true), (-3, false))
  expect after([first] + List.filled(15, 10)).shows_slower_link(9, false) == has_slowed
}

test "a run that's over two frames late has to last for 125 ms" {
  expect after(List.filled(16, 10)).shows_slower_link(8, false)
  expect not after(List.filled(47, 10)).shows_slower_link(7, each(false, true))
  expect after(List.filled(48, 10)).shows_slower_link(7, false)
}

test "a straggler widens the run if it's near, and doesn't count toward it" {
  (transit, slowest) = each((22, 22), (23, 10))
  var lateness = after(List.filled(15, 10))
  lateness.add_to_run(1_025 - transit, 1_025, 999, 4)
  expect lateness.slowest == slowest and not lateness.shows_slower_link(9, false)
}

test "the fastest transit is the latest only if they have never fallen" {
  expect after([10, 10, 11, 12]).fastest_now() == 12
  expect after([10, 12, 11, 12]).fastest_now() == 10
}

test "lateness is timed from its first packet until it ends, whatever becomes of a run" {
  var lateness = after([10, 10])
  lateness.count(1_200)
  lateness.end_run()
  expect not lateness.has_lasted(1_010 + 374) and lateness.has_lasted(1_010 + 375)
  lateness.end()
  expect not lateness.has_lasted(1_010 + 375) and not lateness.is_under_way()
}
