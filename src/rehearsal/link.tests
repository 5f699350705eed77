data Tally { arrived: Int = 0, overtaken: Int = 0, repeated: Int = 0, slowest: Int = 0 }

// Sends a packet every 10 ms for ten minutes, and then waits for the last of them.
fn carry(edit link: Link) -> Tally {
  var tally = Tally {}, seen = List.filled(60_000, false), newest = -1
  for tick in 0..67_000 {
    now = tick * 10_000
    if tick < seen.size { link.send(tick, now) }
    while link.receive(now) is some(number) {
      expect now - number * 10_000 >= link.kind.latency
      if seen[number] {
        tally.repeated += 1
        continue
      }

      seen[number] = true
      tally.arrived += 1
      if number < newest { tally.overtaken += 1 }
      tally.slowest = max(tally.slowest, now - number * 10_000)
      newest = max(newest, number)
    }
  }

  tally
}

test "every packet arrives or is counted as lost" {
  var link = Link.new(each(Kind.all), random.new(1))
  expect carry(edit link).arrived + link.lost == 60_000
}

test "a mobile link loses, repeats, shuffles and stalls" {
  var link = Link.new(:mobile, random.new(1))
  tally = carry(edit link)
  expect link.lost > 500 and tally.repeated > 300 and tally.overtaken > 1_000
  expect tally.slowest > 200_000
}
