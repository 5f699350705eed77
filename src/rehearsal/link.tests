data Tally { arrived: Int = 0, overtaken: Int = 0, repeated: Int = 0, slowest: Int = 0 }

// Sends a packet every 10 ms for ten minutes, and then waits for the last of them.
fn carry(edit link: Link) -> Tally {
  var tally = Tally {}, seen = List.filled(60_000, false), newest = -1
  for tick in 0..67_000 {
    now = tick * 10_000
    if tick < seen.size { link.send(tick, now) }
    while link.receive(now) is some(number) {
      expect now - number * 10_000 >= link.kind.latency
      if seen[number] {
        tally.repeated += 1
        continue
      }

      seen[number] = true
      tally.arrived += 1
      if number < newest { tally.overtaken += 1 }
      tally.slowest = max(tally.slowest, now - number * 10_000)
      newest = max(newest, number)
    }
  }

  tally
}

test "every packet arrives or is counted as lost" {
  var link = Link.new(each(Kind.all), random.new(1))
  expect carry(edit link).arrived + link.lost == 60_000
}

test "a mobile link loses, repeats, shuffles and stalls" {
  var link = Link.new(:mobile, random.new(1))
  tally = carry(edit link)
  expect link.lost > 500 and tally.repeated > 300 and tally.overtaken > 1_000
  expect tally.slowest > 200_000
}

test "packets are delivered in the order of their arrival times" (lags: List<u8>) {
  var link = Link.new(:fiber, random.new(1)), times = List<Int>(), delivered = List<Int>()
  for now in 0..10 * lags.size + 256 {
    if now < 10 * lags.size {
      times.push(now + lags[now % lags.size])
      link.carry(Packet { arrives: times[now], number: now })
    }

    while link.receive(now) is some(number) {
      expect times[number] == now
      delivered.push(number)
    }
  }

  expect delivered == List.filled_by(times.size, i => i).sorted_by(number => times[number])
}
