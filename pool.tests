fn Pool.past(self) -> [i16; 3] {
  var past = [i16(9); 3]
  @recall(edit past)
  past
}

test "the cell that was freed last is used first" {
  var pool = Pool.new(1, 3, 4)
  (first, second) = (pool.add([1]), pool.add([2]))
  pool.release(second)
  pool.release(first)
  expect pool.add([3]) == first and pool.add([4]) == second
}

type Step = add(i16) | release(u8) | retire(u8) | remember(i16)

test "frames and the history agree with plain lists" (steps: List<Step>) {
  var pool = Pool.new(1, 3, 4), held = List<(Cell, i16)>(), played: List<i16> = [0, 0, 0]
  for step in steps {
    match step {
      :add(sample) => if held.size < 4 { held.push((pool.add([sample]), sample)) }
      :release(at) => if not held.is_empty() { pool.release(held.remove(at % held.size).0) }
      :retire(at) => if not held.is_empty() {
        (cell, sample) = held.remove(at % held.size)
        pool.retire(cell)
        played.push(sample)
      }
      :remember(sample) => {
        pool.remember([sample])
        played.push(sample)
      }
    }

    for (cell, sample) in held { expect pool.frame(cell) == [sample] }
    expect pool.past() == played.last_items(3)
  }
}
