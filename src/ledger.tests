pub const megabyte = 1 << 20

// Its budget is 60 MiB, and its ceiling is 62.5, less 1 for each connection.
with Ledger = Accounts.new(100 * megabyte)

fn holding(megabytes: Int) -> Sample {
  Sample { bytes: megabytes * megabyte, at: Clock.monotonic() }
}

fn open() -> Int { Ledger.open(holding(0)) else panic("the server is full") }

test "a connection may have four fifths of what the others' groups leave, whatever is asked" {
  (first, second) = (open(), open())
  others = Usage { groups: 8 * megabyte, questions: each(0, 30) * megabyte }
  _ = Ledger.record(first, others, loans: 0, holding(0))
  _ = Ledger.lend(first, each(0, 10) * megabyte, holding(0))
  own = Usage { groups: each(0, 20) * megabyte, questions: each(0, 30) * megabyte }
  expect Ledger.record(second, own, loans: 0, holding(each(0, 70))).memory == 40 * megabyte
}

test "the same room is never lent twice" {
  (first, second) = (open(), open())
  expect Ledger.lend(first, 40 * megabyte, holding(0)).spare == 58 * megabyte
  expect Ledger.lend(second, 40 * megabyte, holding(0)).spare == 18 * megabyte
  expect Ledger.quota(second).spare == 18 * megabyte
}

test "a newcomer is turned away if there's no room, by the counts or by what's really held" {
  (counted, held, has_room) = each((58, 58, true), (59, 0, false), (0, 61, false))
  _ = Ledger.record(open(), Usage { groups: counted * megabyte }, loans: 0, holding(held))
  _ = tasks.sleep(50ms)
  expect (Ledger.open(holding(held)) is not none) == has_room
}

test "growth that a sample doesn't show yet counts toward the ceiling" {
  number = open()
  _ = Ledger.record(number, Usage {}, loans: 0, holding(55))
  expect Ledger.record(number, Usage { groups: 7 * megabyte }, loans: 0, holding(55)).spare < 0

  // It went into holes that were there already.
  _ = tasks.sleep(50ms)
  expect Ledger.record(number, Usage { groups: 7 * megabyte }, loans: 0, holding(55)).spare > 0
}

test "a process that stays too large gives up its chains, but only once no question holds any" {
  number = open()
  for (questions, held, is_stuck) in [(1, 63, false), (0, 63, true), (0, 50, false)] {
    usage = Usage { groups: megabyte, questions }
    for _ in 0..2 {
      expect Ledger.record(number, usage, loans: 0, holding(held)).memory > 0
    }

    _ = tasks.sleep(1s)
    expect (Ledger.record(number, usage, loans: 0, holding(held)).memory == 0) == is_stuck
  }
}

fn record(number: Int, groups: Size, unfinished: Size) {
  usage = Usage { groups: groups * megabyte, unfinished: unfinished * megabyte }
  _ = Ledger.record(number, usage, loans: 0, holding(0))
}

fn must_give_way(number: Int, groups: Size) -> Bool {
  Ledger.confirm(number).is_outgrown_by(Usage { groups: groups * megabyte })
}

test "a connection waits for a larger one only if that has enough in unfinished chains" {
  (unfinished, is_enough) = each((0, false), (1, false), (4, true), (30, true))
  (large, small) = (open(), open())
  record(large, 30, unfinished)
  record(small, 25, 25)
  expect must_give_way(small, 25) == not is_enough
  expect must_give_way(large, 30) == is_enough
}

test "a connection that overtakes one that's already giving way keeps its chain" {
  (first, second) = (open(), open())
  record(first, 27, 27)
  record(second, 26, 26)
  expect must_give_way(first, 27)
  record(second, 28, 28)
  expect not must_give_way(second, 28)
}

// The sample shows each chain for 10 ms after it has been freed.
test "a process that stays too large gives up just as many chains as it has to, largest first" {
  (holes, left) = each((47, [2, 4, 3]), (52, [2, 0, 3]), (56, [2, 0, 0]), (61, [0, 0, 0]))
  numbers = [open(), open(), open()]
  var chains = [2, 4, 3], sample = holes + 9
  for tick in 0..1000 {
    if tick % 10 == 0 { sample = holes + chains.sum() }
    for i, number in numbers {
      usage = Usage { groups: chains[i] * megabyte, unfinished: chains[i] * megabyte }
      _ = Ledger.record(number, usage, loans: 0, holding(sample))
      if Ledger.confirm(number).is_outgrown_by(usage) {
        chains[i] = 0
        _ = Ledger.record(number, Usage {}, loans: 0, holding(sample))
      }
    }

    _ = tasks.sleep(1ms)
  }

  expect chains == left
}
