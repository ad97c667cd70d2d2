import ./model
import ./samples { Sketch, Small, listens, sends }
import ./schedule { Beacon, Window }

test "periods of 5 and 7 meet within 35 ticks" {
  expect worst_wait(sends(5, 1, [0]), listens(7, [(3, 1)]))
    == WorstCase { wait: 35, offset: 0, dropout: 11 }
}

test "the difference set 0, 1, 3 meets within 7 ticks" {
  expect worst_wait(sends(7, 1, [0, 1, 3]), listens(7, [(0, 2), (3, 1)])).wait == 7
}

test "a window that's one tick too short misses forever" {
  expect worst_wait(sends(10, 3, [0]), listens(30, [(0, 12)])).wait == 32
  expect worst_wait(sends(10, 3, [0]), listens(30, [(0, 11)])) fails MissesForever { offset: 9 }
}

test "a beacon isn't heard across two windows that touch, or on another channel" {
  expect worst_wait(sends(3, 2, [0]), listens(2, [(0, 1), (1, 1)])) fails MissesForever { .. }
  elsewhere = Listening { period: 2, windows: [Window { start: 0, length: 2, channel: 1 }] }
  expect worst_wait(sends(3, 1, [0]), elsewhere) fails MissesForever { .. }
}

test "a radio that never sends or never listens misses forever" {
  expect worst_wait(sends(3, 1, []), listens(2, [(0, 2)])) fails MissesForever { offset: 0 }
  expect worst_wait(sends(3, 1, [0]), listens(2, [])) fails MissesForever { offset: 0 }
}

test "a quadrillion offsets take no longer than a few" {
  slot = 1_000_000_000_000_000
  expect worst_wait(sends(5 * slot, 9, [0]), listens(7 * slot, [(0, slot + 8)])).wait
    == 35 * slot + 8
}

// Compares the sweep with the model, and checks that the case that it names is a real one.
fn expect_exact(sending: Sending, listening: Listening) {
  expected = model.worst_wait(sending, listening)
  worst = worst_wait(sending, listening) catch missed {
    expect expected is none
    expect model.wait_from(sending, listening, missed.offset, 0) is none
    return
  }

  expect expected == worst.wait
  expect model.wait_from(sending, listening, worst.offset, worst.dropout) == worst.wait
}

test "the worst wait is the one that stepping through every tick finds" (
  beacons: Sketch,
  windows: Sketch,
  extra: Small,
) {
  expect_exact(beacons.sending(1 + extra / 3), windows.listening())
}

// Generated periods are often coprime, which leaves only one offset to sweep.
test "it's exact for every two beacons and two windows in periods of 6 and 12" {
  for second in 1..6 {
    sending = Sending {
      period: 6,
      length: 1,
      beacons: [Beacon { start: 0, channel: 0 }, Beacon { start: second, channel: each(0, 1) }],
    }

    for length in 1..5 {
      for start in 5..9 {
        expect_exact(sending, Listening {
          period: 12,
          windows: [
            Window { start: 0, length, channel: 0 },
            Window { start, length: 4, channel: u8(start % 2) },
          ],
        })
      }
    }
  }
}

test "the number of blocks doesn't change the answer" (
  beacons: Sketch,
  windows: Sketch,
  more: Small,
) {
  sending = beacons.sending(1)
  drawn = windows.listening()
  link = Link.new(sending, Listening { ..drawn, period: drawn.period.round_up(sending.period) })
  whole = sweep_in_blocks(link, 1) catch missed {
    expect sweep_in_blocks(link, 2 + more) fails MissesForever { .. }
    expect link.hits(missed.offset, missed.offset + 1).is_empty()
    return
  }

  expect sweep_in_blocks(link, 2 + more).length == whole.length
}
