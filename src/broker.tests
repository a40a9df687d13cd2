import ./orders { Stock }
import ./samples { stock }

// The desk refuses orders that are worth 2^63 cents, so any more lots are single shares at a cent.
const most_lots_at_ten = Int.max_value() / 100_000

fn ticket(id: BlockId, lots: Count = 40) -> Ticket {
  usual = Ticket { id, first_id: id, stock: stock(), lots, limit: 10 }
  if lots <= most_lots_at_ten { return usual }
  Ticket { ..usual, stock: Stock { ..stock(), lot_size: 1 }, limit: 0.01 }
}

// Places one block, and returns its fills and its ending. Handling each fill takes `lag`.
fn work_block(
  lots: Count,
  seed: Int,
  block_life: Duration,
  cancels: Bool = false,
  pace: Pace = 1s,
  lag: Duration = 0s,
) -> (List<Fill>, Ending) {
  settings = Settings { dealers: 1, seed, pace, block_life }
  with Broker = Book.new(1) {
    queue.Queue<Report>.new(1).with_handle(
      reports => tasks.cancel_when(
        () => {
          expect Broker.place(ticket(1, lots))
          _ = tasks.sleep(100ms)
          if cancels { Broker.cancel(1) }

          var fills = List<Fill>()
          while queue.pop(reports) is :ok(report) {
            match report {
              :filled(_, fill) => fills.push(fill)
              :closed(_, ending, _) => return (fills, ending)
            }

            _ = tasks.sleep(lag)
          }

          panic("the block never closed")
        },
        () => serve(settings, reports),
      )
    )
  }
}

test "given time, a block fills exactly, within its limit" (lots: Count, seed: Int) {
  (fills, ending) = work_block(lots, seed, 1h)
  expect ending is :filled
  expect fills.sum(fill => fill.lots) == lots
  expect fills.all(fill => if lots <= most_lots_at_ten {
    9.90 <= fill.price <= 10
  } else {
    fill.price == 0.01
  })
}

test "a block that runs out of time expires with only some pieces" {
  (fills, ending) = work_block(40, 1, 5s)
  expect ending is :expired
  expect fills.sum(fill => fill.lots) < 40
  expect fills.any(fill => fill.price != fills[0].price)
}

test "a block expires on time, though its dealer was kept waiting" {
  // By the third piece, it has waited for room to report for much longer than the block's life.
  (fills, ending) = work_block(40, 1, 1m, lag: 1h)
  expect ending is :expired and fills.size == 3
}

type Millis = Int where 1 <= it <= 10_000

test "a block lasts for its life by the clock, and at most one try more" (
  lots: Count,
  seed: Int,
  life_ms: Millis,
  pace_ms: Millis,
  lag_ms: Millis,
) {
  (life, pace) = (Duration.from_ms(life_ms), Duration.from_ms(pace_ms))
  lag = Duration.from_ms(lag_ms)
  started = Clock.monotonic()
  (_, ending) = work_block(lots, seed, life, pace: pace, lag: lag)
  heard_after = Clock.monotonic() - started

  // The reader starts 100ms late, and may be three fills behind when the block closes.
  expect heard_after <= life + pace * 3 / 2 + 100ms + lag * 3
  expect ending is :filled or (ending is :expired and heard_after >= life)
}

test "a piece sometimes fills after a cancellation" {
  var late_fill_counts = Set<Int>()
  for seed in 0..20 {
    (fills, ending) = work_block(40, seed, 1h, cancels: true)
    expect ending is :canceled
    late_fill_counts.add(fills.size)
  }

  expect late_fill_counts == Set.of([0, 1])
}

test "a full broker refuses a block, and a late cancellation takes no room"
    with Broker = Book.new(1) {
  expect Broker.place(ticket(1))
  expect not Broker.place(ticket(2))
  _ = Broker.close(ticket(1))
  Broker.cancel(1)
  expect Broker.place(ticket(2))
}

test "remainders are part of their first block's trade, and another first block isn't"
    with Broker = Book.new(2, Schedule { percent: 1, minimum: 25 }) {
  (first, other, rest) = (ticket(1), ticket(2), Ticket { ..ticket(3), first_id: 1 })
  Broker.buy(first, Fill { lots: 2, price: 10 })
  Broker.buy(other, Fill { lots: 1, price: 10 })
  expect Broker.close(first) == 25

  Broker.buy(rest, Fill { lots: 1, price: 10 })
  expect Broker.close(rest) == 5
  expect Broker.close(other) == 25
  expect Broker.close(ticket(4)) == 0
}
