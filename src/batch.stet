// Orders that are being gathered for one block, and the rule for which may join them.
import ./block { History }
import ./orders { Holding, Order, Price, Stock }

pub type Hundredths = Decimal(2)

// How far above a block's lowest limit the others may be, in percent.
pub type Band = Hundredths where it >= 0

pub data Batch {
  stock: Stock,
  // When its gathering time is over, counted from the start of the run.
  due: Duration,
  members: List<Holding>,
  // Only remainders have one.
  history: History? = none,
}

// A block goes out at its lowest limit, so one order far below the others would keep them all from
// being filled. Remainders take no new order, which would skip the line and inherit their expiry.
pub fn Batch.is_compatible(self, order: Order, band: Band) -> Bool {
  claim if result { @history is none and @stock == order.stock }

  if @history is not none or @stock != order.stock { return false }
  for member in @members {
    // The members are all close to each other, so the rest are close to this limit too.
    if member.order.limit == order.limit { return true }
    if not are_close(member.order.limit, order.limit, band) { return false }
  }

  true
}

// Whether the member that has just been given this limit may stay. Remainders stay together,
// whatever the band.
pub fn Batch.keeps(self, limit: Price, band: Band) -> Bool {
  @history is not none or @members.all(member => are_close(member.order.limit, limit, band))
}

fn are_close(a: Price, b: Price, band: Band) -> Bool {
  gap = (a.units - b.units).abs()
  i128(gap) * 10_000 <= i128(min(a.units, b.units)) * band.units
}
